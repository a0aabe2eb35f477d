# Reviews

## 2027-01-09, at 669efdd
Two small bugs. No saved work was lost, and nobody could see or change what isn't theirs.

### What was tried
- **The built server:** a stranger, a teacher and someone who has left calling what they mustn't, also with 50 MB bodies. "Approve all" repeated, from two heads at once, and racing a colleague's clashing answer 100 times. The limit of 10 with 16 callers, two heads demoting each other, and a kill and restart.
- **Scenes:** an entry that changes or gains a warning before, during and after the confirmation. Lost replies, a late answer sent across a restart, a late edit, two people editing one question, two quiz drafts, odd topics and prompts, and 1,500 random steps.
- **Chromium:** the key at eight widths from 767 to 1920, a question's screen at 390, the students' copy, and a slow connection. A queue of 5,756 cards opened in 8 s, and its 4,658 without a warning were approved in 1.4 s.
- **Comparing by value:** 150 pairs of odd answers.

### Bugs
**1. "Approve all" isn't always stopped by a colleague's change.**
- Input: Ann has two entries waiting. One is the question "1/2 + 1/3" with the right answer `5/6`. The other is `5` for the misunderstanding C on the approved "Solve 2x = 10", which has a warning. The head opens Approvals, and Ann then changes `5/6` to `7`. After 11 minutes the head approves C's answer singly, presses "Approve all" and confirms.
- Right answer: nothing is approved on that press, and the head is told. NOTES.md says that it's "stopped once if someone else has changed what it would approve while the screen was open". A head who reads down a long queue, deciding the warned cards on the way, has already read that card.
- What it did: it said "Approved 1 entry.", and "1/2 + 1/3" was approved with the right answer `7`. The card had been redrawn, but nothing pointed to the change.
- It also happens with no wait, if Ann's change lands while a single approval is on its way (a request 2 s late). With a wait of 15 s, or with no single decision, it's stopped as it should be.

**2. A right answer in a math font is cut short while grading, and gets a cross.**
- Input: add "Expand (x + y + z + w)^2" with the right answer `𝑥² + 2𝑥𝑦 + 𝑦² + 2𝑥𝑧 + 2𝑦𝑧 + 𝑧² + 2𝑥𝑤 + 2𝑦𝑤 + 2𝑧𝑤 + 𝑤²`, as an equation editor copies it. That's 53 characters, and the form saves it whole. Paste the same text as the student's answer.
- Right answer: a tick. It's the key itself, it's within the 60 characters that an answer may have, and NOTES.md says that math fonts never matter.
- What it did: the box kept only as far as `2𝑦𝑤 + 2`, with no message, and gave a cross. The same answer in plain letters gets a tick.

### For the owner to decide
Each was seen, and each may be as intended.
1. **"Approve all" can take one side of a dispute.** On "Halve x" (`x/2`), `0.5x` is waiting both as also right and as A's wrong answer. Only the first card has a warning, so the second is approved. Until the head decides the other, a student's `0.5x` is evidence of A. Should both cards be warned of?
2. **A single Approve doesn't notice a new warning.** If Bo records `8` for B just as the head approves Ann's `8` for A, hers is approved though its card had no warning. "Approve all" is stopped by that.
3. **By value, a list of negatives with no commas is a sum.** With the key `-5 -3 -1` for "put these in order", `-1 -3 -5` gets a tick. README.md says that order matters in a list, and doesn't say that a list needs commas.
4. **By value, `1e-3` isn't a number.** It gets a tick for `e - 3`, and `1e3` isn't `1000`. README.md doesn't list this. Also, either way, ¾ is just 3/4, so `3/4²` gets a tick for `¾²`.
5. **"To tell them apart, ask…" can overstate.** With A, B and C tied, it offered a question on which A and B both give `1`, and C gives `2`. The answers are listed under it, but it doesn't say that A and B would stay tied.
6. **Under 768 wide, grading shows no key at all.** NOTES.md says where the key goes "in a window under 896 wide", and doesn't say that a phone has none.
7. **A teacher can take any name,** including a colleague's or "Department head". Cards in the queue show only the name.

## 2027-01-09, at 7b3a455
A second review, of what the first didn't cover. Three small bugs, all in how an answer's text is read. No saved work was lost, and nobody could see or change what isn't theirs.

### What was tried
- **People:** inviting an address that's in use, inviting again, and a link that's old, withdrawn or for someone disabled. Restarts with ADMIN_EMAIL naming a head who was demoted or disabled, or a teacher.
- **Saved data:** upgrading from the release before "Also right" with a paper open, which kept everything. A data file cut short, emptied or removed, which the server refuses to start on. Backups weren't tried.
- **Scenes:** a paper that's open through an outage, three days in a hidden tab, the end of its session, someone else's sign-in, and changes to its questions. A quiz draft that a head changes or deletes, or that's left for 8 days. Cancel while a save is on its way, and a colleague's change while Edit, Delete or Send back is open.
- **Chromium:** double clicks and a held Enter on Approve, very fast typing, Undo after "Next paper", searching for formulas, and 12 screens at four widths from 320 to 900, of which none scrolls sideways. A search of the browser's profile and the server's data didn't find a student's answer.
- **Size:** with 1,000 questions, 5,000 wrong answers and 200 quizzes, the slowest screen tried was Warnings, with 447 cards in 1.2 s.
- **Comparing by value:** about 140 pairs, with words, units and an equation editor's symbols.

### Bugs
**1. By value, two different repeating decimals are the same answer.**
- Input: add "Work out 10 ÷ 11" with the right answer `0.90 repeating`, and record `0.9 repeating` for "Stops after one digit". Grade a paper that has `0.9 repeating`.
- Right answer: a cross, explained by that method. The key is 10/11 and the student's answer is 1, and NOTES.md says that two numbers of different value are never taken for the same answer. It also lets a number before letters take any form, but that isn't among the rules that must always hold.
- What it did: it gave a tick and said "Nothing to explain". The question's screen warned that the method gives the right answer. `3/10 repeating` also gets a tick for `0.3 repeating`.

**2. Some letters in a math font get a cross.**
- Input: add "Domain of x^2" with the right answer `x ∈ ℝ`, and type `x ∈ R` as the student's answer.
- Right answer: a tick. NOTES.md says that math fonts never matter, and `X` does get a tick for `𝕏`, which is in the same font.
- What it did: it gave a cross. So it did for `x ∈ Z` against `𝑥 ∈ ℤ`, `e^2` against `ℯ²`, `3 + 2i` against `3 + 2ⅈ`, and `2l + 2w` against `2ℓ + 2𝓌`, though `2𝓁 + 2𝓌` works. README.md lists none of these among its limits.

**3. An invisible character makes the head approve a key other than the one on the card.**
- Input: Ann adds "Half of 24", and pastes U+202E (right-to-left override) and then `21` as its right answer. The head approves it. This is unlikely to happen by accident.
- Right answer: the card shows the answer that grading will use, or the form refuses it. NOTES.md says that a head never approves something other than what was on their screen, and that invisible characters never matter.
- What it did: the card, the list of questions and the grading key all show `12`. A student's `12` gets a cross beside that key, and `21` gets a tick.

**The first review's bug 1 also reaches a single Approve.** Ann changes `5/6` to `7` while Approvals is open. If the head approves another card 11 minutes later, and then hers, it's approved with no notice. At 9 minutes, or with no other decision, it's stopped. Her card does show `7`, and NOTES.md promises the stop only for "Approve all".

### For the owner to decide
Each was seen, and each may be as intended.
1. **An answer that was sent back loses its mark when it's set aside.** The head sends back `22` as also right for "2 + 2", and later rewords that to "2 + 2 =". Under "Set aside", `22` then looks like an answer that was approved, with no mark, author or reason. If a head uses "Check again" and Add, it counts at once. Wrong answers do the same. Should the mark stay?
2. **"Show the new question" empties the form.** It's offered when a colleague changes a question while a wrong answer is being typed. The answer and its working are gone with no warning, even if only the question's spaces changed. Pressing Record instead would have kept them, set aside.
3. **The students' copy prints a note that's meant for teachers.** If one of a quiz's questions is waiting again, even just for a new topic, its place has "This question has been changed, and is left out until a head approves it."
4. **On a phone, a misunderstanding's screen can give a question one or two words to a line.** At 390 wide, a word problem between `20 1/2 cups` and "Right answer 6 1/4 cups" got 81 pixels. The last ticket mended the like on a question's screen.
5. **By value, a rate or an inch mark stops a number from being read.** `$1200/month` gets a cross for `$1,200/month`, `$2.5/kg` for `$2.50/kg`, and `1.5"` for `1 1/2"`, though `1200m` is `1,200 m`. And `3:4` gets a cross for `3∶4`, which has Unicode's ratio sign. README.md's limits could name these.
6. **By value, ÷ before a number and a letter is a fraction's bar.** `6÷2x` gets a tick for `3x`. README.md gives that rule only for 1/2x.
