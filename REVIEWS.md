# Reviews

## 2027-01-09, at 669efdd
Two small bugs. No saved work was lost, and nobody could see or change what isn't theirs.

### What was tried
- **The built server:** a stranger, a teacher and someone who has left calling what they mustn't, also with 50 MB bodies. "Approve all" repeated, from two heads at once, and racing a colleague's clashing answer 100 times. The limit of 10 with 16 callers, two heads demoting each other, and a kill and restart.
- **Scenes:** an entry that changes or gains a warning before, during and after the confirmation. Lost replies, a late answer sent across a restart, a late edit, two people editing one question, two quiz drafts, odd topics and prompts, and 1,500 random steps.
- **Chromium:** the key at eight widths from 767 to 1920, a question's screen at 390, the students' copy, and a slow connection. A queue of 5,756 cards opened in 8 s, and its 4,658 without a warning were approved in 1.4 s.
- **Comparing by value:** 150 pairs of odd answers.

### Bugs
**1. "Approve all" isn't always stopped by a colleague's change.**
- Input: Ann has two entries waiting. One is the question "1/2 + 1/3" with the right answer `5/6`. The other is `5` for the misunderstanding C on the approved "Solve 2x = 10", which has a warning. The head opens Approvals, and Ann then changes `5/6` to `7`. After 11 minutes the head approves C's answer singly, presses "Approve all" and confirms.
- Right answer: nothing is approved on that press, and the head is told. NOTES.md says that it's "stopped once if someone else has changed what it would approve while the screen was open". A head who reads down a long queue, deciding the warned cards on the way, has already read that card.
- What it did: it said "Approved 1 entry.", and "1/2 + 1/3" was approved with the right answer `7`. The card had been redrawn, but nothing pointed to the change.
- It also happens with no wait, if Ann's change lands while a single approval is on its way (a request 2 s late). With a wait of 15 s, or with no single decision, it's stopped as it should be.

**2. A right answer in a math font is cut short while grading, and gets a cross.**
- Input: add "Expand (x + y + z + w)^2" with the right answer `𝑥² + 2𝑥𝑦 + 𝑦² + 2𝑥𝑧 + 2𝑦𝑧 + 𝑧² + 2𝑥𝑤 + 2𝑦𝑤 + 2𝑧𝑤 + 𝑤²`, as an equation editor copies it. That's 53 characters, and the form saves it whole. Paste the same text as the student's answer.
- Right answer: a tick. It's the key itself, it's within the 60 characters that an answer may have, and NOTES.md says that math fonts never matter.
- What it did: the box kept only as far as `2𝑦𝑤 + 2`, with no message, and gave a cross. The same answer in plain letters gets a tick.

### For the owner to decide
Each was seen, and each may be as intended.
1. **"Approve all" can take one side of a dispute.** On "Halve x" (`x/2`), `0.5x` is waiting both as also right and as A's wrong answer. Only the first card has a warning, so the second is approved. Until the head decides the other, a student's `0.5x` is evidence of A. Should both cards be warned of?
2. **A single Approve doesn't notice a new warning.** If Bo records `8` for B just as the head approves Ann's `8` for A, hers is approved though its card had no warning. "Approve all" is stopped by that.
3. **By value, a list of negatives with no commas is a sum.** With the key `-5 -3 -1` for "put these in order", `-1 -3 -5` gets a tick. README.md says that order matters in a list, and doesn't say that a list needs commas.
4. **By value, `1e-3` isn't a number.** It gets a tick for `e - 3`, and `1e3` isn't `1000`. README.md doesn't list this. Also, either way, ¾ is just 3/4, so `3/4²` gets a tick for `¾²`.
5. **"To tell them apart, ask…" can overstate.** With A, B and C tied, it offered a question on which A and B both give `1`, and C gives `2`. The answers are listed under it, but it doesn't say that A and B would stay tied.
6. **Under 768 wide, grading shows no key at all.** NOTES.md says where the key goes "in a window under 896 wide", and doesn't say that a phone has none.
7. **A teacher can take any name,** including a colleague's or "Department head". Cards in the queue show only the name.
