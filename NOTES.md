# Notes

## Open questions about the spec
There are none.

## Rules that must always hold
**Who may do what**
- Only people whom a department head has invited can see anything. The guide has the right answers, so students can't sign up.
- A teacher can read the whole guide, grade with it, make quizzes, and add questions, misunderstandings, wrong answers and other right answers ("Also right").
- Only its author or a head can change or delete an entry or a quiz, and nobody can add one in someone else's name.
- Only a head can approve an entry, singly or all at once, send one back, or manage people.
- Only its author and the heads can read why an entry was sent back.

**Approval**
- Whatever a teacher adds or changes waits for a head, and doesn't count in grading until then.
- A head never approves something other than what was on their screen.
- An entry that someone else changed while a head's screen showed it is never approved from that screen until the head has been told.
- "Approve all" leaves every entry that has a warning waiting.

**Grading**
- A question's own right answer always gets a tick, and no invisible character makes it look like another.
- A correct answer never counts as evidence of a misunderstanding, in any form that its question accepts. That's any answer that matches the question's own, or an "Also right" that counts. By value, it includes ±, +/- and +-.
- An "Also right" counts only while it's approved and is for the question as it is now. Until then it changes no tick, and no warning but its own.
- A misunderstanding explains a wrong answer that matches any of its answers to that question, and that counts once.
- Misunderstandings are ranked by how many of the paper's answers they explain, and by nothing else.
- Misunderstandings that explain the same answers are shown as tied.
- No student's name, answers or marks are kept. What's typed from a paper isn't sent to the server or stored on the device.
- Each quiz and each topic has its own open paper and its own count.

**Comparing answers**
- Two numbers of different value are never taken for the same answer.
- An invisible character never changes the order in which a question or an answer is shown, on any screen or on the students' copy.
- By value, an answer with both signs, typed as ±, +/- or +-, is never taken for the answer with just one of them.

**Changing a question**
- Changing a question sets aside all of its recorded wrong answers and other right answers, and changing it back doesn't restore them.
- An answer of either kind that's sent later, from a screen that shows the old question, is set aside too, and its sender is told.
- An answer that has been set aside never counts in grading.
- Adding, editing or deleting an "Also right" isn't a change to its question.

**Warnings**
- The guide warns whenever any answer of a misunderstanding is right. Warnings has one card for that question and misunderstanding.
- The guide warns whenever two misunderstandings give the same wrong answer to a question. Warnings shows every such answer, even if a question has several. A misunderstanding never clashes with itself.
- A question that's said to tell two misunderstandings apart does so: whichever of their answers a student writes, it's wrong, and just one of the two explains it.
- A quiz is called sound only if it misses nothing and confuses nothing.

## Other rules that a user would notice
**Settled by the owner**
- A teacher's change needs approval, as an addition does. Until the head approves it, the changed entry is left out of grading.
- Moving a question to another topic only refiles it, so its answers stay. Any edit to its words, its right answer or how answers are compared sets them aside, even one that fixes a typo.
- Rewording a misunderstanding doesn't set aside its wrong answers.
- Misunderstandings that explain equally many answers, but different ones, share a place in the ranking. Only those that explain the very same answers are shown together as "Tied".
- Whether 0.5 is the same answer as 1/2 depends on the question, so its author chooses.
- By value, a plus with a minus directly after it is ±, wherever it stands. With a space between them it's plus a negative.
- An equal answer that "By value" doesn't recognize gets a cross until it's approved as "Also right", and till then can count as evidence with no warning. README.md lists those limits, and they stand.
- Capitals never matter, even in a formula that has both R and r.
- 1 000 isn't 1000. (1,200) is a point, the same as (1, 200), and the list 30, 150 is the number 30,150.
- An author can take their own approved entry out of grading at once, with no head, so that a faulty one can be withdrawn. Deleting it needs no approval. Rewording a question sets aside colleagues' approved answers too, even if the change is then sent back, and those can be checked again.
- A question has no limit on how many misunderstandings have answers to it, since a real one has a handful.
- The first entry under a topic decides its spelling, even one that's sent back.

**Comparing answers**
- Capitals in any alphabet, spaces, invisible characters, math fonts (𝑥 or x, ℝ or R) and the choice of symbol (− or -, ² or ^2, ½ or 1/2, ± or +/-) never matter, except for a space between two digits (1 1/2 isn't 11/2) or, by value, between a plus and a minus. A digit doesn't join the symbol before it, so 2²3 isn't 2²³. All that's raised together is one exponent, so 2ⁿ⁺¹ is 2^(n + 1).
- A fraction that's one character is one number, either way. As a power's base or exponent, or directly after √, ÷ or /, it's that fraction in brackets, so 9^½ is 9^(1/2) and not 9^1/2. The same goes with a sign between, as in 6 ÷ -½, and after ∛ or ∜, and 1½² is (1 1/2)². Elsewhere ½ is just 1/2.
- "By value" also treats equal fractions, decimals, mixed numbers and percentages as one answer, and ignores the order of a sum's terms, a currency sign ($, £ or €) and a leading "x =". It does no arithmetic or algebra, so 2 × 3 isn't 6. A comma only marks thousands, so 0,500 is neither 0.5 nor 500.
- By value, a fraction's minus may be before it, on its top, on its bottom or on both. Brackets round a number, or round a fraction's top or bottom, don't change it. But (-3)^2 isn't -3^2, and 2(3) isn't 23.
- By value, a number before letters or a degree sign may be in any of those forms, so 1 1/2 cups is 1.5 cups. README.md has the rules for 1/2x and for decimals that repeat. A decimal also repeats with a unit or a dash before the word, as in 0.90 m repeating.
- By value, two equations or inequalities are the same answer if they have the same signs (=, <, >, ≤, ≥, ≠) in the same order, and the same sides in each place. ≠ can be typed as <>. Sides aren't swapped, and no term moves across, nor across any other such symbol, as in y ≈ x + 1.
- "As written" does none of that, so 2/4 is wrong if the right answer is 1/2.

**Entries**
- A head's own additions are approved at once. A head's correction leaves an approved entry approved, and any other waiting.
- "Approve all" approves each waiting entry whose card has no warning, of any kind and from any teacher, just as Approve would. One that was sent back stays sent back. It first asks, saying how many it will approve and how many it will leave, and afterwards says how many it approved. It isn't offered when it has nothing to approve.
- "Approve all" approves just the entries that it asked about, or none. If one of them has been changed, decided, deleted or set aside meanwhile, or has gained a warning, the head is told and can press again. It's also stopped once if someone else has changed what it would approve while the screen was open.
- If an entry changes while Approvals shows it, the first Approve, Send back or "Approve all" that would decide it does nothing and says so, however long ago that was. Any of them then works. A change that was undone counts too, and so does handing in again an entry that another head sent back. An unchanged card's own buttons are never stopped, and opening Approvals again starts afresh.
- Everyone in the department can see an entry that's waiting or sent back, marked as such. Saving one that was sent back hands it in again.
- A wrong answer counts once it, its question and its misunderstanding are all approved.
- An "Also right" is an entry of its own, under a wrong answer's rules for approval, sending back, editing, deleting, being set aside, arriving late and being checked again.
- A question has at most 10 other right answers, and a misunderstanding at most 10 answers to it. One more is refused. So is a repeat within either group, and an "Also right" that repeats the question's own answer, as that question compares them. Answers that are sent back or set aside don't count here. Edits and handing in again are refused in the same way, but a late answer is always kept.
- A misunderstanding that gives an "Also right", by an answer that's approved or waiting, is named to the teacher while typing and to the head in the queue. That doesn't refuse it.
- An answer that has been set aside can't be edited or approved. Any teacher can check it again, which records a new one, unless its group has that same answer again. It's marked "Replaced" then, or once its group has as many answers as it had for that version.
- Questions and answers are shown without their invisible characters, apart from those that shape an emoji or a script such as Persian. A field drops them as they're pasted. A saved text keeps them until it's edited, so nothing is set aside on their account.
- No two misunderstandings have the same name. A topic that differs from another only in capitals or spacing is filed with it.
- Deleting a question or a misunderstanding deletes its answers, of both kinds. If a colleague recorded any of those, only a head can do it.

**Grading and warnings**
- A student's answer can be of any length, so the box never drops its end.
- A blank answer is skipped, unless it's exactly a key that has only invisible characters. An answer that matches none of a misunderstanding's is pointed out as not fitting, even if both are right, but doesn't lower its rank.
- A misunderstanding that's right by luck still explains its wrong answers, and they can still be shared.
- A question catches a misunderstanding only if that has an answer there, and none is right. It tells two apart only if it catches both, and they share no answer.
- Other right answers that count are shown with the key on the question's, the quiz's and the grading screens, and never on the students' copy.
- At 1280 wide, an answer of 24 characters shows whole, in its box and as a key. Where the ranking isn't beside the paper, as on a phone, what comes first on the paper is shown under the answer that's being typed, and a tie is shown as a tie.
- While grading, the key is left of the answer box, in the same place on every row of a paper, and not under "They wrote". One that's too long for its column wraps there. In a window under 896 wide, if the paper's longest key doesn't fit beside its box, every key has its own line under its question. Grading on a phone, in a window under 768 wide, shows no key.
- On a phone, a warning beside an answer on a question's screen has the width of its row.
- A question's screen, the list of questions and the head's queue also warn of wrong answers that are waiting. The other screens use only what's approved.
- "Next paper" counts what came first on that paper, with a tie counted as a tie. A misunderstanding that's renamed keeps its count. The count and the open paper last until the page is reloaded or closed.

**Quizzes**
- A quiz has 1 to 40 approved questions, needs no approval, and can be used by the whole department.
- A quiz always has each question as it is now. One that's waiting to be approved again keeps its number, but is left out of grading.
- A question can't be deleted while it's on a quiz.
- A quiz that's being made or edited is kept on the device until it's saved or canceled.
