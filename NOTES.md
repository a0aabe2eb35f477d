# Notes

## Open questions about the spec
There are none.

## Rules that must always hold
**Who may do what**
- Only people whom a department head has invited can see anything. The guide has the right answers, so students can't sign up.
- A teacher can read the whole guide, grade with it, make quizzes, and add *entries*: questions, misunderstandings, wrong answers and other right answers ("Also right").
- Only its author or a head can change or delete an entry or a quiz, and nobody can add one in someone else's name.
- Only a head can approve an entry, singly or all at once, send one back, or manage people.
- Only its author and the heads can read why an entry was sent back.

**Approval**
- Whatever a teacher adds or changes waits for a head, and doesn't count in grading until then.
- "Approve all" leaves every entry that has a warning waiting.
- A head never approves something other than what was on their screen, or a change that they haven't been told of. If someone else changes an entry while Approvals shows it, the first Approve, Send back or "Approve all" that would decide it does nothing and says so. Any of them then works.
  - That holds however long ago the change was, even if it was undone, and for an entry that another head sent back and that's handed in again.
  - "Approve all" approves just the entries that it asked about, or none. So it's also stopped once if someone else has changed which entries it would approve, as by adding, deciding, deleting or setting one aside, or by giving one a warning or clearing it.
  - An unchanged card's own buttons are never stopped, and opening Approvals again starts afresh.

**Grading**
- A question's own right answer always gets a tick.
- A correct answer never counts as evidence of a misunderstanding, in any form that its question accepts. That's any answer that matches the question's own, or an "Also right" that counts.
- An "Also right" counts only while it's approved and is for the question as it is now. Until then it changes no tick, and no warning but its own.
- A misunderstanding explains a wrong answer that matches any of its answers to that question, and that counts once.
- Misunderstandings are ranked by how many of the paper's answers they explain, and by nothing else. Those that explain the same answers are shown as tied.
- No student's name, answers or marks are kept. What's typed from a paper isn't sent to the server or stored on the device.
- Each quiz and each topic has its own open paper and its own count.

**Comparing answers.** README.md has the other rules on comparing.
- Two numbers of different value are never taken for the same answer.
- By value, an answer with both signs is the same whether it's typed with ±, +/- or +-, and is never taken for the answer with just one of them.
- An invisible character never makes a key look like another, or changes the order in which a question or an answer is shown, on any screen or on the students' copy.

**Changing a question**
- Changing a question sets aside all of its recorded wrong answers and other right answers, and changing it back doesn't restore them.
- An answer of either kind that's sent later, from a screen that shows the old question, is set aside too, and its sender is told.
- An answer that has been set aside never counts in grading.
- Adding, editing or deleting an "Also right" isn't a change to its question.

**Warnings**
- The guide warns whenever any answer of a misunderstanding is right. Warnings has one card for that question and misunderstanding.
- The guide warns whenever two misunderstandings give the same wrong answer to a question. Warnings shows every such answer, even if a question has several. A misunderstanding never clashes with itself.
- A question that's said to tell two misunderstandings apart does so: whichever of their answers a student writes, it's wrong, and just one of the two explains it.
- A quiz is called sound only if it misses nothing and confuses nothing.

## Other rules that a user would notice
**Entries**
- An "Also right" is an entry of its own, under a wrong answer's rules for approval, sending back, editing, deleting, being set aside, arriving late and being checked again.
- Everyone in the department can see an entry that's waiting or sent back, marked as such. Saving one that was sent back hands it in again.
- No two misunderstandings have the same name. A topic that differs from another only in capitals or spacing is filed with it, and the first entry under it decides its spelling, even one that's sent back.
- Deleting an entry needs no approval, so its author can withdraw a faulty one at once. A question or a misunderstanding takes its answers with it, of both kinds. If a colleague recorded any of those, only a head can delete it.
- Questions and answers are shown without their invisible characters, apart from those that shape an emoji or a script such as Persian. A field drops them as they're pasted. A saved text keeps them until it's edited, so nothing is set aside on their account.

**Approval**
- A head's own additions are approved at once. A head's correction leaves an approved entry approved, and any other waiting.
- "Approve all" approves each waiting entry whose card has no warning, of any kind and from any teacher, just as Approve would. One that was sent back stays sent back. It first asks, saying how many it will approve and how many it will leave, and afterwards says how many it approved. It isn't offered when it has nothing to approve.

**Answers that are set aside**
- A teacher's change to a question sets aside colleagues' approved answers too, even if it only fixes a typo or is then sent back. Moving a question to another topic sets nothing aside, and nor does rewording a misunderstanding.
- Any teacher can check an answer that was set aside again, which records a new one, unless its group (see README.md) has that same answer again. It's marked "Replaced" then, or once its group has as many answers as it had for that version.

**Grading**
- A student's answer can be of any length, so the box never drops its end.
- A blank answer is skipped, unless it's exactly a key that has only invisible characters. An answer that matches none of a misunderstanding's is pointed out as not fitting, even if both are right, but doesn't lower its rank.
- Misunderstandings that explain equally many answers, but different ones, share a place without being called "Tied".
- "Next paper" counts what came first on that paper, with a tie counted as a tie. A misunderstanding that's renamed keeps its count. The count and the open paper last until the page is reloaded or closed.

**Warnings**
- A misunderstanding that's right by luck still explains its wrong answers, and they can still be shared.
- A question's screen, the list of questions and the head's queue also warn of wrong answers that are waiting. The other screens use only what's approved.
- A misunderstanding that gives an "Also right" is named to the teacher while typing and to the head in the queue. That doesn't refuse it.

**Quizzes**
- A quiz has 1 to 40 approved questions, needs no approval, and can be used by the whole department.
- A quiz always has each question as it is now. One that's waiting to be approved again keeps its number, but is left out of grading.
- A question can't be deleted while it's on a quiz.
- A quiz that's being made or edited is kept on the device until it's saved or canceled.

**Where things are shown**
- Other right answers that count are shown with the key on the question's, the quiz's and the grading screens, and never on the students' copy.
- While grading, the key is left of the answer box, in the same place on every row of a paper, and not under "They wrote". One that's too long for its column wraps there. In a window under 896 wide, if the paper's longest key doesn't fit beside its box, every key has its own line under its question. Under 768 wide, as on a phone, grading shows no key.
- At 1280 wide, an answer of 24 characters shows whole, in its box and as a key.
- Where the ranking isn't beside the paper, as on a phone, what comes first on the paper is shown under the answer that's being typed, and a tie is shown as a tie.
- On a phone, a warning beside an answer on a question's screen has the width of its row.
