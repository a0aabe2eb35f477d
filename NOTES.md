# Notes

## Open questions about the spec
- **Does a teacher's change need approval, as an addition does?** We say yes, or anything could be slipped in by editing. Until the head approves it, the changed entry is left out of grading.
- **Is moving a question to another topic a change?** We say it only refiles the question, so its wrong answers stay. Any edit to its words, its right answer or how answers are compared sets them aside, even one that fixes a typo.
- **Does rewording a misunderstanding set aside its wrong answers?** The spec only says that of questions, so they stay.
- **Are two misunderstandings tied if they explain equally many answers, but different ones?** They share a place in the ranking. Only those that explain the very same answers are shown together as "Tied", since the paper can't tell those apart.
- **Is 0.5 the same answer as 1/2?** That depends on the question, so its author chooses (see "Comparing answers").

## Rules that must always hold
**Who may do what**
- Only people whom a department head has invited can see anything. The guide has the right answers, so students can't sign up.
- A teacher can read the whole guide, grade with it, make quizzes, and add questions, misunderstandings and wrong answers.
- Only its author or a head can change or delete an entry or a quiz, and nobody can add one in someone else's name.
- Only a head can approve an entry, send one back, or manage people.
- Only its author and the heads can read why an entry was sent back.

**Approval**
- Whatever a teacher adds or changes waits for a head, and doesn't count in grading until then.
- A head never approves something other than what was on their screen.

**Grading**
- A correct answer never counts as evidence of a misunderstanding.
- Misunderstandings are ranked by how many of the paper's answers they explain, and by nothing else.
- Misunderstandings that explain the same answers are shown as tied.
- No student's name, answers or marks are kept. What's typed from a paper isn't sent to the server or stored on the device.

**Changing a question**
- Changing a question sets aside all of its recorded wrong answers, and changing it back doesn't restore them.
- A wrong answer that's sent later, from a screen that shows the old question, is set aside too, and its sender is told.
- A wrong answer that has been set aside never counts in grading.

**Warnings**
- The guide warns whenever a misunderstanding gives a question's right answer.
- The guide warns whenever two misunderstandings give the same wrong answer to a question.
