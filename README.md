# The Wrong Answer Guide

This is a web app for a math department. It keeps a catalog of common misunderstandings, and uses it to explain a student's wrong answers. Teachers share short questions, and record the wrong answer that each misunderstanding would give. A teacher who is grading types one paper's answers, and sees which misunderstandings explain the most of them. The app also warns of a question that can't catch a mistake, or can't tell two apart. Nothing about a student is saved.

## Starting it
Run this in the project's folder:

    ADMIN_EMAIL=you@example.com ADMIN_PASSWORD=a-long-password stet run --watch

Open http://127.0.0.1:8081 and sign in with that address and password. You're now the department head. The server also starts without those two settings, but then nobody can sign in.

## Grading a paper
1. On the first screen, press **Load the starter set**, and then open the topic **Fractions**.
2. Type a student's answers to the first three questions. Enter moves to the next one.

   | | Question | They wrote | It gets |
   |-|-|-|-|
   | 1 | 1/2 + 1/4 | `2/4` | a cross |
   | 2 | 2/3 + 1/6 | `3/6` | a cross |
   | 3 | 2/7 + 3/7 | `5/7` | a tick |

3. Look beside the paper. "Changes only the denominators" and "Keeps the larger denominator" both explain the two wrong answers, so they're tied. The guide says "To tell them apart, ask 1/2 + 1/3".
4. That's question 6, so type `2/3` there. "Keeps the larger denominator" is now first alone, and the other "Fits answers 1 and 2, but not answer 6."
5. Press **Next paper**. That clears the answers, and keeps a count of what came first.

A tie comes with the question that tells the most of its misunderstandings apart, if the guide has one.

## Building your own guide
- **Invite teachers** under People. Until mail is set up, each invitation's link is printed in the terminal. Any head can demote or disable another.
- **Add questions and misunderstandings** under Questions and Catalog. On a question's screen, record the wrong answers that each misunderstanding gives, and add any other answers that are **Also right**. Each of these four kinds of thing is an *entry*.
- **Approve what teachers add** under Approvals, singly or with **Approve all**, which leaves any entry that has a warning. An answer *counts* in grading while it's for the question as it is now, and it, its question and any misunderstanding that it's for are all approved.
- **Read the Warnings.** They show where a faulty method gives a right answer, or two give the same wrong one, and which question to ask instead. A question *catches* a misunderstanding if that has an answer there, and none is right. It *tells two apart* if it catches both, and they share no answer.
- **Make a quiz** to see what a set of questions misses or confuses, and to print it for students.

A question's "Also right" answers are one *group*, and so are each misunderstanding's answers to it. A group has room for 10, not counting any that's sent back or set aside. It refuses an answer that it already has, as its question compares them, and an "Also right" can't repeat the question's own answer.

## What's proved and what's tested
`stet prove` checks the proofs, which hold for every input. `stet test` runs the tests, which need Node 22.15 or later and Chromium.

### The three promises in SPEC.md
**A correct answer never counts as evidence of a misunderstanding.** It's proved that the ranking leaves out every answer that matches the question's own, or an "Also right" that counts. The proof takes the comparison's word for which answers match. That's proved only for plain numbers, within the bounds in the next section, and is tested for formulas, units and symbols. A right answer in a form that the comparison doesn't recognize gets a cross, so read its [limits](#limits).

**Misunderstandings that explain the same answers are shown as tied.** It's proved that the ranking puts those together. It lists each misunderstanding that explains anything once, with just the wrong answers that it explains. Its places count from 1 with no gaps, and go only by how many those are. That the screen then says "Tied" is only tested.

**Changing a question sets aside its wrong answers, including any that's sent later from a screen with the old question.** This is proved on the server, for "Also right" answers too. Any change to a question's words, its right answer or how it's compared makes a new version. Answers to earlier versions never count again, and can't be edited or approved. A late answer is kept under the version that it's sent with, unless its question or misunderstanding has been deleted, and the reply says that it's set aside. A question's screen is sent the current version with its wording, but it's only tested that the form sends back the version that it shows.

### What else is proved
**Comparing.** Two plain numbers of different value are never the same answer. A *plain number* is one such as 12, 1,200, 0.75, 3/-4, 1 3/4 or 75%, typed in ASCII with no brackets, currency or spare spaces. By value, two of equal value always match if each has up to 16 characters and no comma. As written, they match just if they're typed alike, and no two answers in ASCII match if they differ in more than capitals and spaces. No text makes the comparison panic or run forever.

**Grading.** It's given every approved question and misunderstanding and every answer that counts, and nothing else. Each of a paper's approved questions is ranked under its own number, with the text from its box. An answer that's exactly its question's own is always marked right.

**Warnings.** A misunderstanding is warned of as right by luck just if one of its answers is right, and a wrong answer as shared just if two or more misunderstandings give it. So if a student writes a misunderstanding's answer that counts and isn't blank, grading credits that misunderstanding or the question has a warning of it. If grading can put one answer down to two, a warning names both. A question that's said to catch one, or to tell two apart, does so whichever of their answers is written. The server's warnings follow the same rules, with the wrong answers that are approved or waiting, and each "Also right" that's approved and not set aside. Its warning for an "Also right" names just the misunderstandings that give it.

**Approval.** Any entry that a teacher adds or changes is left waiting, and only a head can decide it. Only its author or a head can change or delete an entry or a quiz, or read why an entry was sent back. A decision works only if each entry is waiting and says just what the head's page sent, and it changes no other entry. "Approve all" never approves an entry that has one of the server's warnings, though a single Approve doesn't look at them. The page keeps each entry as the head knows it, and neither redrawing the cards nor deciding another entry changes that.

**Recording.** A new answer to a question as it is now is refused just if it's a repeat, its group is full, or what it's for has been deleted. An edit, or handing in again, never gets past those refusals. Adding, editing or deleting an "Also right" changes no question and no wrong answer.

The server's proofs take Stet's store at its word. Those about changes don't cover what another release of the app saved.

### What's checked in other ways
The compiler refuses any call from the grading form or its ranking to the server, the device's storage or the address. It also refuses any comparing of answers in the count beside Approvals, which every screen waits for. The server checks on every change that no answer or quiz refers to something that has been deleted, and that no group is over its 10.

### What's only tested
- **The rest of the comparison is tested** on drawn numbers, quantities and equations whose values are known, and against a calculator on every short formula from a small set of symbols. That takes in ½, ±, short decimals that repeat, and every Latin letter in a math font.
- **All that the screens show is tested,** as is the code that joins the proved parts. That includes which questions a screen grades or lists, which warning goes beside which answer, and that Warnings has a card for every shared answer.
- **The smaller calculations are tested:** which question is suggested, the check of a quiz, the count of papers, and the answers that are said not to fit or not to be explained.
- **The stop after a change is tested** on drawn changes, waits and presses: the head's first press is stopped, and the next isn't. Tests also show that a card has all of its entry, and that "Approve all" sends and counts the right ones.
- **That a fair decision or edit is accepted is tested,** among drawn changes of every kind by two teachers. So is the room that an answer leaves when it's sent back.
- **Privacy in the browser is tested.** The page doesn't store a paper by itself, and each quiz and topic has its own open paper and count.
- **Signing in is tested.** Students can't sign up, and visitors and people who have left are refused.
- **The display of math is tested.** Stacking fractions and raising powers doesn't change what a formula is worth, and the answer box keeps all that's put in it. No screen or field has an invisible character that could turn a question or an answer round, apart from Stet's own notice of a colleague's edit, which quotes what they saved.
- **The layout is measured in Chromium,** for grading at 1280 and 390 wide and for a warning at 390, with a short window in place of a phone's keyboard.

## Comparing answers
A question's author chooses whether its answers are compared "As written" or "By value". As written, 2/4 is wrong if the right answer is 1/2. By value, it's right.

### Either way
- **Capitals never matter,** in any alphabet, so πr² - πR² gets a tick for πR² - πr². Where a formula would need both R and r, use different letters, as in πa² - πb².
- **Spaces don't matter,** except between two digits, since 1 1/2 isn't 11/2, and by value between a plus and a minus.
- **Fonts and symbols don't matter,** and nor do invisible characters. So 𝑥 is x, ℝ is R, − is -, and ² is ^2. You can type ± as +/-, and ≠ as <>.
- **All that's raised together is one exponent,** so 2ⁿ⁺¹ is 2^(n + 1). A digit doesn't join the symbol before it, so 2²3 isn't 2²³.
- **A fraction such as ½ is one number.** As a power's base or exponent, or after √, ∛, ∜, ÷ or /, it's that fraction in brackets, even with a sign between. So ¾² is (3/4)², 1½² is (1 1/2)², 9^½ is 9^(1/2), and 6 ÷ -½ is 6 ÷ -(1/2). Type those brackets, since 6 ÷ 1/2 is 6/1/2. Elsewhere ½ is just 1/2.

### By value
- **Equal fractions, decimals, mixed numbers and percentages are one answer,** also before letters or a degree sign, so 1 1/2 cups is 1.5 cups. A comma only marks thousands, so 0,500 is neither 0.5 nor 500.
- **A fraction's minus may be before it, on its top, on its bottom or on both,** so 3/-4 is -0.75. Brackets round a number, or round a fraction's top or bottom, don't change it. But (-3)^2 isn't -3^2, and 2(3) isn't 23.
- **The order of a sum's terms doesn't matter,** and nor does a currency sign ($, £ or €) or a leading "x =".
- **Equations and inequalities are compared side by side.** They need the same signs (=, <, >, ≤, ≥, ≠) in the same order, so y = 1 + 2x is y = 2x + 1.
- **1/2x is half of x,** like (1/2)x and 0.5x. For the other meaning, write 1/(2x).
- **+- is ±, wherever it stands,** but with a space it's plus a negative. So 2 +- 3i is 2 ± 3i, and 2 + -3i is 2 - 3i. Likewise 2x + -3 is 2x - 3, and 2x+-3 isn't. As written, +- isn't ±.
- **Before "repeating" or "recurring", the digits after a decimal's point count as typed,** and it matches no fraction. That holds with a unit or a dash before the word too. So .90 repeating is 0.90 repeating, but 0.9 repeating isn't, and 0.3 repeating is neither 3/10 repeating nor 1/3. Other spellings, such as 0.9r, are read as a number and a letter, so 0.9r is 0.90r.

### Limits
"By value" does no arithmetic or algebra, so it doesn't recognize these equal answers:
- **Anything to work out or rearrange:** 2 × 3 and 6, 2(x + 3) and 2x + 6, xy and yx, 2(x + 3) and 2(3 + x), 2(x + -3) and 2(x - 3), or 1.5 m and 150 cm.
- **Swapped sides or moved terms:** 3 < x and x > 3, or y - 1 = 2x and y = 2x + 1.
- **Letters in a fraction or in brackets:** x/2 and 0.5x, x/-2 and -x/2, or (2x) and 2x.
- **Another form of a number that's neither a term nor in front of one's letters,** as in a point, a power or a product: (1/2, 3) and (0.5, 3), x^(1/2) and x^0.5, or 1/2(x + 1) and 0.5(x + 1).
- **Another order in a list, or beside a symbol such as | or ≈:** "2, 3" and "3, 2", |x| + 1 and 1 + |x|, or y ≈ x + 1 and y ≈ 1 + x.
- **Other spellings:** ln 2 and ln(2), x != 3 and x ≠ 3, 1 000 and 1000, or 2ᵏ and 2^k. Of the raised letters, only ⁿ and ˣ are read.
- **Other forms of a very long number,** from about 18 digits.
- **Numbers that it doesn't read:** 1e-3 isn't read as a number, nor is the one in $2.50/kg or 1.5".
- **Another sign for a ratio:** the ratio sign ∶ isn't a colon, so 3∶4 isn't 3:4.

Such an answer gets a cross, and counts as evidence, with no warning, if a misunderstanding is recorded as giving it. To have it accepted, add it under **Also right** on the question's screen. To have another form of a wrong answer explained, record that for its misunderstanding too. A question can have 10 other right answers, and a misunderstanding 10 answers to it.

By value, these may not be read as they're meant:
- **A list needs commas,** since -5 -3 -1 is a sum, and so is the same as -1 -3 -5.
- **A comma before three digits marks thousands,** so the list 30, 150 is the number 30,150. But (1,200) is a point, the same as (1, 200).
- **6÷2x is 3x, √2x is √(2)x, and 2 -+ 3i is 2 - 3i.**

## How fast it is
Every grading screen loads all of the approved guide. With 1,000 questions and 5,000 wrong answers that was 700 KB before compression, and the ranking followed a keystroke in about 20 ms. With a quiz of 40 questions, each with 10 other right answers and 100 wrong ones of nearly 60 characters, that took 0.1 s, and no screen took much over 2 s to open.

A question has no limit on how many misunderstandings answer it, and the time to compare its wrong answers grows as the square of their number, even while they're waiting. With answers of nearly 60 characters, its screen, the list of questions and the head's queue each waited for the server under 0.01 s for 10, 0.2 s for 200, and about 25 s for 2,000.

"Approve all" took the server 0.02 s for 300 entries, and 1.5 s for 27,000 with every field at its longest, which is near the 64 MB that its request may have. It compares the answers again, and other saves wait meanwhile. With 1,000 long answers to one question that took 7 s, and with 2,000 it gave up after 10 s and approved nothing.

## Finding your way
SPEC.md is the owner's brief, and NOTES.md has the rules that the program has to keep.
- share/ has the pure logic. Start with the ranking, in diagnosis.stet. answers.stet says when two answers are the same, by the steps in comparing/. worth.stet says what a plain number is worth, harms.stet sets the warnings beside grading, and proofs/ has the proofs about comparing.
- src/ is the server. entries.stet has what's saved, state.stet the rules for changing it, and access.stet who may do what. recorded_answers.stet has what wrong answers and "Also right" share.
- site/ is the page, which starts in site/src/app.stet. There, the files whose names begin with answer_ serve both kinds of answer, and noticed.stet explains the stop after a change.
- Tests are beside the code, and those that open the page are in src/, with their shared helpers in src/helpers/. For approval, approvals.tests has Approve and Send back, bulk_approval.tests has "Approve all", stop_after_change.tests has the stop, and mixed_changes.tests has decisions among other changes.

The page uses Stet's look, data table, sortable list, dialogs, toasts, tabs, menus and comboboxes. It leaves three parts that might have fitted. The paper isn't a data table or its grid, since it's a form whose rows mustn't be sorted or filtered. A quiz's questions aren't a MultiSelect, since their order matters. And there are no shortcuts, since Enter is the only key that grading needs.

## Putting it online
Stet's pages are experimental, and `stet doc KNOWN.pages` lists their known bugs.

For a hosting service, run `stet release --verify --target x86_64-linux-gnu` and then `stet deploy docker`, which adds a Dockerfile and out/backup. Ship everything in out/, and give it these settings. `stet doc DEPLOY BACKUPS` has the rest.
- HOST=0.0.0.0 serves other machines, and PORT is 8080 by default. HOSTS lists the names that people call it by, separated by commas, such as notes.example.com or a router's nas.lan or nas.fritz.box. The server refuses any other, apart from an address or a local name such as localhost.
- STET_BEHIND_PROXY=https says that a proxy in front of it handles TLS. With no proxy, as on a local network, set it to `none`. Passwords and cookies then travel unencrypted.
- DATA is the folder that it saves in, which has to be on a disk that lasts. After the first start, set DATA_THERE=1, so that it won't start empty if that disk is missing. Back it up with `out/backup --from FOLDER --to NEW_FOLDER`, and never with cp.
- A guide that was saved before there were other right answers opens as it was. Back it up before upgrading, since the earlier release refuses the new data.
- ADMIN_EMAIL and ADMIN_PASSWORD add a department head. Use an address that's yours, since its mail can reset the password. If no head can sign in, a new address adds another.
- SMTP is the mail relay's HOST:PORT, and SMTP_LOGIN is user:password@HOST if it needs a login. MAIL_FROM is the sender's address, and SITE_URL is where a mail's links lead.
