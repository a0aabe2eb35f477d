# The Wrong Answer Guide

A math department's catalog of common misunderstandings. Teachers share short questions, and record the wrong answers that each misunderstanding would give, and any other answers that are also right. A department head approves what they add, singly or with **Approve all**, which leaves any entry that has a warning.

- **Grade.** Type one paper's answers, and see the misunderstandings ranked by how many they explain. A tie comes with the question that tells the most of them apart, if the guide has one. On a phone, what comes first is shown under the answer that's being typed. This happens in the browser, and nothing about a student is saved.
- **Warnings.** See where a faulty method gives a right answer, or two give the same wrong one, and which question to ask instead.
- **Quizzes.** Put questions together, see what the set misses or confuses, and print it for students.

## Starting it
    ADMIN_EMAIL=you@example.com ADMIN_PASSWORD=a-long-password stet run --watch

Open http://127.0.0.1:8081 and sign in with those, as the department head. The first screen offers a starter set. Invite teachers under People: until mail is set up, each invitation's link is printed in the terminal. Any head can demote or disable another. The server also starts with no settings, but then nobody can sign in.

`stet test` runs the tests, which need Node 22.15 or later and Chromium, and `stet prove` checks the proofs.

## What's proved and what's tested
### Proved
**Comparing answers.** A *plain number* is one such as 12, 1,200, 0.75, 3/4, 3/-4, 1 3/4 or 75%, with or without a minus. It's typed in ASCII, with no brackets, currency or spare spaces.
- Two plain numbers of different value are never the same answer, however long they are. By value, two of equal value always are, if each has up to 16 characters and no comma. As written, two are the same just if they're typed exactly alike.
- As written, two answers in ASCII are never the same if they differ in more than capitals and spaces. An answer in ASCII is skipped as blank just if it's all spaces.
- Answers that are the same as one answer are the same as each other. No text makes the comparison panic or run forever.

The rest of the comparison is only tested: brackets, currency, units, sums, equations and symbols such as ½ and ±. The proofs of grading and the warnings take its word for which answers are the same.

**Grading**
- A wrong answer or an "Also right" *counts* if it's for the question's current version, and it, its question and any misunderstanding that it's for are all approved. Grading is sent every approved question and misunderstanding, every answer that counts, and nothing else.
- The paper that's ranked has each of its approved questions, under its own number, with the text from its answer box. That the box keeps all that's put in it is only tested.
- An answer that's exactly its question's own is marked right, whatever is in it.
- The ranking never counts an answer as evidence if it matches the question's own, or an "Also right" that counts. It lists each misunderstanding that explains anything once, with just the wrong answers that match any of its own, and ties those that explain the same ones.
- Places count from 1 with no gaps, and go only by how many answers are explained.

**Warnings.** A *method* is a misunderstanding. A *right* answer is the question's own, or an "Also right" that counts, so one that's still waiting isn't right yet.
- A method is warned of as right by luck, once for a question, just if any of its answers there is right. A wrong answer is warned of as shared, once, just if two or more different methods give it, and the warning names those and no others.
- The server's warnings, for a recorded answer and in the list of questions, go by the wrong answers that are approved or waiting, and by none that's set aside or was sent back. They take an "Also right" as right if it's approved and not set aside, even while its question is waiting.
- The server's warning for an "Also right" names just the methods that give it, by an answer that's approved or waiting.
- If a student writes any of a method's answers that count, and it isn't blank, grading credits that method or the question has a warning of it. If grading can put one answer down to two methods, a warning names both.
- A question is said to catch a method just if that has an answer there, and none is right. It's said to tell two apart just if it catches both, and they share no answer. Then whichever of their answers a student writes, unless it's blank, it's wrong and just one of the two explains it.

**Changing a question.** These cover wrong answers and "Also right" alike.
- Any change to a question's words, its right answer or how answers are compared makes a new version. That sets aside all its earlier answers for good, and nobody can edit or approve one of those, or move it to another version.
- A new answer is saved under the version that it's sent with, and the reply says that it's set aside just if that isn't the latest. Such a late answer is always kept, unless its question or misunderstanding has been deleted. A late *edit* is refused.
- A question's "Also right" answers are one *group*, and so are each misunderstanding's answers to it. Unless what it's for has been deleted, a new answer for the latest version is refused just if its group is full at 10 or already has that answer, or if it's an "Also right" that repeats the question's own. An edit, or handing in again, never gets past those refusals. That the 10 leave out those that were sent back, and that a fair edit is accepted, are only tested.
- Adding, editing or deleting an "Also right" changes no question and no wrong answer.
- A question's screen is sent the current version with that version's wording. That its form sends back the version that it shows is only tested.

**Approval**
- Only a head can approve an entry or send one back. Whatever a teacher adds or changes is left waiting.
- Only its author or a head can change or delete an entry or a quiz.
- Approve, Send back and "Approve all" work only if each entry that they're sent is waiting, and says just what the head's page sent. They then decide all of those, and change no other entry.
- Whatever it's sent, "Approve all" never approves an entry that has one of the server's warnings. That's a wrong answer that's right or that another method gives, or an "Also right" that a method gives. A single Approve doesn't look at warnings, even one that has only just arisen.
- The reason for sending an entry back is addressed to its author, and only they and the heads can read it.

It's only tested that a fair decision is accepted, that a card shows all of its entry, and that "Approve all" sends and counts the right entries. The page follows colleagues' changes, so it keeps each entry as the head knows it, and sends that. It's proved that neither redrawing the cards nor deciding another entry changes what's kept. That the first press after a change is then stopped, and the next isn't, is only tested, on drawn changes, waits and presses.

The server's proofs take Stet's store at its word. Those about changes don't cover what another release of the app saved.

### Checked
- The compiler refuses any call from the grading form or its ranking to the server, the device's storage or the address. What a page stores by itself is turned off by a mark, `data-never-store`, which is only tested.
- The compiler refuses any comparing of answers in the count beside Approvals, which every screen waits for.
- The server checks on every change that no answer or quiz refers to something that has been deleted, and that a question as it is now has at most 10 other right answers, and 10 answers for each misunderstanding, not counting any that was sent back.

### Only tested
- The rest of the comparison: on drawn numbers, quantities and equations whose values are known, and against a calculator on every short formula from a small set of symbols.
- That decimals which repeat are never the same answer unless they're equal: with up to three places, from a small set of digits.
- That each Latin letter in a math font is that letter: for all that Unicode has.
- That ±, +/- and +- are one sign by value, and are never taken for just a plus or a minus: with up to two of a small set of symbols on each side.
- That stacking fractions and raising powers doesn't change what a formula is worth, against the same calculator.
- That no invisible character changes how a formula is set, and that no screen, dialog or field has one that could turn a question or an answer round. That leaves out Stet's own notice of a colleague's edit, which quotes what they saved. The app's fields save no such character in what's typed.
- All that the screens show, and the lines that join the proved parts: which questions a screen grades or lists, which warning goes beside which answer, and which other answers are compared as a teacher types one, or on a misunderstanding's screen.
- Which question is suggested, the check of a quiz, the count of papers, and the answers that are said not to fit or not to be explained.
- That Warnings has a card for every shared wrong answer, that a quiz is called sound only if it misses and confuses nothing, and that each quiz and each topic has its own open paper and count.
- That an answer of 24 characters shows whole at 1280 wide, where the key is in one place on every row, and that at 390 wide what comes first stays in sight and a warning has the width of its row. Those are measured in Chromium, with a short window in place of a phone's keyboard.
- That students can't sign up, and that visitors and people who have left are refused.

Every grading screen loads all of the approved guide. With 1,000 questions and 5,000 wrong answers that was 700 KB before compression, and the ranking followed a keystroke in about 20 ms. With a quiz of 40 questions, each with 10 other right answers and 100 wrong ones of nearly 60 characters, that took 0.1 s, and no screen took much over 2 s to open.

A question has no limit on how many misunderstandings answer it, and the time to compare its wrong answers grows as the square of their number, even while they're waiting. With answers of nearly 60 characters, its screen, the list of questions and the head's queue each waited for the server under 0.01 s for 10, 0.2 s for 200, and about 25 s for 2,000.

"Approve all" took the server 0.02 s for 300 entries, and 1.5 s for 27,000 with every field at its longest, which is near the 64 MB that its request may have. It compares the answers again, and other saves wait meanwhile. With 1,000 long answers to one question that took 7 s, and with 2,000 it gave up after 10 s and approved nothing.

## Comparing answers
A question's author chooses whether its answers are compared "As written" or "By value". As written, 2/4 is wrong if the right answer is 1/2. By value, it's right.

### Either way
- **Capitals never matter,** in any alphabet, so πr² - πR² gets a tick for πR² - πr². Where a formula would need both R and r, use different letters, as in πa² - πb².
- **Spaces don't matter,** except between two digits, since 1 1/2 isn't 11/2, and by value between a plus and a minus.
- **Fonts and symbols don't matter,** and nor do invisible characters. So 𝑥 is x, ℝ is R, − is -, and ² is ^2. You can type ± as +/-, and ≠ as <>.
- **All that's raised together is one exponent,** so 2ⁿ⁺¹ is 2^(n + 1). A digit doesn't join the symbol before it, so 2²3 isn't 2²³.
- **A fraction such as ½ is one number.** As a power's base or exponent, or after √, ∛, ∜, ÷ or /, it's that fraction in brackets, even with a sign between. So ¾² is (3/4)², 1½² is (1 1/2)², 9^½ is 9^(1/2), and 6 ÷ -½ is 6 ÷ -(1/2). Type those brackets, since 6 ÷ 1/2 is 6/1/2. Elsewhere ½ is just 1/2.

### By value
- **Equal fractions, decimals, mixed numbers and percentages are one answer,** also before letters or a degree sign, so 1 1/2 cups is 1.5 cups. A comma only marks thousands, so 0,500 is neither 0.5 nor 500.
- **A fraction's minus may be before it, on its top, on its bottom or on both,** so 3/-4 is -0.75. Brackets round a number, or round a fraction's top or bottom, don't change it. But (-3)^2 isn't -3^2, and 2(3) isn't 23.
- **The order of a sum's terms doesn't matter,** and nor does a currency sign ($, £ or €) or a leading "x =".
- **Equations and inequalities are compared side by side.** They need the same signs (=, <, >, ≤, ≥, ≠) in the same order, so y = 1 + 2x is y = 2x + 1.
- **1/2x is half of x,** like (1/2)x and 0.5x. For the other meaning, write 1/(2x).
- **+- is ±, wherever it stands,** but with a space it's plus a negative. So 2 +- 3i is 2 ± 3i, and 2 + -3i is 2 - 3i. Likewise 2x + -3 is 2x - 3, and 2x+-3 isn't. As written, +- isn't ±.
- **Before "repeating" or "recurring", the digits after a decimal's point count as typed,** and it matches no fraction. That holds with a unit or a dash before the word too. So .90 repeating is 0.90 repeating, but 0.9 repeating isn't, and 0.3 repeating is neither 3/10 repeating nor 1/3. Other spellings, such as 0.9r, are read as a number and a letter, so 0.9r is 0.90r.

### Limits
"By value" does no arithmetic or algebra, so it doesn't recognize these equal answers:
- **Anything to work out or rearrange:** 2 × 3 and 6, 2(x + 3) and 2x + 6, xy and yx, 2(x + 3) and 2(3 + x), 2(x + -3) and 2(x - 3), or 1.5 m and 150 cm.
- **Swapped sides or moved terms:** 3 < x and x > 3, or y - 1 = 2x and y = 2x + 1.
- **Letters in a fraction or in brackets:** x/2 and 0.5x, x/-2 and -x/2, or (2x) and 2x.
- **Another form of a number that's neither a term nor in front of one's letters,** as in a point, a power or a product: (1/2, 3) and (0.5, 3), x^(1/2) and x^0.5, or 1/2(x + 1) and 0.5(x + 1).
- **Another order in a list, or beside a symbol such as | or ≈:** "2, 3" and "3, 2", |x| + 1 and 1 + |x|, or y ≈ x + 1 and y ≈ 1 + x.
- **Other spellings:** ln 2 and ln(2), x != 3 and x ≠ 3, 1 000 and 1000, or 2ᵏ and 2^k. Of the raised letters, only ⁿ and ˣ are read.
- **Other forms of a very long number,** from about 18 digits.
- **Numbers that it doesn't read:** 1e-3 isn't read as a number, nor is the one in $2.50/kg or 1.5".
- **Another sign for a ratio:** the ratio sign ∶ isn't a colon, so 3∶4 isn't 3:4.

Such an answer gets a cross, and counts as evidence, with no warning, if a misunderstanding is recorded as giving it. To have it accepted, add it under **Also right** on the question's screen. To have another form of a wrong answer explained, record that for its misunderstanding too. A question can have 10 other right answers, and a misunderstanding 10 answers to it.

By value, these may not be read as they're meant:
- **A list needs commas,** since -5 -3 -1 is a sum, and so is the same as -1 -3 -5.
- **A comma before three digits marks thousands,** so the list 30, 150 is the number 30,150. But (1,200) is a point, the same as (1, 200).
- **6÷2x is 3x, √2x is √(2)x, and 2 -+ 3i is 2 - 3i.**

## Finding your way
SPEC.md is the owner's brief, and NOTES.md has the rules that the program has to keep.
- share/ has the pure logic: comparing answers, the ranking and the warnings. Start with share/diagnosis.stet. share/worth.stet says what a plain number is worth, share/harms.stet has the proofs that set the warnings beside grading, and share/proofs/ has lemmas.
- src/ is the server. src/entries.stet has what's saved, src/state.stet the rules for changing it, and src/access.stet who may do what.
- site/ is the page, which starts in site/src/app.stet.

The page uses Stet's look, data table, sortable list, dialogs, toasts, tabs, menus and comboboxes. It leaves three parts that might have fitted. The paper isn't a data table or its grid, since it's a form whose rows mustn't be sorted or filtered. A quiz's questions aren't a MultiSelect, since their order matters. And there are no shortcuts, since Enter is the only key that grading needs.

## Putting it online
Stet's pages are experimental, and `stet doc KNOWN.pages` lists their known bugs.

For a hosting service, run `stet release --verify --target x86_64-linux-gnu` and then `stet deploy docker`, which adds a Dockerfile and out/backup. Ship everything in out/, and give it these settings. `stet doc DEPLOY BACKUPS` has the rest.
- HOST=0.0.0.0 serves other machines, and PORT is 8080 by default. HOSTS lists the names that people call it by, separated by commas, such as notes.example.com or a router's nas.lan or nas.fritz.box. The server refuses any other, apart from an address or a local name such as localhost.
- STET_BEHIND_PROXY=https says that a proxy in front of it handles TLS. With no proxy, as on a local network, set it to `none`. Passwords and cookies then travel unencrypted.
- DATA is the folder that it saves in, which has to be on a disk that lasts. After the first start, set DATA_THERE=1, so that it won't start empty if that disk is missing. Back it up with `out/backup --from FOLDER --to NEW_FOLDER`, and never with cp.
- A guide that was saved before there were other right answers opens as it was. Back it up before upgrading, since the earlier release refuses the new data.
- ADMIN_EMAIL and ADMIN_PASSWORD add a department head. Use an address that's yours, since its mail can reset the password. If no head can sign in, a new address adds another.
- SMTP is the mail relay's HOST:PORT, and SMTP_LOGIN is user:password@HOST if it needs a login. MAIL_FROM is the sender's address, and SITE_URL is where a mail's links lead.
