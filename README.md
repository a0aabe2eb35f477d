# The Wrong Answer Guide

A math department's catalog of common misunderstandings. Teachers share short questions, and record the wrong answer that each misunderstanding would give. A department head approves what they add.

- **Grade.** Type one paper's answers, and see the misunderstandings ranked by how many they explain. A tie comes with a question that would break it. This happens in the browser, and nothing about a student is saved.
- **Warnings.** See where a faulty method gives the right answer, or two give the same wrong one, and which question to ask instead.
- **Quizzes.** Put questions together, see what the set misses or confuses, and print it for students.

## Comparing answers
Each question is compared "As written" or "By value", as its author chooses. By value, 3/-4 is -0.75, 1 1/2 cups is 1.5 cups, and y = 1 + 2x is y = 2x + 1.

**1/2x is half of x,** like (1/2)x and 0.5x. For the other meaning, write 1/(2x).

"By value" does no arithmetic or algebra, so it doesn't recognize these equal answers:
- **Anything to work out or rearrange:** 2 × 3 and 6, 2(x + 3) and 2x + 6, xy and yx, or 1.5 m and 150 cm.
- **Swapped sides or moved terms:** 3 < x and x > 3, or y - 1 = 2x and y = 2x + 1.
- **Letters in a fraction or in brackets:** x/2 and 0.5x, x/-2 and -x/2, or (2x) and 2x.
- **Another form of a number that's neither a term nor in front of one's letters,** as in a point, a power or a product: (1/2, 3) and (0.5, 3), x^(1/2) and x^0.5, or 1/2(x + 1) and 0.5(x + 1).
- **Another order in a list or beside |:** "2, 3" and "3, 2", or |x| + 1 and 1 + |x|.
- **Other forms of a very long number,** from about 18 digits.

## Starting it
    ADMIN_EMAIL=you@example.com ADMIN_PASSWORD=a-long-password stet run --watch

Open http://127.0.0.1:8081 and sign in with those, as the department head. The first screen offers a starter set. Invite teachers under People: until mail is set up, each invitation's link is printed in the terminal. Any head can demote or disable another. The server also starts with no settings, but then nobody can sign in.

`stet test` runs the tests, which need Node 22.15 or later and Chromium, and `stet prove` checks the proofs.

## What's proved and what's tested
Proved:
- **The ranking** never counts a right answer as evidence. It credits each misunderstanding that it's given with just the answers that it explains, puts those that explain more first, and puts those that explain the same answers in one tie.
- **Grading is given** only approved questions, and only wrong answers that are approved, are for an approved misunderstanding, and were recorded for the question's current version.
- **No mutation** can change a question's wording without making a new version, or move a wrong answer to another version.
- **No mutation** lets a teacher leave an entry that they've added or changed as approved, or lets anyone but its author or a head change or delete an entry or a quiz.
- **Each wrong answer that several methods share** is found for the Warnings screen, with all who give it.
- **Why an entry was sent back** can be read only by a head and by the teacher whom it's addressed to.
- **Dividing a fraction's top by its bottom,** and putting it in its lowest terms, never give a number of another value. Reading those parts and their signs from what was typed is only tested.

The first and the fifth take for granted which answers are the same. That comparison is only tested, on drawn numbers, quantities and equations whose values are known, and against a calculator on every short formula from a small set of symbols. These are only tested too:
- that a late answer is saved under the version that its sender saw, and that a head approves only what they saw;
- that the reason for sending an entry back is addressed to its author;
- that a paper is neither sent nor stored, and that visitors and people who have left are refused;
- the other warnings, the suggested questions, the check of a quiz, and all that the screens pass to the ranking or show.

The server checks on every change that no wrong answer or quiz refers to something that has been deleted.

Every grading screen loads all of the approved guide. With 1,000 questions and 5,000 wrong answers that was 700 KB before compression, and the ranking followed a keystroke in about 20 ms.

## Finding your way
NOTES.md has the rules, and the open questions about SPEC.md.
- share/ has the pure logic: comparing answers, the ranking and the warnings. Start with share/diagnosis.stet.
- src/ is the server. src/entries.stet has what's saved, src/state.stet the rules for changing it, and src/access.stet who may do what.
- site/ is the page, which starts in site/src/app.stet.

The page uses Stet's look, data table, sortable list, dialogs, toasts, tabs, menus and comboboxes. It leaves three parts that might have fitted. The paper isn't a data table or its grid, since it's a form whose rows mustn't be sorted or filtered. A quiz's questions aren't a MultiSelect, since their order matters. And there are no shortcuts, since Enter is the only key that grading needs.

## Putting it online
Stet's pages are experimental, and `stet doc KNOWN.pages` lists their known bugs.

For a hosting service, run `stet release --verify --target x86_64-linux-gnu` and then `stet deploy docker`, which adds a Dockerfile and out/backup. Ship everything in out/, and give it these settings. `stet doc DEPLOY BACKUPS` has the rest.
- HOST=0.0.0.0 serves other machines, and PORT is 8080 by default. HOSTS lists the names that people call it by, separated by commas, such as notes.example.com or a router's nas.lan or nas.fritz.box. The server refuses any other, apart from an address or a local name such as localhost.
- STET_BEHIND_PROXY=https says that a proxy in front of it handles TLS. With no proxy, as on a local network, set it to `none`. Passwords and cookies then travel unencrypted.
- DATA is the folder that it saves in, which has to be on a disk that lasts. After the first start, set DATA_THERE=1, so that it won't start empty if that disk is missing. Back it up with `out/backup --from FOLDER --to NEW_FOLDER`, and never with cp.
- ADMIN_EMAIL and ADMIN_PASSWORD add a department head. Use an address that's yours, since its mail can reset the password. If no head can sign in, a new address adds another.
- SMTP is the mail relay's HOST:PORT, and SMTP_LOGIN is user:password@HOST if it needs a login. MAIL_FROM is the sender's address, and SITE_URL is where a mail's links lead.
