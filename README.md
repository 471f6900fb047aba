# What We Still Need

A tax preparer's branching checklist, written in Stet. The office writes its questions once, or starts from a standard set. Each client sees only those that apply to them, and answers with a choice, text, an amount, a date or files. A preparer checks each answer or sends it back with a note, and their list shows who is ready to start. NOTES.md has the rules, and the open questions.

    ADMIN_EMAIL=you@example.com ADMIN_PASSWORD=a-long-password stet run --watch

Open http://127.0.0.1:8081, sign in with those, and go to Questions. Then invite a client, or create an account in another browser. Mail is printed in the terminal. It needs Node 22.15 or later, and some tests need Chromium.

An admin adds other preparers at People. Admins can demote or disable each other.

## What's proved
Each of these is proved of the function that decides it, for every checklist and every set of answers. That the server calls those functions with the right client's answers, and saves or sends the result, is only tested.

- A question applies exactly when it isn't paused, and is either for everyone or opened by the answer to a question that applies.
- Changing an answer leaves no check on it or beneath it. It alters no other answer, and no other check.
- A check or a note is accepted exactly when the question applies, has an answer, and is at the revision that the preparer names. A change to an answer, or to one above it, raises that revision. That the page names the revision which the preparer read is only tested.
- The counts take in just the questions that apply. A client is ready exactly when there's at least one, and all are answered and checked.

Two things hold for the whole server. No call changes the questions unless it's a preparer's or an admin's. And only src/access.stet and the store's rules can look inside saved answers and files, though that doesn't cover what's done with a copy.

## What's checked on every save
The store refuses a change, whichever call makes it, that alters someone else's answers or files, throws an answer away, changes or checks a retired one, or leaves one that doesn't fit its question. It also refuses a check that isn't a preparer's, and a changed answer that clears too few checks or too many.

## What's only tested
The screens and their figures, that one client can't learn another's answers, arranging the questions, reading amounts, files, reminders and accounts. The tests also cover screens that are out of date, a check that races a change, lost replies and crashes. Moving a question is tested by the keys, and not by dragging.

    stet prove --thorough
    stet test --thorough --scripts

## Reading the code
Start with share/question.stet and share/answer.stet. The rules are in src/checklist.stet, src/folder.stet and src/tally.stet. src/state.stet has what's saved, and src/access.stet says who may read it. src/routes.stet lists the calls, and site/src/app.stet the screens.

The page uses Stet's look, data table, movable tree, uploads, tabs, dialogs, toasts and icons. It leaves these parts:
- sortable, since questions nest, and the tree moves them.
- panes, since the outline and its editor have nothing to gain from resizing, and stack on a phone.
- combobox, since an office has a few dozen questions to depend on, which a plain select shows in order, and each has only a few answers to tick.
- the data table on People, which is still the starter's list.

## Putting it online
Stet's pages are experimental, and `stet doc KNOWN.pages` lists their known bugs.

For a hosting service, run `stet release --verify --target x86_64-linux-gnu` and then `stet deploy docker`, which adds a Dockerfile and out/backup. Ship everything in out/, and give it these settings. `stet doc DEPLOY BACKUPS` has the rest.
- HOST=0.0.0.0 serves other machines, and PORT is 8080 by default. HOSTS lists the names that people call it by, separated by commas, such as notes.example.com or a router's nas.lan or nas.fritz.box. The server refuses any other, apart from an address or a local name such as localhost.
- STET_BEHIND_PROXY=https says that a proxy in front of it handles TLS. With no proxy, as on a local network, set it to `none`. Passwords and cookies then travel unencrypted.
- DATA is the folder that it saves in, which has to be on a disk that lasts. After the first start, set DATA_THERE=1, so that it won't start empty if that disk is missing. Back it up with `out/backup --from FOLDER --to NEW_FOLDER`, and never with cp.
- ADMIN_EMAIL and ADMIN_PASSWORD add an admin. Use an address that's yours, since its mail can reset the password. If no admin can sign in, a new address adds another.
- SMTP is the mail relay's HOST:PORT, and SMTP_LOGIN is user:password@HOST if it needs a login. MAIL_FROM is the sender's address, and SITE_URL is where a mail's links lead.
