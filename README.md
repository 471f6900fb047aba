# What We Still Need

This is a web app for a tax preparer's office, which gathers what each client's return needs. The office writes its questions once, and each client sees only those that apply to them. A preparer checks each answer or sends it back with a note, and a list shows who is ready to start. If a client changes an answer, only the checks that depended on it are cleared.

One server is one office. It has one list of questions, and every preparer sees every client. NOTES.md has the detailed rules, and AGENTS.md shows a programmer around the code.

## From the first question to a client who is ready
You need Stet, and Node 22.15 or later. Run this in the project's folder:

    ADMIN_EMAIL=you@example.com ADMIN_PASSWORD=a-long-password stet run

1. Open http://127.0.0.1:8080, and sign in with that address and password. You're the admin, who is also a preparer.
2. Go to Questions, and press "New question". Write "Do you own a rental?", and press "Add question".
3. Press "Add follow-up", and write "How much rent did you receive?". Set "Kind of answer" to "Dollar amount", leave "Yes" ticked, and press "Add question".
4. Go to Clients, and press "Invite a client". Enter Ann and ann@example.com, and press "Send invitation".
5. The invitation is printed in the terminal. Open its link in another browser, choose a password, and sign in as Ann.
6. As Ann, answer "Yes". The question about rent appears. Enter 18400, and press "Save".
7. As the preparer, open Ann from Clients, and press "Mark checked" beside each answer. The list now says that she's "Ready to start", and her page says "You're all set".

A real office can begin with "Use the standard questions" instead. Its admin invites other preparers at People, and admins can demote or disable each other.

When a return is done, a preparer closes that client's year, which both sides can then only read. It can be reopened until the next year is started, for that client or from the list for everyone. The new year starts blank, with last year's checked answers beside its questions.

## What is proved
`stet prove --thorough` proves these for every checklist and every set of answers, for calls that return. The proofs trust Stet's store and its sign-in. They start from what a call names, and they take the code's word for whether a year is open and which questions it's read under.

An answer's *revision* is a number that goes up when its client changes it, changes an answer above it, or replies.

**Answering**
- A question applies exactly when it isn't paused, and is either for everyone or opened by the answer to a question that applies.
- A change clears the check on that answer and every check beneath it, and raises their revisions. It alters no other answer, check or note.
- A new answer of any kind is waiting to be checked, and is no longer owed. So is an answer whose client has replied to its note.
- An answer, a reply or a decision is saved for the right client, year and question.
- Removing a file clears that answer's check. It leaves the same questions applying, keeps every note, and leaves every answer owed that was.
- The counts take in just the questions that apply. They say that a client is ready exactly when there's at least one, and all are answered and checked.
- The number of checks beneath an answer, which a client is warned of, is how many a change then clears on other questions that apply.

**Checking**
- No call checks an answer unless the preparer's browser names its latest revision. The compiler refuses a new call that would get round this.
- A check or a note is accepted only for an answered question that applies, and whose check or note is still as the call names it. It touches no other answer.
- "Mark all checked" checks only the named answers that apply and are still waiting, and returns how many. It changes no answer's value, and no other check, note or file.

**Questions and years**
- Adding, editing, moving, pausing or deleting one question leaves every other question as it was, and every answer, check and note.
- A year is closed only if the same questions apply as the call names, and each answer that it names still has that revision and status. The exception is an answer that applies, and is recorded as last decided on by this preparer at its present revision.
- Closing, reopening and starting a year change no answer, check, note or file, and touch only the years of the clients that are named.
- Last year's answer is offered only if it applied and was checked at closing, and its question is still of the same kind.

**Privacy**
- A client's checklist has just the questions that apply to them, with their own answers. It leaves out who decided on an answer, words that a file replaced, and all history but a reply that awaits a preparer and its note.
- Nobody else's answers or files affect which files a client may open, or what they're told when they read a checklist, answer, reply or remove a file.
- Nobody gets a new account without an invitation, apart from the admin named in the settings.

**Every call and job, including any that's added later**
- Only a preparer changes the questions or someone else's name, sets a client's first year, or closes, reopens or starts one.
- A client leaves a year only once it's closed, and only for the next. A closed year keeps the questions that it had, and a past year is never reopened.
- Answers and files are saved only to a client's open year, and answers are never moved to another client or year.
- Only a client adds or removes their files, and no saved file is replaced.
- A new date is in the years 1900 to 2100.
- Every change to answers passes `broken_rule` in src/folder_rules.stet, which says who may change what, and what that clears.

## What is checked on every call
These aren't proved. A change that would break one is refused as it's made.
- Every answer in a client's current year fits its question, and a question that has such an answer keeps its kind. Yes-or-no and a choice count as one kind.
- A client's year has at most 300 files and 500 MB.
- An edit to the questions leaves each of them there once, with each follow-up after its parent. The proof that no question is lost rests on this check.

## What is only tested
`stet test --thorough --scripts` runs the tests, and some of them need Chromium.
- **The screens** are tested for their figures, confirmations and unsaved typing. They're also tested for showing the right client and year, and for sending back what was really seen, so that a preparer has to read a change before checking it.
- **Acceptance** is tested: a valid answer, file, reply, decision, edit, closing, reopening or start goes through, and a client is sent all of last year's answers that they should be.
- **`broken_rule`** is tested for saying what it should. For example, only a client changes their answers, a change drops no other note, only a preparer decides on them, a retired one is left alone, replaced words are kept, and no revision goes down.
- **Years** are tested for which one is open, which questions a closed one is read under, who is started with everyone else, and that a closed one owes nothing.
- **Closing** is tested against a model of what the preparer has seen. That covers a new note, a check that was taken back and made again, a resumed question, and who last decided on an answer.
- **"Mark all checked"** is tested for its entries in the history, and for leaving out an answer that still has to be read, or that a colleague has checked and unchecked.
- **What people enter** is tested: amounts, dates, text that shows nothing, and the order of the questions after an edit.
- **Files** are tested for being the ones that their answer lists. That a client's call loses no other file or answer is tested too. The limit of 500 MB is tested by slow/full_quota.py, which is run by hand.
- **The rest of privacy** is tested: that adding a file and the calls for accounts give nothing away, and that no route tells a client of a question that doesn't apply, a note that was taken back, or who closed their year.
- **Accounts and mail** are tested: signing in, invitations, who may give out roles, and reminders.
- **Faults** are tested: races, repeated requests, lost replies, crashes and an outage of mail. So is opening the data of earlier releases.

Timing is neither proved nor tested. It may show a client that theirs was the server's first upload, which the owner accepts.

## Putting it online
Stet's pages are experimental, and `stet doc KNOWN.pages` lists their known bugs.

For a hosting service, run `stet release --verify --target x86_64-linux-gnu` and then `stet deploy docker`, which adds a Dockerfile and out/backup. Ship everything in out/, and give it these settings. `stet doc DEPLOY BACKUPS` has the rest.
- HOST=0.0.0.0 serves other machines, and PORT is 8080 by default. HOSTS lists the names that people call it by, separated by commas, such as notes.example.com or a router's nas.lan or nas.fritz.box. The server refuses any other, apart from an address or a local name such as localhost.
- STET_BEHIND_PROXY=https says that a proxy in front of it handles TLS. With no proxy, as on a local network, set it to `none`. Passwords and cookies then travel unencrypted.
- DATA is the folder that it saves in, which has to be on a disk that lasts. After the first start, set DATA_THERE=1, so that it won't start empty if that disk is missing. Back it up with `out/backup --from FOLDER --to NEW_FOLDER`, and never with cp.
- ADMIN_EMAIL and ADMIN_PASSWORD add an admin. Use an address that's yours, since its mail can reset the password. If no admin can sign in, a new address adds another.
- Nobody can be invited without mail. SMTP is the mail relay's HOST:PORT, and SMTP_LOGIN is user:password@HOST if it needs a login. MAIL_FROM is the sender's address, and SITE_URL is where a mail's links lead.

## Upgrading
Take a backup first, because you may not be able to go back.
- The first start on data from before there were tax years converts it, and puts every account in 2026. A release without tax years then refuses that data, and tabs that are still open on one have to be reloaded before they can save.
- A release from before answers recorded who decided on them, or the words that a file replaced, refuses data that has those.
- package.stet rules out Stet's other ways of adding an account by name, so look for new ones after upgrading Stet.

## The page's parts
The page uses Stet's look, data table, movable tree, uploads, tabs, dialogs, toasts and icons. It leaves these parts:
- sortable, since questions nest, and the tree moves them.
- panes, since the outline and its editor have nothing to gain from resizing, and stack on a phone.
- combobox, since an office has a few dozen questions to depend on, which a plain select shows in order, and each has only a few answers to tick.
- the data table on People, which is still the starter's list.
