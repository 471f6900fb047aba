# What We Still Need

A tax preparer's branching checklist, written in Stet. The office writes its questions once, or starts from a standard set. Each client sees only those that apply to them, and answers with a choice, text, an amount, a date or files. A date has to be in the years 1900 to 2100, though one that an earlier release saved stays as it is. A preparer checks each answer or sends it back with a note, or marks all that are waiting checked in one go. Their list shows who is ready to start.

A client works on one tax year at a time. A preparer closes it, which makes it a record that both sides can read, and can reopen it until they start the next, for that client or from the list for everyone. The new year starts blank, with last year's checked answers beside its questions. NOTES.md has the rules.

    ADMIN_EMAIL=you@example.com ADMIN_PASSWORD=a-long-password stet run --watch

Open http://127.0.0.1:8081, sign in with those, and go to Questions. Then invite a client, since joining takes an invitation. Mail is printed in the terminal, so open its link in another browser. It needs Node 22.15 or later, and some tests need Chromium.

An admin adds other preparers at People. Admins can demote or disable each other.

## What's proved
The proofs cover every checklist and every set of answers, for calls that return. They trust Stet's store, and that sign-in finds the right user. None is about the page.

**Of the functions that decide them** (src/checklist.stet, folder.stet, tally.stet, sheet.stet and last_year.stet):
- A question applies exactly when it isn't paused, and is either for everyone or opened by the answer to a question that applies.
- Changing an answer returns it to the preparer, unless it was sent back and has only lost files, when it keeps its note. That adding a file never counts as a loss is only tested. A change clears every check beneath it, and alters no other answer, check or note.
- A reply is accepted exactly when the question applies, and has an answer that was sent back. It returns that same answer to the preparer, and touches no other. The reply and its note then count as awaiting a preparer, and no longer do after a change to that answer or a decision on it.
- A check or a note is accepted exactly when the question applies, has an answer, and is at the revision that the preparer names. A change to an answer, a change above it and a reply each raise that revision.
- The counts take in just the questions that apply. A client is ready exactly when there's at least one, and all are answered and checked.
- A sheet lists just the questions that apply, in order, and as retired just the others that have an answer. Its count of the checks beneath an answer is how many others a change then clears on the questions that apply. That a preparer's screens get the right client's sheet and counts is only tested.
- Last year's answer is shown beside a question exactly when, in the questions that the year was closed with, it applied, was checked, and was of the same kind. That a preparer's screen gets these from the right year is only tested.

**Of the calls themselves** (src/answers.stet, documents.stet, reviews.stet, questions.stet, tax_years.stet and privacy.stet):
- The checklist that a client is sent has just the questions that apply to them, with their own saved answers and counts, and of an answer's history, just a reply that awaits a preparer and its note. Finding the note for a reply that an earlier release saved is only tested. The same holds of a closed or past year, under the questions that it was closed with. Any earlier answer in it is their own, from the year before, and is for a question that applies.
- An answer, a file, a removal, a reply, a decision or "Mark all checked" is accepted only if the year that its call names is open. That the page names the year on its screen is only tested.
- Removing a file leaves the same questions applying, keeps every note word for word, and leaves every answer owed that was. It leaves no check on that answer, and raises its revision.
- An answer, a reply or a decision that's accepted is saved for the right client, year and question. The answer is what was read from the client's entry, though that reading is only tested. A decision touches no other answer of any client's, in any year, and is accepted only if the saved answer has the revision, and the check or note, that the call names. That the page names the revision which the preparer read is only tested.
- "Mark all checked" is accepted only if every answer that it names has the revision that it names. It then checks just those of them that apply and are still waiting as the call describes them, and returns how many. It keeps their values, touches no other answer, check or note of any client's in any year, changes no file, and closes no year. That the page names just the waiting answers which the preparer has read is only tested, and so are the entry in each history, and noticing a check that was made and taken back.
- Adding, editing, moving, pausing or deleting one question leaves every other question as it was, and every answer, check and note. The order that they end up in is only tested.
- A year is closed only if the questions that apply are those that the call names, and each answer that it names has that revision and is as checked, unchecked, sent back or unanswered as it says. That the page names what the preparer saw is only tested, and so is noticing a new note, or a check that was taken back and made again.
- Closing, reopening and starting a year leave every answer, check, note and file as it was. Closing and reopening touch only the year that's named, and a start moves only the clients that are named. That disabled accounts are left out, and nobody else is, is only tested.
- What a client is told when they read their checklist for any year, answer, reply or remove a file doesn't depend on anyone else's answers or files. Nor does which files they may open. That covers refusals. It leaves out adding a file and the calls for accounts, which are only tested, and how long a reply takes.

That these calls accept a valid answer, removal, reply, decision, "Mark all checked", edit, closing, reopening or start is only tested.

**Of every call and job, including any that's added later** (src/state.stet and folder_rules.stet). The store checks these again on every save. The proof and the store share one statement of the rules for an answer, `broken_by_answer`, and that it says what's below is only tested.
- Only a preparer or an admin changes the questions, or someone else's name.
- Only a preparer sets a client's first year, or closes, reopens or starts one. A client leaves a year only once it's closed, and only for the next.
- Answers and files are saved only to a client's current year, and only while it's open, so a new year starts blank. A year's saved answers are never moved to another.
- A year is closed with the questions as they then stand, and that record is never edited. A past year is never reopened.
- Only a client changes their answers, or adds or removes their files. No answer is thrown away, and no saved file is replaced.
- Only a preparer checks an answer or sends it back, and never their own. A retired answer isn't changed, checked or sent back.
- A changed answer goes back to the preparer, unless it keeps its note, and clears every check beneath it and no other.
- A client's change drops a note only if it gives a new answer, adds a file, or replies while there's an answer. Removing a file never does.
- A date that's new is in the years 1900 to 2100.
- A change raises the revision of each answer on its branch, and no revision ever goes down.

**Of the whole server,** by proofs about the calls concerned, and the compiler's check that there's no way round them (src/main.stet and package.stet):
- No call checks an answer that has changed since the preparer read it. `reviews.decide` and `reviews.check_all` are proved to compare revisions. No other call can save someone else's answers or move them between years, and no code on the server can call those two, so the revision comes from the preparer's browser. test/stale_checks.py adds such calls, to see that they don't compile.
- Nobody gets a new account without an invitation, apart from the admin named in the settings. The call to join is proved to refuse everyone before it mails a code. The library's other ways to add an account are ruled out by name, so look for new ones after upgrading Stet.

The compiler also checks that only src/access.stet and the store's rules can look inside saved answers and files, though that doesn't cover what's done with a copy.

## What's checked as it runs
These aren't proved of the code that makes the change.
- The store refuses any change that leaves an answer which doesn't fit its question, in a client's current year.
- It also refuses a new kind for a question that any client has answered in their current year, other than between yes-or-no and a choice.
- It refuses a file that takes a client's year past 300 files or 500 MB.
- Each edit to the questions is refused unless the new order has as many as it should, each once, with each follow-up after its parent. The proof that no question is lost rests on that check.

## What's only tested
- The screens and their figures, reading amounts and dates, reminders, invitations and the year that they set, and signing in.
- That an earlier release's data still works, with an account that its owner created and a date in the year 26. Data from before there were years opens in 2026, with the same answers, checks, notes and files.
- That a closed client is listed last, owes nothing and gets no reminder, and that "Same as last year" saves an ordinary answer.
- That nothing typed or read on one year's screen carries over when that screen moves on to the next.
- That a preparer has to read a change before they check it: a new amount, a change and a change back, a change above, a file added or removed, and a reply, whichever tabs they go through.
- That "Mark all checked" leaves out an answer that still has to be read, sends no mail, and checks 300 answers in one press. And that its checks are saved once, and together or not at all, through a repeated request, a lost reply, a race or a crash.
- That no route tells a client of a question that doesn't apply, how a retired answer was judged, or what a note said once it has been taken back, or who closed their year. The same kind of test hides another client's amount, branches, file and note from every route.
- Which edits to the questions are accepted, and their order, against a plain model.
- That the files which an answer lists are the ones that are saved, and the limit of 300 for each year. The limit of 500 MB is tested by slow/full_quota.py, which is run by hand.
- A check or a closing that races a change, a reopening that races a start, quick taps on a slow connection, lost replies, an outage of mail, and crashes.

Nothing tests what timing gives away. A file's id holds the time that it was saved, and a server's first upload is a little slower than the rest.

    stet prove --thorough
    stet test --thorough --scripts

## Reading the code
Start with share/question.stet, share/answer.stet and share/year.stet. The rules are in src/checklist.stet, src/folder.stet and src/tally.stet. src/state.stet has what's saved, and src/access.stet says who may read it. Answers and files are saved by client and year, so closing a year only saves a copy of the questions, and starting one only changes a number. src/routes.stet lists the calls, and site/src/app.stet the screens.

The page uses Stet's look, data table, movable tree, uploads, tabs, dialogs, toasts and icons. It leaves these parts:
- sortable, since questions nest, and the tree moves them.
- panes, since the outline and its editor have nothing to gain from resizing, and stack on a phone.
- combobox, since an office has a few dozen questions to depend on, which a plain select shows in order, and each has only a few answers to tick.
- the data table on People, which is still the starter's list.

## Putting it online
Stet's pages are experimental, and `stet doc KNOWN.pages` lists their known bugs.

The first start of a release with tax years converts older data, and an earlier release then refuses it, so take a backup first. Tabs that are still open on the earlier release have to be reloaded before they can save an answer or a check.

For a hosting service, run `stet release --verify --target x86_64-linux-gnu` and then `stet deploy docker`, which adds a Dockerfile and out/backup. Ship everything in out/, and give it these settings. `stet doc DEPLOY BACKUPS` has the rest.
- HOST=0.0.0.0 serves other machines, and PORT is 8080 by default. HOSTS lists the names that people call it by, separated by commas, such as notes.example.com or a router's nas.lan or nas.fritz.box. The server refuses any other, apart from an address or a local name such as localhost.
- STET_BEHIND_PROXY=https says that a proxy in front of it handles TLS. With no proxy, as on a local network, set it to `none`. Passwords and cookies then travel unencrypted.
- DATA is the folder that it saves in, which has to be on a disk that lasts. After the first start, set DATA_THERE=1, so that it won't start empty if that disk is missing. Back it up with `out/backup --from FOLDER --to NEW_FOLDER`, and never with cp.
- ADMIN_EMAIL and ADMIN_PASSWORD add an admin. Use an address that's yours, since its mail can reset the password. If no admin can sign in, a new address adds another.
- Nobody can be invited without mail. SMTP is the mail relay's HOST:PORT, and SMTP_LOGIN is user:password@HOST if it needs a login. MAIL_FROM is the sender's address, and SITE_URL is where a mail's links lead.
