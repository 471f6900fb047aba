# What We Still Need

A tax preparer's branching checklist, written in Stet. The office writes its questions once, or starts from a standard set. Each client sees only those that apply to them, and answers with a choice, text, an amount, a date or files. A date has to be in the years 1900 to 2100, though one that an earlier release saved stays as it is. A preparer checks each answer or sends it back with a note, or marks all that are waiting checked in one go. Their list shows who is ready to start.

A client works on one tax year at a time. A preparer closes it, which makes it a record that both sides can read, and can reopen it until they start the next, for that client or from the list for everyone. The new year starts blank, with last year's checked answers beside its questions. NOTES.md has the rules.

    ADMIN_EMAIL=you@example.com ADMIN_PASSWORD=a-long-password stet run --watch

Open http://127.0.0.1:8081, sign in with those, and go to Questions. Then invite a client, since joining takes an invitation. Mail is printed in the terminal, so open its link in another browser. It needs Node 22.15 or later, and some tests need Chromium.

An admin adds other preparers at People. Admins can demote or disable each other.

## What's proved
The proofs cover every checklist and every set of answers, for calls that return. They trust Stet's store, and that sign-in finds the right user. These gaps are shared by many of the rules below, and are only tested:
- **The page.** Each call names the year on the screen, and what the person saw there. The proofs start from what a call names, and not from what was really shown or read.
- **Whether a year is open, and which questions a closed or past year is read under.** The proofs take the code's word for both.
- **Who may give out roles.**

An answer's *revision* is a number that goes up when the client changes it, changes one above it, or replies. That's how the server knows that a preparer saw an older answer.

**The rules for one client's answers** (src/checklist.stet, folder.stet, tally.stet, sheet.stet and last_year.stet). That a preparer's screens apply these to the right client and year is only tested.
- A question applies exactly when it isn't paused, and is either for everyone or opened by the answer to a question that applies.
- A new choice, text, amount, date or file returns an answer to the preparer, so it isn't owed. But one that was sent back, and has only lost files, keeps its note.
- A change clears the check on that answer and every check beneath it, and alters no other answer, check or note.
- A reply is accepted exactly when the question applies, and has an answer that was sent back. It returns that same answer to the preparer, and touches no other. The reply and its note then show until that answer is changed or decided on.
- A check or a note is accepted exactly when the question applies, has an answer, and is at the revision that the preparer names. A change, a change above and a reply each raise that revision.
- The counts take in just the questions that apply. A client is ready exactly when there's at least one, and all are answered and checked.
- A checklist lists just the questions that apply, in order, and as retired just the others that have an answer. The number of checks beneath an answer, which a client is warned of, is how many a change then clears on other questions that apply.
- Last year's answer is offered exactly when it applied and was checked at closing, and its question is still of the same kind.

**What each call does** (src/answers.stet, documents.stet, reviews.stet, questions.stet, tax_years.stet and privacy.stet). That a valid answer, file, removal, reply, decision, "Mark all checked", edit, closing, reopening or start is accepted is only tested.
- A client is sent just the questions that apply to them in that year, with their own saved answers and counts. Of an answer's history, they get just a reply that awaits a preparer, and its note. They aren't sent who decided on it, or words that a file replaced. Finding the note for a reply that an earlier release saved is only tested.
- Any earlier answer that a client is sent is their own, from the year before, and is for a question that applies. That they're sent all of those is only tested.
- An answer, a file, a removal, a reply, a decision or "Mark all checked" is accepted only if the year that it names is open.
- An answer, a reply or a decision is saved for the right client, year and question. A typed or picked answer that differs from the saved one is then waiting to be checked. Reading an answer from what was typed is only tested.
- Removing a file leaves the same questions applying, keeps every note word for word, and leaves every answer owed that was. It leaves no check on that answer, and raises its revision.
- A decision is accepted only if the answer still has the revision, and the check or note, that it names. It touches no other answer of any client's, in any year.
- "Mark all checked" is accepted only if every answer that it names still has the revision that it names. It checks just those of them that apply and are still waiting, and returns how many. It changes no answer's value, no other check, no note and no file, and closes no year. Its entry in each history, which also hides a client's reply, is only tested. So is leaving out an answer that a colleague has meanwhile checked and unchecked.
- Adding, editing, moving, pausing or deleting one question leaves every other question as it was, and every answer, check and note. The order that they end up in is only tested.
- A year is closed only if the same questions apply as the call names, and each answer that it names still has that revision and status. The one exception is an answer that applies, and was last decided on by this preparer at its present revision. Noticing a new note, a check that was taken back and made again, or the resuming of an answer that they decided on earlier, is only tested. So is telling who last decided on an answer, and at which revision.
- Closing, reopening and starting a year leave every answer, check, note and file as it was. Closing and reopening touch only the year that's named, and a start moves only the clients that are named. That disabled accounts are left out, and nobody else is, is only tested.
- Nobody else's answers or files affect which files a client may open, or what they're told when they read any year's checklist, answer, reply or remove a file. That covers refusals, but not how long a call takes. For adding a file and the calls for accounts, it's only tested.

**What holds of every call and job, including any that's added later** (src/state.stet and folder_rules.stet). The store checks these again on every save. The last six are proved against one function, `broken_by_answer`. That it leaves a new answer of any kind waiting to be checked is proved, and that it says the rest of what's written here is only tested.
- Only a preparer or an admin changes the questions, or someone else's name.
- Only a preparer sets a client's first year, or closes, reopens or starts one. A client leaves a year only once it's closed, and only for the next.
- Answers and files are saved only to a client's current year, and only while it's open, so a new year starts blank. A year's saved answers are never moved to another.
- A year is closed with the questions as they then stand, and that record is never edited. A past year is never reopened.
- Only a client adds or removes their files, and no saved file is replaced.
- A date that's new is in the years 1900 to 2100.
- Only a client changes or blanks their answers, and nobody does so to a retired one. That a client's call loses none of their other answers, and no file but the one that they remove, is only tested.
- Only a preparer checks an answer or sends it back, and never their own or a retired one.
- A changed answer goes back to the preparer, unless it keeps its note, and clears every check beneath it and no other.
- A client's change drops a note only if it gives a new answer, adds a file, or replies while there's an answer. Removing a file never does.
- Words that a file replaces are kept, until a file replaces later ones.
- A change raises the revision of each answer on its branch, and no revision ever goes down.

**What holds of the whole server** (src/main.stet and package.stet). The calls concerned are proved, and the compiler checks that there's no way round them.
- No call checks an answer unless the preparer's browser names its latest revision. Only `reviews.decide` and `reviews.check_all` can save someone else's answers, and no code on the server can call them. test/stale_checks.py adds calls that try, to see that they don't compile.
- Nobody gets a new account without an invitation, apart from the admin named in the settings. The call to join refuses everyone before it mails a code. The library's other ways to add an account are ruled out by name, so look for new ones after upgrading Stet.

The compiler also checks that only src/access.stet and the store's rules can look inside saved answers and files, though that doesn't cover what's done with a copy.

## What's checked as it runs
These aren't proved of the code that makes the change.
- The store refuses any change that leaves an answer which doesn't fit its question, in a client's current year.
- It also refuses a new kind for a question that any client has answered in their current year, other than between yes-or-no and a choice.
- It refuses a file that takes a client's year past 300 files or 500 MB.
- Each edit to the questions is refused unless the new order has as many as it should, each once, with each follow-up after its parent. The proof that no question is lost rests on that check.

## What's only tested
- The screens and their figures, reading amounts and dates, refusing text that shows nothing, reminders, invitations and the year that they set, and signing in.
- That an earlier release's data still works, with an account that its owner created and a date in the year 26. Data from before there were years opens in 2026, with the same answers, checks, notes and files.
- That a closed client is listed last, owes nothing and gets no reminder, and that "Same as last year" saves an ordinary answer.
- That nothing typed or read on one year's screen carries over when that screen moves on to the next.
- That a preparer has to read a change before they check it: a new amount, a change and a change back, a change above, a file added or removed, and a reply, whichever tabs they go through.
- That pausing and resuming a question doesn't make its answer need reading.
- That a closing is refused just when there's a change which the preparer hasn't dealt with, and names it, against a model of what they've seen.
- That typing which isn't saved says so and holds back a reply, for each kind of field, through reloads, outages and saves from another screen.
- That a save which changes who is asked is confirmed first, and that a preparer is shown the words which a file replaced.
- That "Mark all checked" leaves out an answer that still has to be read, sends no mail, and checks 300 answers in one press. And that its checks are saved once, and together or not at all, through a repeated request, a lost reply, a race or a crash.
- That no route tells a client of a question that doesn't apply, how a retired answer was judged, or what a note said once it has been taken back, or who closed their year. The same kind of test hides another client's amount, branches, file and note from every route.
- Which edits to the questions are accepted, and their order, against a plain model.
- That the files which an answer lists are the ones that are saved, and the limit of 300 for each year. The limit of 500 MB is tested by slow/full_quota.py, which is run by hand.
- A check or a closing that races a change, a reopening that races a start, quick taps on a slow connection, lost replies, an outage of mail, and crashes.

Nothing tests what timing gives away. A file's id holds the time that it was saved, and a server's first upload is a little slower than the rest.

    stet prove --thorough
    stet test --thorough --scripts

## Reading the code
Start with share/question.stet, share/answer.stet and share/year.stet. The rules are in src/checklist.stet, src/folder.stet and src/tally.stet. src/state.stet has what's saved, and src/access.stet says who may read it. Answers and files are saved by client and year, so closing a year only saves a copy of the questions, and starting one only changes a number. src/routes.stet lists the calls, and site/src/app.stet the screens.

The page uses Stet's look, data table, movable tree, uploads, tabs, dialogs, toasts and icons. It leaves these parts:
- sortable, since questions nest, and the tree moves them.
- panes, since the outline and its editor have nothing to gain from resizing, and stack on a phone.
- combobox, since an office has a few dozen questions to depend on, which a plain select shows in order, and each has only a few answers to tick.
- the data table on People, which is still the starter's list.

## Putting it online
Stet's pages are experimental, and `stet doc KNOWN.pages` lists their known bugs.

The first start of a release with tax years converts older data, and an earlier release then refuses it, so take a backup first. Tabs that are still open on the earlier release have to be reloaded before they can save an answer or a check. An earlier release also refuses data once this one has saved who made a decision, or words that a file replaced.

For a hosting service, run `stet release --verify --target x86_64-linux-gnu` and then `stet deploy docker`, which adds a Dockerfile and out/backup. Ship everything in out/, and give it these settings. `stet doc DEPLOY BACKUPS` has the rest.
- HOST=0.0.0.0 serves other machines, and PORT is 8080 by default. HOSTS lists the names that people call it by, separated by commas, such as notes.example.com or a router's nas.lan or nas.fritz.box. The server refuses any other, apart from an address or a local name such as localhost.
- STET_BEHIND_PROXY=https says that a proxy in front of it handles TLS. With no proxy, as on a local network, set it to `none`. Passwords and cookies then travel unencrypted.
- DATA is the folder that it saves in, which has to be on a disk that lasts. After the first start, set DATA_THERE=1, so that it won't start empty if that disk is missing. Back it up with `out/backup --from FOLDER --to NEW_FOLDER`, and never with cp.
- ADMIN_EMAIL and ADMIN_PASSWORD add an admin. Use an address that's yours, since its mail can reset the password. If no admin can sign in, a new address adds another.
- Nobody can be invited without mail. SMTP is the mail relay's HOST:PORT, and SMTP_LOGIN is user:password@HOST if it needs a login. MAIL_FROM is the sender's address, and SITE_URL is where a mail's links lead.
