# Notes

## Open questions for the owner
None.

## Rules that must always hold
Who may see and do what:
- A visitor can only sign in, accept an invitation or reset a password.
- Nobody gets a new account without an invitation, apart from an admin named in the server's settings.
- A client sees their own answers and files, and only the questions that apply to them. They learn nothing about another client.
- Only a client can change their answers. A preparer can't answer for them.
- Only a preparer can write questions, see the list of clients, check an answer or send it back. Nobody checks their own answer.
- An admin is a preparer who also gives out roles.

Questions and answers:
- A follow-up depends on an earlier question, so no question depends on itself.
- A follow-up applies only while the question above it applies, and has an answer that opens it.
- Changing an answer clears the check on it and on every question beneath it, however deep.
- Changing an answer clears no other check, and changes no other answer.
- An answer on a retired branch is kept. It's never counted, and can't be changed or checked until its branch opens again.
- A preparer can't check an answer that the client has changed since the screen was loaded, even if they changed it back. No call does so, including any that's added later.
- An answer's revision never goes down, and a saved file is never replaced.
- An answer that's sent back has a note, and is owed until the client gives a new answer, adds a file or replies, or a preparer decides otherwise.
- Removing a file never makes a client owe less, and never hides a note that they still have to deal with.
- A client is ready to start when at least one question applies to them, and every one that does is answered and checked.
- No edit to the questions loses an answer, or leaves one that doesn't fit its question.
- A question can't change from text to a document, or back, once any client has an answer to it, even a retired one.

## Other rules that a user would notice
- One server is one office. It has one list of questions, and every preparer sees every client.
- For now, a client has one set of answers, with no tax years. Nothing resets or erases it.
- Rewording a question keeps its answers and checks. To ask something different, add a new question.
- A choice shows as picked as soon as it's tapped. If it can't be saved, it goes back, and the client is told.
- Saving the same answer again isn't a change, and clears nothing.
- A client is asked to confirm before they pick another choice that would clear a check. They're told how many it would clear on the questions that they can see. Those on retired answers are cleared with no warning. Changing back doesn't restore them.
- A client is told how many of their answers are retired, and only a preparer can read those, or the notes on them.
- If an answer changes while a preparer has it on screen, they press "I've read it" before they can check it or send it back.
- A reply to a note isn't a change, so the checks beneath that answer stay. A note stays if only an answer above it changes.
- Sending an answer back sends no mail. A preparer can email a reminder to a client who owes something, at most once an hour. It names no question or answer. If mail is held up, they get just one, and none if they've finished or left by then.
- Only a yes-or-no question, or one with choices, can have follow-ups. A follow-up has one parent, and any of several answers can open it.
- A new question goes to every client that it applies to, so those who were ready no longer are. Moving a question keeps its answers and checks.
- A question can be deleted only while it has no answers and no follow-ups. Otherwise it can be paused, which retires its branch until it's resumed.
- A choice can't be removed or renamed while it's some client's answer, or opens a follow-up.
- The seven topics and their order are fixed. Amounts are in US dollars, and may be negative. One that could be misread, such as 18.400 or 12,50, is refused.
- Adding or removing a file changes that answer, and a removed file is deleted. A file may have 20 MB, and a client may keep 300 files or 500 MB, including those on retired answers.
- With no file left, a question counts as not answered, and takes no reply or decision. Both sides see any note on it until the client answers again. Such a note doesn't stop a preparer from deleting the question, or changing its kind.
- There's no total quota, and no limit on text beyond that on each field, since an office invites its clients.
- Timing may show a client that theirs was the server's first upload. The owner accepts that.
- A client who can't upload a document can say so in words, which a file later replaces.
- Each answer keeps its last 30 events, such as earlier answers and notes. Only a preparer can read those. But a client who has replied sees the note and their reply, until that answer is changed or a preparer decides on it. A change to an answer above it doesn't hide them.
- A client whose account is disabled leaves the preparer's list, and their answers are kept.
