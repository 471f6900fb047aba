# Notes

## Open questions for the owner
- Should deciding on a changed answer also count for the follow-ups that the change opened or retired? A change that a preparer has read and decided on doesn't stop a closing, but a change in which questions apply does. On the To check tab they wouldn't see that a rent had been retired, so for now the closing is refused once, and names those follow-ups.

## Rules that must always hold
Who may see and do what:
- A visitor can only sign in, accept an invitation or reset a password.
- Nobody gets a new account without an invitation, apart from an admin named in the server's settings.
- A client sees their own answers and files, and only the questions that apply to them. They learn nothing about another client.
- Only a client can change their answers. A preparer can't answer for them.
- Only a preparer can write questions, see the list of clients, check an answer or send it back, or close, reopen or start a year. Nobody checks their own answer.
- An admin is a preparer who also gives out roles.

Questions and answers:
- A follow-up depends on an earlier question, so no question depends on itself.
- A follow-up applies only while the question above it applies, and has an answer that opens it.
- Changing an answer clears the check on it and on every question beneath it, however deep.
- Changing an answer clears no other check, and changes no other answer.
- An answer on a retired branch is kept. It's never counted, and can't be changed or checked until its branch opens again.
- A preparer can't check an answer that the client has changed since the screen was loaded, even if they changed it back. No call does so, including any that's added later.
- "Mark all checked" checks only answers that are waiting, for one client's open year. It changes no answer, note, file or earlier check, and its checks are saved together or not at all.
- An answer's revision never goes down, and a saved file is never replaced.
- An answer that's sent back has a note, and is owed until the client gives a new answer, adds a file or replies, or a preparer decides otherwise.
- Removing a file never makes a client owe less, and never hides a note that they still have to deal with.
- A new answer of any kind returns a sent-back question to the preparer, and is no longer owed.
- A client never sees "Checked" or "Received" beside typing that isn't saved.
- A client is ready to start when their year is open, at least one question applies to them, and every one that does is answered and checked.
- No edit to the questions loses an answer, or leaves one that doesn't fit its question. A past year's answers fit the questions that it was closed with.
- A question can't change from text to a document, or back, while any client has an answer to it in their current year, even a retired or closed one.

Tax years:
- A client works on one year at a time, from 2000 to 2100. They leave it only for the next, and only once it's closed. It's then a past year.
- A closed year never changes unless a preparer reopens it, and a past year never changes at all. That covers its questions, answers, checks, notes, history and files.
- A client sees no more of a closed or past year than they could while it was open.
- Whoever closes a year has seen its changes, or has been told to look again. Closing is refused if an answer, a check, or which questions apply has changed since their page was loaded, however long ago that was and whatever else they've pressed. Their own decisions don't stop it, and nor does a change to an answer that they've since read and decided on.
- A client whose year is closed owes nothing, and gets no reminder.
- Nothing from one year counts as answered or checked in another, and nothing done on one year's screen is saved to another.
- Closing, reopening and starting a year never answer for a client or check an answer.
- Last year's answer is shown only if its question applied and it was checked at closing, and the question is still of the same kind. Yes-or-no and a choice are one kind.

## Other rules that a user would notice
- One server is one office. It has one list of questions, and every preparer sees every client.
- An account's first invitation sets its year, by default last calendar year. Inviting them again keeps it, whatever the form says, so to mend a wrong year, delete the invitation at People and send another. An account from before there were years is in 2026.
- A year that's closed before its client is ready is "Closed unfinished". The list has closed clients last, with one count for both kinds, and nothing owed or to check.
- Closing is also refused if a note, a reply or a retired answer has changed, or a check was taken back and made again. Rewording or moving a question doesn't stop it.
- That refusal names up to three of the questions, and counts the rest. After it, or a reload, only later changes stop a closing. "I've read it" alone isn't a decision, but "Mark all checked" is, and so is one that the same preparer makes on another screen.
- A client is told when their year was closed, but not by whom, since they see no preparer's name while it's open.
- Until the next year is started, a closed one can be reopened, under today's questions. So its answers block the same edits as an open year's. A past year's block none.
- Starting a year can't be undone, and sends no mail. Starting it for everyone leaves out disabled accounts, and is refused if those clients are no longer the ones that the preparer was told of. Their closed year goes on blocking edits until it's started for them alone, or once they're enabled.
- A closed or past year also shows the answers from the year before it. "Same as last year" is only for a text question that's unanswered, and not for a document that was answered in words.
- Rewording a question keeps its answers and checks. To ask something different, add a new question.
- A choice shows as picked as soon as it's tapped. If it can't be saved, it goes back, and the client is told.
- While a field differs from its saved answer, its badge says "Not saved", and the heading doesn't say that the client is done. Reply on that question asks them to save or undo first, and sends nothing. "Undo" puts the saved answer back. The counts follow what's saved.
- Saving the same answer again isn't a change, and clears nothing.
- A client is asked to confirm before they pick another choice that would clear a check. They're told how many it would clear on the questions that they can see. Those on retired answers are cleared with no warning. Changing back doesn't restore them.
- A client is told how many of their answers are retired, and only a preparer can read those, or the notes on them.
- If an answer changes while a preparer has it on screen, they press "I've read it" before they can check it or send it back. Pausing and resuming a question isn't a change to its answer.
- "Mark all checked" is on the All and To check tabs while an open year has answers to check. Its confirmation names the client, the year and how many, and the page then says how many it checked. Each is an ordinary check. It sends no mail, and doesn't close the year.
- It leaves out any answer that still needs "I've read it", and its confirmation says how many. If that's all of them, it only asks the preparer to read them.
- It checks no more than the answers that were confirmed. If the client changes one of those first, or one above it, it checks none and says why. One that a preparer has since decided on or paused is left as it is, and the rest are checked.
- A reply to a note isn't a change, so the checks beneath that answer stay. A note stays if only an answer above it changes.
- Sending an answer back sends no mail. A preparer can email a reminder to a client who owes something, at most once an hour. It names the year, and no question or answer. If mail is held up, they get just one, and none if they've finished or left by then. Closing their year cancels it, even if that's then reopened. The hour between reminders runs on into a new year.
- Only a yes-or-no question, or one with choices, can have follow-ups. A follow-up has one parent, and any of several answers can open it.
- A save that changes what a question depends on, or which answers open it, is confirmed first, and says who will be asked. Coming back to the saved question in "Depends on" brings back its saved ticks, and any other keeps the ticks that it was given.
- A new question goes to every client that it applies to, so those who were ready no longer are. Moving a question keeps its answers and checks.
- A question can be deleted only while it has no follow-ups, and no answers but in past years. Otherwise it can be paused, which retires its branch until it's resumed.
- A choice can't be removed or renamed while it's some client's answer in their current year, or opens a follow-up.
- The seven topics and their order are fixed. Amounts are in US dollars, and may be negative. They may start at the point, as .50 does, or have a space after the dollar sign. One that could be misread, such as 18.400 or 12,50, is refused.
- Text of only spaces, control characters and formatting characters counts as empty, as an answer, a note, a reply, a question, a choice or a name. That includes others that Unicode calls invisible, such as a variation selector. Any that's already saved stays.
- Adding or removing a file changes that answer, and a removed file is deleted. A file may have 20 MB, and a client may keep 300 files or 500 MB for each year, including those on retired answers.
- With no file left, a question counts as not answered, and takes no reply or decision. Both sides see any note on it until the client answers again. Such a note doesn't stop a preparer from deleting the question, or changing its kind.
- There's no total quota, and no limit on text beyond that on each field, since an office invites its clients.
- Timing may show a client that theirs was the server's first upload. The owner accepts that.
- A client who can't upload a document can say so in words, which a file later replaces. While that answer has a file, a preparer sees the latest such words beside it, marked as replaced, even if the files were swapped in between. The client doesn't, and they aren't part of "last year's answer". Words that an earlier release replaced are only in the history.
- Each answer keeps its last 30 events, such as earlier answers and notes. Only a preparer can read those. But a client who has replied sees the note and their reply, until that answer is changed or a preparer decides on it. A change to an answer above it doesn't hide them.
- A client whose account is disabled leaves the preparer's list, and their answers are kept.
