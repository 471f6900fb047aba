# Notes

There's no open question for the owner.

## Rules that must always hold
Who may see and do what:
- A visitor can only sign in, accept an invitation or reset a password. Nobody gets a new account without an invitation, apart from an admin named in the server's settings.
- A client sees their own answers and files, and only the questions that apply to them. They learn nothing about another client, and see no more of a closed or past year than they could while it was open.
- Only a client can change their answers.
- Only a preparer can write questions, see the list of clients, check an answer or send it back, or close, reopen or start a year. Nobody checks their own answer. An admin is a preparer who also gives out roles.

Questions and answers:
- A follow-up depends on an earlier question, so no question depends on itself. It applies only while that question applies, and has an answer that opens it.
- Changing an answer clears the check on it and on every question beneath it, however deep. It clears no other check, and changes no other answer.
- An answer on a retired branch is kept. It's never counted, and can't be changed or checked until its branch opens again.
- No call, including any that's added later, checks an answer that the client has changed since the preparer's screen was loaded or they last read it, even if it was changed back. An answer's revision never goes down, and a saved file is never replaced.
- "Mark all checked" checks only waiting answers that the preparer confirmed, for one client's open year. It changes no answer, note, file or earlier check, and its checks are saved together or not at all.
- An answer that's sent back has a note, and is owed until a preparer decides otherwise, or the client returns it with a new answer of any kind, a new file or a reply. Removing a file never makes a client owe less, or hides a note that they still have to deal with.
- A client never sees "Checked" or "Received" beside typing that isn't saved.
- A client is ready to start when their year is open, at least one question applies to them, and every one that does is answered and checked.
- No edit to the questions loses an answer, or leaves one that doesn't fit its question. Nor can a question change between text and a document while any client has an answer to it in their current year, even a retired or closed one. A past year's answers fit the questions that it was closed with.

Tax years:
- A client works on one year at a time, from 2000 to 2100. They leave it only for the next, and only once it's closed. It's then a past year.
- A closed year never changes unless a preparer reopens it, and a past year never changes at all. That covers its questions, answers, checks, notes, history and files.
- Whoever closes a year has seen its changes, or has been told to look again. Closing is refused if anything below has changed since their page was loaded, however long ago that was and whatever else they've pressed:
  - An answer, even a retired one, a note, a reply or a check, even one that was taken back and made again. Their own decisions don't count, and nor does a change to an answer that they've since read and decided on.
  - Which questions apply. So a change that has opened or retired follow-ups which they haven't dealt with stops a closing once, even if they've decided on the changed answer itself.
- A client whose year is closed owes nothing, and gets no reminder.
- Nothing from one year counts as answered or checked in another, and nothing done on one year's screen is saved to another. Closing, reopening and starting a year never answer for a client or check an answer.
- Last year's answer is shown only if its question applied and it was checked at closing, and the question is still of the same kind. Yes-or-no and a choice are one kind.

## Other rules that a user would notice
Accounts:
- An account's first invitation sets its year, by default last calendar year. Inviting them again keeps it, whatever the form says, so to mend a wrong year, delete the invitation at People and send another.
- A client whose account is disabled leaves the preparer's list, and their answers are kept.

Writing questions:
- Only a yes-or-no question, or one with choices, can have follow-ups. A follow-up has one parent, and any of several answers can open it. The seven topics and their order are fixed.
- A new question goes to every client that it applies to, so those who were ready no longer are. Rewording or moving a question keeps its answers and checks, and doesn't itself stop a closing. To ask something different, add a new question.
- A save that changes what a question depends on, or which answers open it, is confirmed first, and says who will be asked. Coming back to the saved question in "Depends on" brings back its saved ticks, and any other keeps the ticks that it was given.
- A question can be deleted only while it has no follow-ups and no answers. Otherwise it can be paused, which retires its branch until it's resumed. A choice can't be removed or renamed while it's some client's answer, or opens a follow-up.
- A past year's answers block no edit. A closed year's block the same edits as an open one's, since it can be reopened under today's questions.

Answering:
- A choice shows as picked as soon as it's tapped. If it can't be saved, it goes back, and the client is told.
- A client is asked to confirm before they pick another choice that would clear a check. They're told how many it would clear on the questions that they can see. Those on retired answers are cleared with no warning. Changing back doesn't restore them.
- While a field differs from its saved answer, its badge says "Not saved", and the heading doesn't say that the client is done, though the counts follow what's saved. Reply on that question asks them to save or undo first, and sends nothing. "Undo" puts the saved answer back. If the year is closed meanwhile, a notice tells them what they had typed.
- Saving the same answer again isn't a change, even if it's spelled another way. Nor is a reply, so the checks beneath that answer stay. A note stays if only an answer above it changes.
- A client's pages show no retired answer or note on one, and say only how many are kept. They can still open their own retired file by its address.
- Amounts are in US dollars, and may be negative. They may start at the point, as .50 does, or have a space after the dollar sign. One that could be misread, such as 18.400 or 12,50, is refused.
- A new date has to be in the years 1900 to 2100.
- New text of only spaces, control characters, formatting characters and others that Unicode calls invisible counts as empty, as an answer, a note, a reply, a question, a choice or a name.
- A file may have 20 MB, and a client may keep 300 files or 500 MB for each year, including those on retired answers.
- Adding or removing a file changes that answer, and a removed file is deleted. With no file left, the question counts as not answered, and takes no reply or decision. Both sides see any note on it until the client answers again, though that note blocks no edit to the question.
- A client who can't upload a document can say so in words, which a file later replaces. While that answer has a file, a preparer sees the latest such words beside it, marked as replaced, even if the files were swapped in between. The client doesn't, and they aren't part of last year's answer.

Checking:
- If an answer changes while a preparer has it on screen, they press "I've read it" before they can check it or send it back. Pausing and resuming a question isn't a change to its answer.
- "Mark all checked" is on the All and To check tabs while an open year has answers to check. It makes ordinary checks, says how many, and leaves the year open.
  - Its confirmation names the client, the year and how many. It leaves out any answer that still needs "I've read it", and says how many. If that's all of them, it only asks the preparer to read them.
  - If the client first changes a confirmed answer, or one above it, it checks none and says why. One that a preparer has since decided on or paused is left as it is, and the rest are checked.
- Each answer keeps its last 30 events, such as earlier answers and notes. Only a preparer can read those. But a client who has replied sees the note and their reply, until that answer itself is changed or a preparer decides on it.
- Checking, sending back and starting a year send no mail. A preparer can email a reminder to a client who owes something, at most once an hour, even across a new year. It names the year, and no question or answer. If mail is held up, they get just one, and none if they've finished or left by then. Closing their year cancels it, even if that's then reopened.

Closing and starting a year:
- A refusal to close names up to three of the questions, and counts the rest. After it, or a reload, only later changes stop a closing. "I've read it" alone isn't a decision, but "Mark all checked" is, and so is one that the same preparer makes on another screen.
- A year that's closed before its client is ready is "Closed unfinished". The list has closed clients last, with one count for both kinds, and nothing owed or to check.
- A client is told when their year was closed, but not by whom, since they see no preparer's name while it's open.
- Starting a year for everyone is refused if the clients are no longer the ones that the preparer was told of. It leaves out disabled accounts, whose closed year goes on blocking edits until it's started for them alone, or once they're enabled.
- A closed or past year also shows the answers from the year before it. "Same as last year" is only for a text question that's unanswered, and not for a document that was answered in words.
