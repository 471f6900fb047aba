# Reviews

## 2027-01-08, of f07c895
**No bug was found.**

### What was tried
- **On the built server:** odd amounts, dates, text and file names. Calls and files from a visitor, another client, a disabled client and a demoted preparer. Eight presses of "Mark all checked" at once, from two preparers. Editing and deleting questions under a past year, and killing the server.
- **At size:** 1,000 questions for one client, 300 answers for each of 200 clients, and 500 MB of files. The lists, checks, edits and closings that were timed took under 60 ms.
- **Mail:** full mailboxes and an unknown address among good ones, with a restart. The good ones weren't held up, the held ones came once, and one for a year that had since closed didn't come.
- **On the page,** in scenes and in Chromium, at desktop and phone width: double clicks, two tabs, Back, reloads and random steps. A client's change during an outage or an ended session, which still had to be read. Confirmations, typing and uploads that outlast their year or their question.

### For the owner to decide
Each of these was seen, and could have been meant. The likeliest to hurt comes first.
1. **A client can see "Checked" beside a figure that was never saved.** Pat sends back Ann's rent of $18,400. She types 19000 in its field, writes "Corrected above" and presses Reply, but not Save. The reply goes, and she's told "That's everything for now". Pat sees $18,400 and checks it. Ann's screen then has 19000, "Checked" and "You're all set", and the only sign is that the button still says Save. Should Reply warn of an unsaved change?
2. **Rewording a question puts last year's answer beside the new words.** After 2027 is started, Pat rewords "What is your spouse's full name?" as "Where does your spouse work?". Bo's answer from 2026 to that is now "Sam Lee". NOTES.md says to add a new question instead, but the editor says so only once someone has answered in their current year. Should it say so for last year's answers too?
3. **A reminder that bounces looks sent.** The relay refuses a client's address with 550. The reminder is still recorded as sent, another is refused for an hour, and no preparer is told.
4. **A first year that's too late can't be mended once the invitation is accepted.** Deleting the invitation and inviting that address again are both refused, and years only go forward. So the client needs another address.
5. **Two people invited at one address become one.** Invite Di for 2026 and then, before she accepts, Ed at the same address for 2025. Both calls succeed, and the list has just Ed, in 2026. A couple could do this.
6. **Files that a client can't remove can use up their room.** Ann has 500 MB under the W-2, and Pat pauses that question. Her next file is refused with "Remove a file to make room", but none is on her screen, and only a preparer can bring them back.
7. **"Mark all checked" checks an answer whose note is typed but not yet sent.** The confirmation doesn't mention it. On the To check tab the form then goes, and the note is quoted in a notice.
8. **A client who is made a preparer goes on blocking edits.** A question that only they answered can't be deleted, though they're no longer listed and their page says "There's no such client".
9. **A client can open their own file on a retired answer, if they kept its address.** NOTES.md says that only a preparer can read retired answers, but also that a client sees their own files.

### What's called proved
On a copy, `stet prove` still passed with each of these slips, so README.md now says that those parts are only tested. None of them is in the program.
- A closed year counts as open.
- A closed or past year is shown under today's questions.
- A new call lets a client blank a saved answer.
- Adding a file drops the others from that answer.
- A new amount counts as a removed file, and so stays sent back.
- A client is sent none of last year's answers.
- The call that gives out roles doesn't ask for an admin.

## 2027-01-08, a second review, of 48189d0
**One bug was found.** This review looked where the one above didn't.

### The bug: a year can be closed over a change that the preparer never saw
**Input.** With the standard questions, all of Ann's answers for 2026 are checked, including rent of $18,400, except for the one on charity.
1. Pat opens Ann's page, and goes to the To check tab.
2. Ann changes the rent to $1,840, and Quinn, another preparer, checks it.
3. Eleven minutes later, without reloading, Pat presses "Mark checked" on charity. The rent isn't on that tab.
4. Pat presses "Close 2026", and confirms.

**The right answer** is to refuse, and tell Pat to look again. NOTES.md has this among the rules that must always hold: "Closing is refused if an answer, a check, or which questions apply has changed since the preparer saw them." Case 2 of the ticket for tax years (291e54a) says so even when another preparer has checked the change.

**What it did.** The confirmation said "Every answer is checked", and the year was "Closed" under Pat's name with rent of $1,840. Nothing told Pat of a change. The year can be reopened until the next one is started, but Pat has no reason to do that.

That was on the built server, in Chromium. So were these:
- With nine minutes in step 3, the closing is rightly refused.
- It takes no wait if step 2 comes a moment before Pat's "Mark checked", or while that press is held up by an outage of four seconds.
- It takes no second preparer. Without Quinn, the year closes as "Closed unfinished" on the first try. The confirmation does then say that one answer is unchecked.

In a scene, it also closed with Pat on the Owed tab, and "Take back note" in step 3. With no press at all in step 3, it was refused.

### What else was tried
- **Against a model written from NOTES.md:** about 20,000 random answers, files, replies, decisions, edits to the questions and changes of year, with kills. Nothing differed, no call got a 500, and past years and their files stayed as they were.
- **The editor and the list, in Chromium:** odd choices, moves by keyboard, a colleague's edit in the middle of one's own, and searching and sorting. With 3,000 clients and then 1,000 questions, each screen opened in under three seconds.
- **A client's page:** the largest amounts, dates in far-apart time zones, and typing during a slow save. Two clients on one browser, where neither got the other's typing or saves. A client's live updates showed nothing when another saved.
- **Files:** 60 at once among bad ones, an upload of over four minutes, HTML and SVG, and the same file from two clients. Removed and refused files left the disk.
- **Accounts:** inviting again across roles, expired and disabled invitations, odd addresses, two admins removing each other at once, and restarting with a disabled admin in the settings.
- **Running it:** plain HTTP under a local name, the links in real mail, a second server on the same data, and a missing data folder. On a store that's cut short, it starts without the lost part and says so in its log, which is the library's way.
- **Not tried:** `stet deploy docker`, out/backup and a release's verification, whose tools aren't in this copy of Stet. `stet release` otherwise passed.

### For the owner to decide
Each of these was seen, and could have been meant. The likeliest to hurt comes first.
1. **Passing through "Depends on" changes who is asked.** Pat rewords the question on a spouse's name, and presses Down and then Up in that list. It's back on the same question, but the tick has moved from Married to Single. Save doesn't ask, though a drag that changes who is asked does. Bo, who is married and owed that name, becomes "Ready to start".
2. **A file hides what a client wrote in its place.** Di writes under the W-2 that a second employer paid her $9,000 and sent no form, and then adds the first employer's. Her words go with no warning. Pat sees just the file, unless Pat opens the history. NOTES.md says that a file replaces words, but should she be asked first?
3. **A question that's moved under a paused one is put to nobody, and Pat is told otherwise.** The confirmation says that it will be asked "if the answer … is Yes", but Ann, whose answer is Yes, isn't asked. Only the paused question itself has a badge and a warning.
4. **A client's warning can count too few checks.** Cy is told that a new choice clears one. Pat presses "Mark all checked" while that's on his screen. It still says one, and confirming clears four.
5. **While a file uploads, every other answer asks "A file is still uploading, so it may not be included. Continue anyway?"** That's even for a No about charity, which has nothing to do with the file.
6. **A follow-up's form can hold a tick that it doesn't show.** Pat ticks "Divorced or separated", and a colleague renames that to "Divorced". Pat ticks the new one, and is refused because the old one "has to be a choice", though it has no box to untick.
