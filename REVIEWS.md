# Reviews

## 2027-01-08, of f07c895
**No bug was found.**

### What was tried
- **On the built server:** odd amounts, dates, text and file names. Calls and files from a visitor, another client, a disabled client and a demoted preparer. Eight presses of "Mark all checked" at once, from two preparers. Editing and deleting questions under a past year, and killing the server.
- **At size:** 1,000 questions for one client, 300 answers for each of 200 clients, and 500 MB of files. The lists, checks, edits and closings that were timed took under 60 ms.
- **Mail:** full mailboxes and an unknown address among good ones, with a restart. The good ones weren't held up, the held ones came once, and one for a year that had since closed didn't come.
- **On the page,** in scenes and in Chromium, at desktop and phone width: double clicks, two tabs, Back, reloads and random steps. A client's change during an outage or an ended session, which still had to be read. Confirmations, typing and uploads that outlast their year or their question.

### For the owner to decide
Each of these was seen, and could have been meant. The likeliest to hurt comes first.
1. **A client can see "Checked" beside a figure that was never saved.** Pat sends back Ann's rent of $18,400. She types 19000 in its field, writes "Corrected above" and presses Reply, but not Save. The reply goes, and she's told "That's everything for now". Pat sees $18,400 and checks it. Ann's screen then has 19000, "Checked" and "You're all set", and the only sign is that the button still says Save. Should Reply warn of an unsaved change?
2. **Rewording a question puts last year's answer beside the new words.** After 2027 is started, Pat rewords "What is your spouse's full name?" as "Where does your spouse work?". Bo's answer from 2026 to that is now "Sam Lee". NOTES.md says to add a new question instead, but the editor says so only once someone has answered in their current year. Should it say so for last year's answers too?
3. **A reminder that bounces looks sent.** The relay refuses a client's address with 550. The reminder is still recorded as sent, another is refused for an hour, and no preparer is told.
4. **A first year that's too late can't be mended once the invitation is accepted.** Deleting the invitation and inviting that address again are both refused, and years only go forward. So the client needs another address.
5. **Two people invited at one address become one.** Invite Di for 2026 and then, before she accepts, Ed at the same address for 2025. Both calls succeed, and the list has just Ed, in 2026. A couple could do this.
6. **Files that a client can't remove can use up their room.** Ann has 500 MB under the W-2, and Pat pauses that question. Her next file is refused with "Remove a file to make room", but none is on her screen, and only a preparer can bring them back.
7. **"Mark all checked" checks an answer whose note is typed but not yet sent.** The confirmation doesn't mention it. On the To check tab the form then goes, and the note is quoted in a notice.
8. **A client who is made a preparer goes on blocking edits.** A question that only they answered can't be deleted, though they're no longer listed and their page says "There's no such client".
9. **A client can open their own file on a retired answer, if they kept its address.** NOTES.md says that only a preparer can read retired answers, but also that a client sees their own files.

### What's called proved
On a copy, `stet prove` still passed with each of these slips, so README.md now says that those parts are only tested. None of them is in the program.
- A closed year counts as open.
- A closed or past year is shown under today's questions.
- A new call lets a client blank a saved answer.
- Adding a file drops the others from that answer.
- A new amount counts as a removed file, and so stays sent back.
- A client is sent none of last year's answers.
- The call that gives out roles doesn't ask for an admin.
