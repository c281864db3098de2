# Reviews

## 2027-01-09, at 92911be
I tried the built server with a local mail relay, the page in Chromium, and scenes:
- Strangers and managers making head office's calls, and authors inviting people of higher rank.
- Six managers acknowledging during 200 publishes, then `kill -9`. Every confirmed acknowledgment was there after the restart, with the words that had been opened.
- A memo that's edited, archived or moved away from while it's open, a lost reply, and two authors at once.
- Odd titles, addresses, limits and pasted rows, and a relay that's down or refuses some managers.
- 2,000 stores with 40 details and 100 timed memos, where no call took over 5 seconds. In Chromium, proofreading the longest memo for 500 stores took 10 seconds to open, and showing a manager the changes to 50,000 lines took 20.

I found nothing wrong with acknowledgments, deadlines or who can see what.

### Bugs, worst first
1. **The "Proofread and publish" tab leaves out unsaved edits with no warning, so the old memo goes out.**
   - Input: save a draft that says "Withdraw batch 41." Add " And batch 42.", click the "Proofread and publish" tab, and publish.
   - Right: the edit is saved, or the author is told that it isn't. Leaving by a link does ask "Leave without saving this memo?"
   - Seen: nothing is asked. The screen says "Ready to publish" over the old words, with no sign of an unsaved edit, and managers get "Withdraw batch 41." It then says "There are no changes to publish", though the Write tab still has the edit.
   - An unsaved time limit is left out in the same way, and so is an unsaved "Only if Region is South", whose passage then went to the North too. "Copy to a new memo" also leaves out the edit without asking.
2. **Two quotation marks in pasted cells can swallow a store's row.**
   - Input: with stores 1 to 3 closing at 8pm, import these rows, which have a tab for each → and use ditto marks.

         Store number→Store name→Closing time
         1→Leith→9pm
         2→York→"
         3→Perth→"

   - Right: all three rows are read, or the paste is refused, as it is with one ditto mark. NOTES.md says that an import saves all of its rows or none.
   - Seen: Perth's row is dropped, and York's closing time becomes "3 Perth". York's published memo then says "Close at 3 Perth." The check lists that value, but raises no warning. A cell `"Fresh` and a later `Pizza 12"` swallow every row between them too.
3. **A double click on a condition's × removes two conditions.**
   - Input: a passage has "Bakery is Yes" and "Closing time is 9pm". Double-click the first one's ×, in Chromium.
   - Right: only the condition that was clicked goes.
   - Seen: both go, so the passage is for every store if the author saves without noticing.
4. **A good paste is refused if a heading and its cells have commas.**
   - Input: add the detail "Hours (Mon, Tue, Wed)". Paste its column beside Store number, with tabs, and with cells such as "9pm, 9pm, 8pm".
   - Right: it's imported, as it is when the cells say "9pm".
   - Seen: "“Store number→Hours (Mon” isn't a detail."
5. **A store's name that can't be seen fills a blank.**
   - Input: add or import a store whose name is just a zero-width space (U+200B). Publish the title "{Store name}" with "Dear {Store name} team".
   - Right: the name or the publish is refused. NOTES.md says that a value with nothing but spacing doesn't fill a blank.
   - Seen: its manager gets "Dear team" with no title, and an email whose subject is just "Please acknowledge: ".

### For the owner to decide
I saw each of these. Most are as NOTES.md or README.md says, but could hurt someone.
- **Should a condition on free text ignore capitals and kinds of space?** "Closing time is 10 pm" left out a store with "10 PM", and one with a no-break space, whose value looks just the same.
- **Should acknowledging replaced words end being overdue?** Mo was an hour overdue, and acknowledged the old words that were still on his screen. He left the Overdue screen and had 2 more hours, with no email, and without having read the correction.
- **Should being given a store send an email?** The first that a new manager heard of a waiting memo was "Overdue: Hours".
- **Should "Please acknowledge" be tried until it goes, as "Overdue" is?** It's dropped after three days without a relay, or at once if the mailbox is full (552). Only the server's log says so, and NOTES.md doesn't.
- **Should titles be emailed to someone who hasn't accepted their invitation?** A mistyped address got "Please acknowledge: Leith closes for good".
- **Should a publish be refused if the memo was archived while its question was open?** It brought the memo back, though the question said nothing of the archive.
- **Is the warning about a reused store number enough?** The new store's manager could read the removed store's archived memo.

## 2027-01-09, a second look, at e6217f7
The code hasn't changed, so the five bugs above stand. I tried the built server, and the page in Chromium, where that review didn't:
- Overdue emails through a real relay, after waiting out a limit of an hour, for 120 managers and three memos. The relay refused two addresses in three (550, 552 or 450), and the rest still got theirs within 2 seconds. After `kill -9`, each mailbox that had recovered got just one for each memo.
- Restoring older data, a data file that's cut short, two servers on one folder, and an ADMIN_EMAIL that's already someone's.
- Two managers on one computer, an author who is demoted with a draft open, a changed password, and the links of withdrawn or disabled invitations.
- Double clicks, taps and keys on "Show the new wording", the Back button, dragging passages, and completing blanks.
- Unsaved typing that's restored after another author's save, or whose memo or passage is deleted.
- Odd names for details, and 400 random passages full of odd spaces, which proofreading drew just as they were sent. All of 1,500 random imports with properly quoted cells were read correctly.
- 1,000 stores with 23 details and 60 timed memos. No screen that I opened took over a second.

### Bugs, worst first
6. **After a backup is restored, an acknowledgment can record words that the manager never saw.**
   - Input: publish "Withdraw batch 41." and back up the data. Publish "Withdraw batch 42.", which Mo opens and leaves open. Restore the backup, and publish "Withdraw batches 42 and 43." Mo presses Acknowledge, with "Withdraw batch 42." still on his screen.
   - Right: it's refused, or it records the words on his screen, and either way he's still asked for the new ones. SPEC.md and rule 6 of NOTES.md say that what's recorded is what was on the screen.
   - Seen: his record says "Withdraw batches 42 and 43.", and head office sees him as acknowledged. His screen said that the memo had changed, as it does for any edit, but never showed batch 43. It's the same if the restore ends his session, and he signs in again on that screen.
   - This copy of Stet can't make out/backup, so my backup was a copy of the data folder, taken while the server was stopped.
7. **"Add a store" has no box for a detail that was added after the typing began, so the store may be impossible to add.**
   - Input: begin filling in a new store. Another author adds the detail "Phone", fills it in for the other stores, and publishes "Call {Phone}." Press "Add store".
   - Right: a box for Phone appears, as it does on the form of a store that's being edited.
   - Seen: there's none, and each press is refused with "Hull would have nothing to fill its {Phone}". Nothing says to start the form again. If no memo needs the detail, the store is saved without it.
8. **An import's mistake is given the wrong row if the text has empty lines.**
   - Input: check these six lines.

         Store number,Store name,Region
         1,Leith,Scotland

         2,York,England

         3,Tenby,Whales

   - Right: "Row 6", as it says when the empty rows are pasted with their tabs.
   - Seen: "Row 4: “Whales” isn't one of the choices for Region." The fourth line is York's, which is fine.

### For the owner to decide
I saw each of these, and none breaks a rule as it's written.
- **Should proofreading point out a condition on a choice that no longer exists?** I replaced the choice Wales with Cymru. A draft's passage for "Region is not Wales" would then go to Tenby too, and proofreading said "Ready to publish" with no warning. Any copy of an old memo could have such a condition.
- **Should a publish be refused if the stores change while its question is open?** It said "It goes to 1 store". York's region was changed meanwhile, and the memo went to 2.
- **Should head office be able to read what an archived memo said?** Once its draft is edited, Write and Proofread show only the new words, and nothing offers to compare them or to discard the edit. Managers still read the old ones, which head office can find only in someone's acknowledgment.
- **Should a change that can't be seen ask a manager again?** Each of these did: a soft hyphen, a left-to-right mark (U+200E), and "è" pasted as an "e" and an accent. A value that's only U+200E is also imported as if it were set.
- **Should "Discard unpublished changes" clear the editor too?** If a passage has unsaved typing, it keeps that and the discarded edit, marked "Not saved yet". Saving then asks the author to choose between "mine" and "theirs", though nobody else was editing.
- **Should a choice be allowed a comma?** Typing "Under 1,000 sq m" makes the two choices "Under 1" and "000 sq m".
