# Reviews

## Known bugs
These keep the numbers that the reviews gave them. The others have been fixed, and the owner has settled the reviews' questions.

**Bug 5. A store's name that can't be seen fills a blank.**
- Input: add or import a store whose name is just a zero-width space (U+200B). Publish the title "{Store name}" with "Dear {Store name} team".
- Right: the name or the publish is refused. NOTES.md says that a value with nothing but spacing doesn't fill a blank.
- Seen: its manager gets "Dear team" with no title, and an email whose subject is just "Please acknowledge: ".

**Bug 7. "Add a store" has no box for a detail that was added after the typing began, so the store may be impossible to add.**
- Input: begin filling in a new store. Another author adds the detail "Phone", fills it in for the other stores, and publishes "Call {Phone}." Press "Add store".
- Right: a box for Phone appears, as it does on the form of a store that's being edited.
- Seen: there's none, and each press is refused with "Hull would have nothing to fill its {Phone}". Nothing says to start the form again. If no memo needs the detail, the store is saved without it.

**Bug 8. An import's mistake is given the wrong row if the text has empty lines.**
- Input: check these six lines.

      Store number,Store name,Region
      1,Leith,Scotland

      2,York,England

      3,Tenby,Whales

- Right: "Row 6", as it says when the empty rows are pasted with their tabs.
- Seen: "Row 4: “Whales” isn't one of the choices for Region." The fourth line is York's, which is fine.

## 2027-01-09, at 92911be
I tried the built server with a local mail relay, the page in Chromium, and scenes:
- Strangers and managers making head office's calls, and authors inviting people of higher rank.
- Six managers acknowledging during 200 publishes, then `kill -9`. Every confirmed acknowledgment was there after the restart, with the words that had been opened.
- A memo that's edited, archived or moved away from while it's open, a lost reply, and two authors at once.
- Odd titles, addresses, limits and pasted rows, and a relay that's down or refuses some managers.
- 2,000 stores with 40 details and 100 timed memos, where no call took over 5 seconds. In Chromium, proofreading the longest memo for 500 stores took 10 seconds to open, and showing a manager the changes to 50,000 lines took 20.

I found nothing wrong with acknowledgments, deadlines or who can see what.

## 2027-01-09, a second look, at e6217f7
I tried the built server, and the page in Chromium, where that review didn't:
- Overdue emails through a real relay, after waiting out a limit of an hour, for 120 managers and three memos. The relay refused two addresses in three (550, 552 or 450), and the rest still got theirs within 2 seconds. After `kill -9`, each mailbox that had recovered got just one for each memo.
- Restoring older data, a data file that's cut short, two servers on one folder, and an ADMIN_EMAIL that's already someone's.
- Two managers on one computer, an author who is demoted with a draft open, a changed password, and the links of withdrawn or disabled invitations.
- Double clicks, taps and keys on "Show the new wording", the Back button, dragging passages, and completing blanks.
- Unsaved typing that's restored after another author's save, or whose memo or passage is deleted.
- Odd names for details, and 400 random passages full of odd spaces, which proofreading drew just as they were sent. All of 1,500 random imports with properly quoted cells were read correctly.
- 1,000 stores with 23 details and 60 timed memos. No screen that I opened took over a second.
