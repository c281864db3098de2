# Notes

## Rules that must always hold
Who may do what:
- A **manager** runs one store. They see that store's version of each published memo, and their own deadlines and acknowledgments. They never see a draft, another store's wording or details, or anyone else's deadlines or acknowledgments. Whatever call they make up, they can read only what their store holds now, or what they were shown before.
- An **author** works at head office. They keep the stores' details, write, publish and archive any memo, invite managers and give them stores, and see every deadline and acknowledgment. They can't acknowledge for anyone.
- An **admin** is an author who also gives out roles.
- Nobody else sees anything. People join only by invitation.

Memos:
1. A memo can't go out while any store's version has an unfilled blank. Nor can a store be added or edited in a way that would leave one in a published memo.
2. Each store holds exactly its own version of each published memo: the passages that apply to it, in order, with the blanks filled from its details. The one exception is a letter in which an earlier release took a store's value for a mark (see Writing). An archived memo stays as it was, whatever happens to the stores' details, and a store that has been removed is sent nothing.
3. Editing a draft changes nothing for managers until it's published, and what's published is the draft that the author was looking at.
4. Two stores are proofread together exactly when their wording is identical, and every passage that no store would receive is pointed out.
5. An author never leaves unsaved edits behind in a memo without being warned. Every way out of the editor asks first, and staying keeps the typing and makes no copy. "Delete draft" warns in its own question, an edit that's begun while a copy is being made is warned of once the copy is there, and the editor takes no edits while another screen is loading. Nothing is saved unasked, so proofreading and a copy have only what was saved.

Acknowledgments:

6. A manager is asked to acknowledge a memo exactly when their text differs from what they last acknowledged, and the memo isn't archived.
7. An acknowledgment records the words on the manager's screen, even if newer ones have been published or the server has restarted meanwhile. They are always words that were really sent to that manager's store, and that this manager opened. A letter that they never opened is refused just as one that doesn't exist is, and nothing is recorded. So is one whose words a restored backup has lost, and they're still asked for the current ones. Only a manager who acknowledged a memo at another store, before this one was first sent it, can acknowledge having been sent nothing.
8. Nobody acknowledges for someone else.
9. What was sent and what was acknowledged are never altered or erased. A store's letters and a manager's acknowledgments of each memo are numbered from 1, with no gaps.

Deadlines:

10. A manager has a deadline exactly when they're asked to acknowledge a memo that was published with a time limit. It's the start of their own clock plus that limit, and they're overdue from that moment.
11. Their clock starts whenever they go from not being asked to being asked. It starts afresh if they're moved to a different store, if they acknowledge replaced words, or if a publish sets the limit or changes its length. Nothing else restarts it, and so correcting the words doesn't.
12. The limit is no part of the wording, so changing it asks nobody again.
13. An overdue manager can still acknowledge. An acknowledgment is marked late exactly when it was made while its manager was overdue, and that never changes.

Emails:

14. Every email about a memo has its link and none of its passages. The subject is "Overdue: " for the overdue email and "Please acknowledge: " for any other, and then the whole title that this manager would see at that link as the email goes, even if it was held up. That's their store's title, with its blanks filled and its spacing tidied. If the memo has stopped applying to their store, it's the title that they last acknowledged.

Imports:

15. An import reads every store's row or is refused.

## Other rules that a user would notice
Stores and details:
- A store's number can't be changed.
- A change to a store's details reaches its published memos at once. The author is shown which memos it will change before they save.
- A detail is one of a list, yes or no, or free text. It can't be renamed, and it can't be removed while a published memo uses it. A choice can't be dropped while a store has it.
- No name or value may have a curly bracket.
- An import saves all of its rows or none. A detail with no column keeps its values, and an empty cell clears one.

Writing:
- A blank is a detail's name in curly brackets, in the title or a passage. Spacing and the capitals A to Z don't count. A name that isn't a detail, or a bracket with no partner, is an unfilled blank.
- Only a "- " or "# " that the author typed at the start of a line makes a bullet or a heading. A store's name or value keeps its own, wherever wording is drawn.
- A letter or an acknowledgment in which an earlier release took a value for a mark is still drawn that way. The store gets the right wording, as a change, when the memo is next published, which needs no edit. If the memo isn't archived, saving the store or removing a detail sends it too, with no warning.
- A blank only counts for the stores that get its passage.
- A passage goes to the stores that meet all of its conditions. A store with no value for a detail fails "is" and meets "is not", and proofreading warns of that.
- A condition on free text needs the very same characters, so "10pm" isn't "10PM", and a no-break space isn't a plain one. The editor lists each spelling that a store has.
- Proofreading warns of each value in a condition, "is" or "is not", that its detail no longer has as a choice, and gives the passage, the detail and the choice. The memo can still go out. Free text gets no such warning, and nor does a choice that no store has.
- A passage that nobody would receive is a warning. A memo with no title, an unfinished condition or no readers at all can't be published.
- A store that no passage applies to doesn't get the memo.
- A double click on a condition's × removes just that condition.
- A memo has up to 50 passages of 2,000 characters, each with up to 8 conditions.
- A memo that has ever been published can be archived, but not deleted. It stays readable, head office still sees who hadn't acknowledged it, and publishing it again brings it back.

Acknowledging:
- The title is part of the text, and so is being a bullet or a heading, so a bullet differs from a plain line that begins with a dash. Spacing, empty lines and where one passage ends aren't. No-break and zero-width spaces are spacing too, and a value that has nothing else doesn't fill a blank.
- Acknowledgments belong to a person. Each of a store's managers acknowledges for themselves, and one who moves is asked again only where the new store's words differ.
- If an edit is undone, those who hadn't acknowledged it are no longer asked, and those who had are asked again.
- If a memo stops applying to a store, managers who had acknowledged it are asked to acknowledge that. So is one who moves to a store that doesn't get it. For a manager who never acknowledged it, the memo vanishes at once, even if they have it open.
- The words don't change while a manager has a memo open. They're told of newer ones, and may still acknowledge what they were reading, which leaves the newer ones to do. That's unless the edit leaves them nothing to acknowledge, in which case the button goes.
- An acknowledgment is refused if the manager no longer runs the store whose wording they opened. It's still recorded if the memo has been archived meanwhile, or if they've moved away and back.
- A manager can't go back to an out-of-date letter that they've already acknowledged, unless they've acknowledged the memo at another store since.

Time limits:
- A limit is optional, and is a whole number of hours or days, from 1 hour to 90 days. It belongs to the draft, and a copy keeps it. A day is 24 hours, so going from one to the other changes no deadline.
- The author is told before a publish restarts the clocks. A publish from a screen that was too old to have told them is refused, and they can try again.
- Publishing with no limit takes the deadlines away, and emails nobody.
- A manager who has been invited has a deadline, and is chased, even before they've chosen a password.
- A manager sees their deadline in their local time, in their list and above the memo. What they have to acknowledge is listed by earliest deadline, then those with none, and otherwise the most recently sent comes first.
- The server's clock says who is overdue, and open screens show that within a minute.
- Head office sees each deadline and late mark with a memo's acknowledgments, and the list of memos counts who is overdue on each.
- The Overdue screen has a row for each manager and memo that's overdue, by deadline and then by store number, a page at a time. It shows the title as it was published, with any blanks unfilled. It can be narrowed to the stores that now have one value of a detail.

Emails:
- A manager is emailed when new wording gives them a memo to acknowledge, unless they were already asked. So is everyone who is asked when a memo comes out of the archive, or when a publish sets or changes its time limit. Being given a store sends no email, and one that's held up is dropped if they're no longer asked.
- A "Please acknowledge" email is given up three days after its first failed try, or at once if the relay refuses the address or the message for good, as it may for a full mailbox. Only the server's log says so. The manager is still asked in the app, and Remind sends another.
- A manager gets one overdue email for each deadline, whatever reminders they're sent. One that fell due while the server was down goes when it starts. One that's held up is tried until it goes, and is dropped once that deadline is no longer theirs.

People:
- Inviting someone again gives them the role that the form shows. A manager keeps their store unless another is chosen, and an author or an admin has none.
- A manager loses their store if the People screen takes it away, if it's removed, or if they're disabled or promoted. Their acknowledgments stay on record.
