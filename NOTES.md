# Notes

## Open questions
- **Does a change to a store's details reach a memo that's already published?** The brief doesn't say. Here it does, at once, since a manager shouldn't be left holding an old closing time. The author is shown which memos it will change before they save. The other choice is to wait until each memo is published again.
- **Does a memo ever stop asking?** The brief has no end to a memo's life. Here an author can archive one. It stays readable, but no longer follows the stores' details, and nobody is asked to acknowledge it.

## Rules that must always hold
Who may do what:
- A **manager** runs one store. They see that store's version of each published memo, and their own acknowledgments. They never see a draft, another store's wording or details, or anyone else's acknowledgments.
- An **author** works at head office. They keep the stores' details, write, publish and archive any memo, invite managers and give them stores, and see every acknowledgment. They can't acknowledge for anyone.
- An **admin** is an author who also gives out roles.
- Nobody else sees anything. People join only by invitation.

Memos:
1. A memo can't go out while any store's version has an unfilled blank. Nor can a store be added or edited in a way that would leave one in a published memo.
2. Each store holds exactly its own version of each published memo: the passages that apply to it, in order, with the blanks filled from its details.
3. Editing a draft changes nothing for managers until it's published, and what's published is the draft that the author was looking at.
4. Two stores are proofread together exactly when their wording is identical, and every passage that no store would receive is pointed out.

Acknowledgments:

5. A manager must acknowledge exactly when their text differs from what they last acknowledged.
6. An acknowledgment records the words on the manager's screen, even if newer ones have been published meanwhile. They are always words that were really sent to that manager's store.
7. Nobody acknowledges for someone else.
8. What was sent and what was acknowledged are never altered or erased.
