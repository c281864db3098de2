# One Memo

A supermarket chain's head office writes one memo, and each store gets its own wording.

- **Authors** keep each store's details, by hand or pasted from a spreadsheet. They limit a memo's passages to certain stores, and leave blanks such as `{Closing time}`. Proofreading groups the identical versions, and points out unfilled blanks, passages that nobody would receive and conditions on choices that have gone. After publishing, they see who still hasn't acknowledged, and can remind them. A memo may have a time limit, and the Overdue screen lists whoever has run out of time on any memo.
- **Managers** read and acknowledge their own store's version. They're asked again only if its words change, and are shown what changed. Under a time limit, each has their own deadline, and is emailed when it passes.

**A store's number always means the same store.** The app can't tell a reopened store from a new one, so a store that's added under a removed store's number takes up its memos, and its managers can read them. If there are any, the form and the import's check warn of the number before anything is saved, and the author may go ahead. A save from a screen that was too old to have warned them is refused, and they can try again. Give a different store a new number.

**An imported cell can't have both a line break and the character that separates the columns.** Two stray quotation marks, such as ditto marks, look just like a quoted cell that has both, and would swallow the rows between them. So the whole import is refused, naming the line where that cell begins. A quoted cell may have either one.

NOTES.md has the rules.

## Starting it
This needs Node 22.15 or later.

    ADMIN_EMAIL=you@example.com ADMIN_PASSWORD=a-long-password stet run

Sign in at http://127.0.0.1:8080 and press "Try a sample chain". To see a manager's side, invite one on the People screen, and open their link in a private window. `stet run` prints each email instead of sending it.

    stet prove              # proves the claims
    stet test --scripts     # runs the tests, and then the built server
    stet accept             # records the saved types, after they change

share/ works out wordings and proofreading, for both the server in src/ and the page in site/. Start reading at share/wording.stet, src/state.stet and src/rules.stet.

## What's proved, and what's tested
A *letter* is the wording of a memo that one store was sent. The store gets a new one whenever its words change. The proofs cover what the server saves and answers, so all that the screens show and send is only tested. REVIEWS.md lists the known bugs.

Proved of every change to the saved data (src/rules.stet):
- Only head office changes the stores, who runs them, or a memo. Who may invite people and give out roles is only tested.
- Nobody acknowledges for someone else, and a manager acknowledges only words that their own store was sent. They can acknowledge having been sent nothing only if they had acknowledged the memo before their store had any letter of it.
- Letters and acknowledgments are never altered or erased. Both are numbered from 1, with no gaps.
- An archived memo stays as it was until it's published again. No letter is sent for it, or to a store that has been removed.
- A manager has a deadline exactly while they're asked to acknowledge a memo that was published with a time limit.
- They get the whole limit from when they're asked. They get it afresh if they move store, if they acknowledge replaced words, or if the limit's length changes. Nothing else moves a deadline, and a new one is at least an hour away.
- An acknowledgment is marked late exactly when it's made at or after its manager's deadline.

Proved of a store's wording (share/):
- It has the memo's title, and then the passages whose conditions the store meets, each once and in order.
- Every line comes from one that the author typed. That a passage keeps all of its lines, each once and in order, is only tested.
- Each blank gets this store's own value for that detail, or stays as it's written if there's none. Filling blanks changes nothing else.
- A line is a bullet or a heading only if the author typed its "- " or "# ", and only that mark is taken off. That typing a mark always makes one is only tested.
- The check before publishing passes exactly when no store's version has an unfilled blank, the memo has a title, its conditions are finished, and some store gets it. That publishing runs this check is only tested.
- Proofreading puts stores together exactly when their wordings are the same, and finds exactly the passages whose conditions no store meets.
- Given a condition, it finds exactly the values that its detail no longer has as choices. That each is then shown, under its passage's number, is only tested.

Those proofs take three things on trust, which are only tested: that tidying a text's spaces changes nothing else, which spellings name the same detail, and what makes a condition finished. Tidying is proved never to hide an unfilled blank.

Proved of what a manager reads and acknowledges:
- Their inbox has every memo whose words differ from what they last acknowledged. It and the opened memo mark just those as due. That nobody is asked for an archived one is only tested.
- Both give their own deadline, and say that they're overdue exactly from that moment. The inbox has the earliest deadline first, and those with none last. The order of ties is only tested.
- Opening a memo gives their store's latest letter. Acknowledging that letter records just its words, whatever has been published since, for as long as the saved data has it.
- They can always acknowledge a letter that they opened at their present store, unless it has been replaced and they've acknowledged it before, or a restored backup has lost it.
- They can't acknowledge a letter without its *seal*, a code that only opening it gives out. A seal is made from the words that were shown, and has to fit the words that go on record, even after a restore. It's only tested that a seal fits no other words, letter or manager, and that the refusal doesn't give away that the letter exists.
- They can read only their own store's letters, and their own deadlines and acknowledgments. It's only tested that they can't use head office's calls, and that no reply hints at a draft, another store or anyone else's deadline.

Proved of head office's work:
- What's published is the saved draft that the author's screen had. Edits that haven't been saved are no part of it.
- A memo's list of managers shows someone as waiting exactly when their words differ from what they last acknowledged, and leaves none of them off. Finding each store's managers is only tested, and so are the list's former managers, totals, deadlines and late marks.
- The search for who is overdue finds exactly the deadlines that have passed. How the Overdue screen and the list of memos then count, narrow and order them is only tested.
- Inviting a manager leaves everyone who had a store with one. Which store they then have is only tested.
- The store numbers to warn of are exactly those of the removed stores that were ever sent a letter.

Proved of the emails about a memo:
- The subject ends with the whole title that the manager would see if they opened the memo as the email goes. That's their store's title for it, or if it has stopped applying, the one that they last acknowledged.
- The body has nothing of the memo but a link.
- It's only tested that the link opens that memo, that the email goes to the right address with the right words before the title, and that a mail program shows the subject as it was written.

The server can't see a screen, so a letter counts as opened once it has been sent to that manager's browser. A seal is an HMAC-SHA-256, whose key is made at the first start, saved with the data, and proved never to change. Stet's code for that is experimental, and no cryptographer has read it.

Checked on every write, but not proved: each store holds its own version of each memo that's published and not archived, no letter has an unfilled blank, a manager's store exists, and only head office sets someone else's name. The proof of the deadlines also rests on a check that none of a change's edits was overlooked.

Checked when a new release starts on saved data, since the proofs rest on it: the numbering, whose each letter and acknowledgment is, that each store is saved under its own number, that a manager's store exists, and that just the right managers have deadlines.

Also only tested: that an out-of-date screen can't overwrite, that a manager can't pile up acknowledgments, the warnings before clocks restart and before unsaved edits are left, who is emailed and when, the import, including that it reads every store's row or is refused, and the upgrade of an earlier release's letters. The tests include people acting at once, lost replies, crashes, restored backups, and random histories that are compared with a plain model.

## Size
Every letter and acknowledgment is kept in memory, with its full text. So allow at least twice a memo's size for each store that gets it, and again for each edit that reaches it. test/large_chain.py runs 500 stores, for which publishing the longest memo takes about half a second. One change can send up to 60 MB of wording, and may need 512 MB of memory for that if its lines are very short.

An import works out each changed store's version of every memo that isn't archived, and other changes wait for it. Changing 1,000 stores under 200 memos takes over ten seconds in all, so archive the memos that are done with.

With 500 stores overdue on 20 memos, the server takes about 10 ms for a page of the Overdue screen, and a few seconds to queue the emails. An open screen that shows who is overdue has that worked out again every 2 seconds.

An email can arrive twice if the server stops just as the relay takes it. Both copies have the same Message-ID, even if the memo's title has changed in between.

## Stet's parts
The page uses Stet's look, data_table, sortable, diff_view, dialog, toasts, tabs, menus, combobox and relative_time. It leaves two that might have fitted. The editor and its preview aren't in extra/panes, since those fill a fixed height and a long memo should scroll with the page. The stores aren't edited in data_table's grid, since its columns have to be a type's fields, and here authors choose the details.

## Putting it online
Stet's pages are experimental, and `stet doc KNOWN.pages` lists their known bugs.

For a hosting service, run `stet release --verify --target x86_64-linux-gnu` and then `stet deploy docker`, which adds a Dockerfile and out/backup. Ship everything in out/, and give it these settings. `stet doc DEPLOY BACKUPS` has the rest.
- HOST=0.0.0.0 serves other machines, and PORT is 8080 by default. HOSTS lists the names that people call it by, separated by commas, such as notes.example.com or a router's nas.lan or nas.fritz.box. The server refuses any other, apart from an address or a local name such as localhost.
- STET_BEHIND_PROXY=https says that a proxy in front of it handles TLS. With no proxy, as on a local network, set it to `none`. Passwords and cookies then travel unencrypted.
- DATA is the folder that it saves in, which has to be on a disk that lasts. After the first start, set DATA_THERE=1, so that it won't start empty if that disk is missing. Back it up with `out/backup --from FOLDER --to NEW_FOLDER`, and never with cp.
- ADMIN_EMAIL and ADMIN_PASSWORD add an admin. Any admin can demote or disable another. Use an address that's yours, since its mail can reset the password. If no admin can sign in, a new address adds another.
- SMTP is the mail relay's HOST:PORT, and SMTP_LOGIN is user:password@HOST if it needs a login. MAIL_FROM is the sender's address, and SITE_URL is where a mail's links lead.
