# One Memo

One Memo is a web app for a supermarket chain. Head office writes one memo, each store gets its own wording, and each store's manager acknowledges that they've read it.

- **Authors** keep each store's details, by hand or pasted from a spreadsheet. They limit a memo's passages to certain stores, and leave blanks such as `{Closing time}`. Proofreading groups the identical versions, and points out unfilled blanks and passages that nobody would receive. After publishing, authors see who still hasn't acknowledged, and can remind them.
- **Managers** read and acknowledge their own store's version. They're asked again only if its words change, and are shown what changed.

A memo may have a time limit. Each manager then has their own deadline, and is emailed when it passes, and the Overdue screen lists whoever has run out of time. NOTES.md has the rules in full.

## Trying it
You need Stet, and Node 22.15 or later. In a fresh copy of the project, start the server:

    ADMIN_EMAIL=you@example.com ADMIN_PASSWORD=a-long-password stet run

1. Open http://127.0.0.1:8080, and sign in with that address and password.
2. Press "Try a sample chain". That adds twelve stores, and opens a draft about Easter.
3. Choose "Proofread and publish". The memo can't go out yet, since Truro has no closing time.
4. Follow the link to Truro, type `8pm` as its closing time, and press "Save".
5. Press "Publish", and then "Publish now".
6. Go to People, and press "Invite someone". Enter `Mo` and `mo@example.com`, choose the store 202 Leith Walk, and press "Invite".
7. The terminal prints the invitation instead of sending it. Copy its link, without the quotation marks, into a private window.
8. There, choose a password, press "Set password" and "Sign in with it", and sign in as `mo@example.com`.
9. Open "Easter weekend trading". Leith Walk's version closes at 10pm, opens on Easter Sunday, and has the passage for bakeries. Press "Acknowledge".
10. Back in the first window, go to Memos. It says "1 of 1 acknowledged", and opening the memo shows when Mo did so.

The server saves everything in the folder data/. To start again, stop it and delete that folder.

## Known limits
- **A store's number always means the same store.** The app can't tell a reopened store from a new one, so a store that's added under a removed store's number takes up its memos, and its managers can read them. If there are any, the form and the import's check warn of the number before anything is saved, and the author may go ahead. A save from a screen that was too old to have warned them is refused, and they can try again. Give a different store a new number.
- **An imported cell can't have both a line break and the character that separates the columns.** Two stray quotation marks, such as ditto marks, look just like a quoted cell that has both, and would swallow the rows between them. So the whole import is refused, naming the line where that cell begins. A quoted cell may have either one.
- **An import can blame the wrong row.** Wholly empty lines aren't counted, so a mistake that comes after one is given too low a row number.
- **A store's name that can't be seen still fills a blank.** If the name is just a zero-width space, `{Store name}` comes out as nothing, which can leave a memo and its emails with no title.
- **"Add a store" has no box for a detail that was added after the typing began.** The store is saved without that detail, or is refused if a published memo needs it. Start the form again to get the box.

## Working on it
share/ works out wordings and proofreading, for both the server in src/ and the page in site/. Start reading at share/wording.stet, src/state.stet and src/rules.stet, and see AGENTS.md before you change anything.

    stet prove              # proves the claims
    stet test --scripts     # runs the tests, and then the built server
    stet accept             # records the saved types, after they change

## What's proved
These hold for every input. They're about what the server saves and answers, and not about the screens. A *letter* is the wording of a memo that one store was sent.

- **Who changes what.** Only head office changes the stores, who runs them, or a memo, and nobody acknowledges for someone else. Inviting a manager leaves everyone who had a store with one.
- **A store's wording.** It has the memo's title, and then the passages whose conditions the store meets, each once and in order. Every line comes from one that the author typed, with each blank given this store's own value, or left as written if there's none. Only a "- " or "# " that the author typed makes a bullet or a heading.
- **Proofreading.** It groups stores exactly when their wordings are the same. It finds exactly the passages that no store meets the conditions of, and the choices in a condition that have gone. Its check passes exactly when no store has an unfilled blank, the memo has a title, its conditions are finished, and some store gets it.
- **Publishing.** The memo that's put in force is the saved draft that the author's screen sent. An archived memo stays as it was until it's published again. No letter is sent for it, or to a removed store. The store numbers to warn of are exactly those of the removed stores that had a letter.
- **Who has new words.** A manager's inbox has every memo whose words differ from what they last acknowledged, and marks just those. Head office's list does the same for the managers that it finds at each store.
- **Acknowledging.** Opening a memo gives the store's latest letter, with a *seal* that only opening gives out. An acknowledgment needs a seal that fits the words that it records. Those are words that the manager's own store was sent, or none if they've moved to a store that hadn't had the memo. A letter that they opened at their present store is accepted whatever has been published since, unless it's out of date and already on their record, or a restored backup has lost it.
- **The record.** Letters and acknowledgments are numbered with no gaps, and are never altered or erased. A manager's calls can look inside only their own store's letters, and their own deadlines and acknowledgments.
- **Deadlines.** A manager has one exactly while they're asked under a time limit. It starts and restarts only as NOTES.md says, and a new one is at least an hour away. From that moment their inbox says that they're overdue, head office's search finds them, and their acknowledgment is marked late. The inbox has the earliest deadline first.
- **Emails about a memo.** The subject ends with the whole title that the manager would see as the email goes, and the body has nothing of the memo but a link.

The proofs take Stet's libraries on trust, and three helpers of this program: tidying a text's spaces, matching a detail's name, and telling whether a condition is finished. A seal is an HMAC-SHA-256, whose key is proved never to change. Stet's code for that is experimental, and no cryptographer has read it. The server can't see a screen, so a letter counts as opened once it has been sent to that manager's browser.

## What's only tested
Everything else is only tested, with people acting at once, lost replies, crashes, restored backups, and random histories that are compared with a plain model. These are the parts that could be taken for proved.

- **The screens.** All that they show and send is only tested, including their warnings, and that one which is out of date can't overwrite.
- **Access.** Tests check who may invite people and give out roles, and which store an invited manager gets. They check that a manager can't use head office's calls, and that no reply hints at a draft, another store or anyone else's deadline.
- **Wording.** Tests check the three helpers above. They check that a passage keeps all of its lines in order, that typing a mark always makes a bullet or a heading, and that publishing runs proofreading's check.
- **Acknowledging.** Tests check that a seal fits no other words, letter or manager, that a refusal doesn't give away that a letter exists, and that a manager can't pile up acknowledgments.
- **Lists.** Tests check that each store's managers are found, and how an inbox orders its ties. They check the totals, deadlines, late marks, former managers, narrowing and order in head office's lists.
- **Emails.** Tests check who is emailed and when, the address, and the words before the title. They check that the link opens the memo, and that a mail program shows the subject as it was written.
- **Imports and upgrades.** Tests check that an import reads every store's row or is refused, and that an earlier release's letters still read the same.

A few rules aren't proved, but are checked on every write, which is refused if it breaks one. Each store holds its own version of each memo that's in force, no letter has an unfilled blank, a manager's store exists, and only head office sets someone else's name. The proof of the deadlines also rests on a check that none of a change's edits was overlooked. What the proofs assume of saved rows is checked when a new release starts on them.

## Size
Every letter and acknowledgment is kept in memory, with its full text. So allow at least twice a memo's size for each store that gets it, and again for each edit that reaches it. test/large_chain.py runs 500 stores, for which publishing the longest memo takes about half a second. One change can send up to 60 MB of wording, and may need 512 MB of memory for that if its lines are very short.

An import works out each changed store's version of every memo that isn't archived, and other changes wait for it. Changing 1,000 stores under 200 memos takes over ten seconds in all, so archive the memos that are done with.

With 500 stores overdue on 20 memos, the server takes about 10 ms for a page of the Overdue screen, and a few seconds to queue the emails. An open screen that shows who is overdue has that worked out again every 2 seconds.

An email can arrive twice if the server stops just as the relay takes it. Both copies have the same Message-ID, even if the memo's title has changed in between.

## Stet's parts
The page uses Stet's look, data_table, sortable, diff_view, dialog, toasts, tabs, menus, combobox and relative_time. It leaves two that might have fitted. The editor and its preview aren't in extra/panes, since those fill a fixed height and a long memo should scroll with the page. The stores aren't edited in data_table's grid, since its columns have to be a type's fields, and here authors choose the details.

## Putting it online
Stet's pages are experimental, and `stet doc KNOWN.pages` lists their known bugs.

For a hosting service, run `stet release --verify --target x86_64-linux-gnu` and then `stet deploy docker`, which adds a Dockerfile and out/backup. Ship everything in out/, and give it these settings. `stet doc DEPLOY BACKUPS` has the rest.
- HOST=0.0.0.0 serves other machines, and PORT is 8080 by default. HOSTS lists the names that people call it by, separated by commas, such as notes.example.com or a router's nas.lan or nas.fritz.box. The server refuses any other, apart from an address or a local name such as localhost.
- STET_BEHIND_PROXY=https says that a proxy in front of it handles TLS. With no proxy, as on a local network, set it to `none`. Passwords and cookies then travel unencrypted.
- DATA is the folder that it saves in, which has to be on a disk that lasts. After the first start, set DATA_THERE=1, so that it won't start empty if that disk is missing. Back it up with `out/backup --from FOLDER --to NEW_FOLDER`, and never with cp.
- ADMIN_EMAIL and ADMIN_PASSWORD add an admin. Any admin can demote or disable another. Use an address that's yours, since its mail can reset the password. If no admin can sign in, a new address adds another.
- SMTP is the mail relay's HOST:PORT, and SMTP_LOGIN is user:password@HOST if it needs a login. MAIL_FROM is the sender's address, and SITE_URL is where a mail's links lead.
