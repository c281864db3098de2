# One Memo

A supermarket chain's head office writes one memo, and each store gets its own wording.

- **Authors** keep each store's details, by hand or pasted from a spreadsheet. They limit a memo's passages to certain stores, and leave blanks such as `{Closing time}`. Proofreading groups the identical versions, and points out unfilled blanks and passages that nobody would receive. After publishing, they see who still hasn't acknowledged, and can remind them.
- **Managers** read and acknowledge their own store's version. They're asked again only if its words change, and are shown what changed.

NOTES.md has the rules, and the questions that the brief left open.

## Starting it
This needs Node 22.15 or later.

    ADMIN_EMAIL=you@example.com ADMIN_PASSWORD=a-long-password stet run

Sign in at http://127.0.0.1:8080 and press "Try a sample chain". To see a manager's side, invite one on the People screen, and open their link in a private window. `stet run` prints each email instead of sending it.

    stet prove              # proves the claims
    stet test --scripts     # runs the tests, and then the built server
    stet accept             # records the saved types, after they change

share/ works out wordings and proofreading, for both the server in src/ and the page in site/. Start reading at share/wording.stet, src/state.stet and src/rules.stet.

## What's proved, and what's tested
Proved of every change to the saved data:
- Only head office changes the stores, who runs them, or a memo.
- Nobody acknowledges for someone else, and the words that a manager acknowledges are ones that their own store was sent, or else none at all.
- What was sent and what was acknowledged are never altered or erased.

Proved of the functions that decide:
- A manager is due to acknowledge exactly when their store's wording differs from what they last acknowledged. Looking up those two is only tested.
- A store's wording has every line of the passages whose conditions it meets, and no others. Their order, looking up a detail and filling the blanks are only tested.
- The check before publishing passes exactly when no store's wording has a curly bracket left, the memo has a title, its conditions are finished, and some store gets it. That an unfilled blank always leaves a bracket is only tested.
- Proofreading puts stores together exactly when their wordings are the same, and finds exactly the passages whose conditions no store meets.
- A manager can open only their own store's letters and their own acknowledgments. That head office's queries refuse them, and that no reply hints at a draft or at another store, are only tested.

Checked on every write, but not proved: each store holds its own version of each memo that's published and not archived, and no letter has a curly bracket in it.

Only tested: that the letter which is recorded is the one on the manager's screen, that an out-of-date screen can't publish or overwrite, the emails, the import, and all that the screens show. The tests include people acting at once, lost replies, crashes, and random histories that are compared with a plain model.

## Size
Every letter and acknowledgment is kept in memory, with its full text. So allow at least twice a memo's size for each store that gets it, and again for each edit that reaches it. test/large_chain.py runs 500 stores, for which publishing the longest memo takes about half a second. One change can send up to 60 MB of wording.

## Stet's parts
The page uses Stet's look, data_table, sortable, diff_view, dialog, toasts, tabs, menus, combobox and relative_time. It leaves two that might have fitted. The editor and its preview aren't in extra/panes, since those fill a fixed height and a long memo should scroll with the page. The stores aren't edited in data_table's grid, since its columns have to be a type's fields, and here authors choose the details.

## Putting it online
Stet's pages are experimental, and `stet doc KNOWN.pages` lists their known bugs.

For a hosting service, run `stet release --verify --target x86_64-linux-gnu` and then `stet deploy docker`, which adds a Dockerfile and out/backup. Ship everything in out/, and give it these settings. `stet doc DEPLOY BACKUPS` has the rest.
- HOST=0.0.0.0 serves other machines, and PORT is 8080 by default. HOSTS lists the names that people call it by, separated by commas, such as notes.example.com or a router's nas.lan or nas.fritz.box. The server refuses any other, apart from an address or a local name such as localhost.
- STET_BEHIND_PROXY=https says that a proxy in front of it handles TLS. With no proxy, as on a local network, set it to `none`. Passwords and cookies then travel unencrypted.
- DATA is the folder that it saves in, which has to be on a disk that lasts. After the first start, set DATA_THERE=1, so that it won't start empty if that disk is missing. Back it up with `out/backup --from FOLDER --to NEW_FOLDER`, and never with cp.
- ADMIN_EMAIL and ADMIN_PASSWORD add an admin. Any admin can demote or disable another. Use an address that's yours, since its mail can reset the password. If no admin can sign in, a new address adds another.
- SMTP is the mail relay's HOST:PORT, and SMTP_LOGIN is user:password@HOST if it needs a login. MAIL_FROM is the sender's address, and SITE_URL is where a mail's links lead.
