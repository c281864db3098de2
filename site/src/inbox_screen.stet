// A manager's first screen, with their store's memos.
import icons { Icon }
import locale
import router
import widgets/relative_time { RelativeTime }
import ../../src/account
import ../../src/inbox { InboxRow }
import ./layout { Shell }

view InboxScreen() at "/" in Shell {
  live me = await Server.account.me()
  live inbox = await Server.inbox.list()

  task send_head_office_on {
    run while @me.role is not :manager

    router.replace("/memos")
  }

  if @inbox.store is some(store) {
    <StoreMemos store={store} rows={@inbox.rows}/>
  } else if @me.role is :manager {
    <h1>"Welcome, {@me.name}"</h1>
    <p class="empty">"Head office hasn't given you a store yet. Its memos will appear here."</p>
  }
}

view StoreMemos(store: Str, rows: [InboxRow]) {
  live asked = rows.filter(row => row.standing.is_asked(row.is_archived))
  live done = rows.filter(row => not row.is_archived and not row.standing.has_new_words())
  live archived = rows.filter(row => row.is_archived)

  <title>"Your memos"</title>
  <div class="reading">
    <hgroup><h1>"Your memos"</h1> <p>"Store {store}"</p></hgroup>
    if @asked.is_empty() {
      <p class="alert success">
        <Icon name={icons.circle_check}/>
        "You're up to date. There's nothing to acknowledge."
      </p>
    }
    <Group name="due" heading="To acknowledge" rows={@asked}/>
    <Group name="done" heading="Acknowledged" rows={@done}/>
    <Group name="archived" heading="Archived" rows={@archived}/>
  </div>
}

view Group(name: Literal, heading: Str, rows: [InboxRow]) {
  if rows.is_empty() { return }
  <section class="memo-group {name}">
    <h2>{heading} <span class="muted">" {rows.size}"</span></h2>
    <ul>
      for row in rows { <li><MemoLink row={row}/></li> }
    </ul>
  </section>
}

view MemoLink(row: InboxRow) {
  <a
    class="memo-card"
    class.overdue={row.is_overdue}
    href="/read/{row.memo_id}"
    aria-label="Read {row.title}"
    aria-describedby={if row.deadline is not none { "deadline-{row.memo_id}" }}
  >
    <div>
      <strong>{row.title}</strong>
      if row.sent_at is some(at) {
        <small>"Sent " <RelativeTime at={at} is_past={true}/></small>
      }
      if row.deadline is some(at) {
        <small id="deadline-{row.memo_id}" class="deadline">
          "{if row.is_overdue { "Was due" } else { "Due" }} by {locale.date_time(at)}"
        </small>
      }
    </div>
    if row.is_overdue { <span class="badge danger">"Overdue"</span> }
    match (row.standing, row.standing.is_asked(row.is_archived)) {
      (:unread, true) => <span class="badge primary">"New"</span>
      (:changed, true) => <span class="badge warning">"Changed"</span>
      (:acknowledged, _) => <Icon class="success" name={icons.circle_check}/>
      else => ""
    }
  </a>
}
