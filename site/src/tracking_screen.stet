// Where an author sees who still hasn't acknowledged a memo.
import icons { Icon }
import locale
import extra/data_table { DataTable, FilterOption }
import widgets/dialog
import widgets/relative_time { RelativeTime }
import widgets/toasts
import ../../share/standing { Status }
import ../../src/memos
import ../../src/reminders
import ../../src/tracking { Recipient }
import ./memo_frame { MemoFrame }
import ./record_sheet { RecordSheet }

table status_label(status: Status) -> Str {
  :unread       => "Not yet"
  :changed      => "Changed since"
  :no_manager   => "No manager"
  :acknowledged => "Acknowledged"
  :former       => "No longer asked"
}

table status_tone(status: Status) -> Literal {
  :unread or :changed => "warning"
  :no_manager         => "danger"
  :acknowledged       => "success"
  :former             => ""
}

view TrackingScreen(id: Text) at "/memos/{id}/acknowledgments" in MemoFrame {
  live memo = await Server.memos.one(id)
  live everyone = await Server.tracking.recipients(id)
  live is_archived = @memo.stage is :archived
  live asked = @everyone.count(it => it.status.is_asked(@is_archived))
  live is_timed = @memo.stage.is_in_force() and @memo.published?.memo.limit is not none

  if @memo.stage is :draft {
    <p class="empty">"Once this memo is published, you'll see who has acknowledged it here."</p>
    return
  }
  if @is_archived {
    <p class="alert">"This memo is archived, so nobody is being asked to acknowledge it."</p>
  }
  <Totals everyone={@everyone} is_timed={@is_timed}/>
  <RecipientTable memo_id={id} everyone={@everyone} is_timed={@is_timed}>
    if @asked > 0 { <RemindButton memo_id={id} count={@asked}/> }
  </RecipientTable>
}

view Totals(everyone: [Recipient], is_timed: Bool) {
  <dl class="stats">
    for (status, label) in [
      (Status.acknowledged, "Acknowledged"),
      (Status.unread, "Not yet acknowledged"),
      (Status.changed, "Changed since acknowledged"),
      (Status.no_manager, "Stores with no manager"),
    ]
        key status {
      <div><dt>{label}</dt><dd>"{everyone.count(it => it.status == status)}"</dd></div>
    }
    if is_timed {
      <div><dt>"Overdue"</dt><dd>"{everyone.count(it => it.is_overdue)}"</dd></div>
    }
  </dl>
}

view RemindButton(memo_id: Text, count: Int) {
  <button
    class="primary"
    on.click={
      if await dialog.confirm("Email everyone who still hasn't acknowledged?", accept: "Send") {
        sent = await Server.reminders.remind_all(memo_id)
        toasts.show("Reminding {sent.with_noun("manager", "managers")}.", kind: :success)
      }
    }
  >
    <Icon name={icons.bell}/>
    "Remind {count.with_noun("manager", "managers")}"
  </button>
}

// The children go in its toolbar.
view RecipientTable(memo_id: Text, everyone: List<Recipient>, is_timed: Bool, children: view()) {
  live statuses = Status.all.map(it => FilterOption { value: it.name, label: status_label(it) })
  live columns = [
    data_table.column("store", "Store"),
    data_table.column("manager", "Manager"),
    data_table.column("status", "Status", options: @statuses),
    data_table.column("deadline", "Deadline"),
    data_table.column("sent_at", "Wording sent"),
    data_table.column("acknowledged_at", "Last acknowledged"),
  ].filter(column => is_timed or column.field != "deadline")
  live table = data_table.table(
    everyone,
    it => "{it.store_number} {it.manager_id}",
    @columns,
    default_sort: "status,store",
  )
  var opened: Recipient? = none

  <DataTable table={@table} label="Managers">
    view buttons() { children() }
    view cell(it, field) {
      match field {
        "status" => <span class="status {status_tone(it.status)}">{status_label(it.status)}</span>
        "manager" if it.status is :no_manager => <a href="/people">"Invite one"</a>
        "deadline" => if it.deadline is some(at) {
          <span>{locale.date_time(at)}</span>
          if it.is_overdue { " " <span class="badge danger">"Overdue"</span> }
        }
        "sent_at" => if it.sent_at is some(at) { <RelativeTime at={at} is_past={true}/> }
        "acknowledged_at" => if it.acknowledged_at is some(at) {
          <button class="link" aria-label="What {it.manager} acknowledged" on.click={@opened = it}>
            {locale.date_time(at)}
          </button>
          if it.was_late { " " <span class="badge warning">"Late"</span> }
        }
        else => "{@table.cell_text(it, field)}"
      }
    }
  </DataTable>
  if @opened is some(it) {
    <RecordSheet
      memo_id={memo_id}
      manager_id={it.manager_id}
      name={it.manager}
      on.close={@opened = none}
    />
  }
}
