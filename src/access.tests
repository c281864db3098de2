import calls { Edit, Seen }
import server/access_test { Customer }
import server/scenarios { TestClient, anonymous }
import server/two_worlds
import ../share/chain { Detail, Store }
import ../share/examples { memo_of, only }
import ../share/memo { Condition, Memo }
import ./account { signed_in }
import ./details
import ./fixtures {
  acknowledge, days, hours, two_part_memo, hours_on_monday, manager_of, move, open_chain, publish,
  rewrite, set_detail, set_limit, write_memo,
}
import ./importing { ImportPlan }
import ./main { play }
import ./memos { SeenDraft }
import ./people { invited }
import ./publishing
import ./reminders
import ./sample
import ./stores

// This fails if a manager can see or change what's another store's, or use what's only for head
// office. It finds each export by itself.
test "each route keeps users apart" with scenarios {
  set_time_limit(5m)
  access_test.run(play, set_up_store, [:shared("/_calls/account/join"), :shared("/_calls/reset/*")])
}

// Each lists what the role may use after `except`, so that a route that's added later is refused.
const not_for_managers = """
  /_calls/* except /_calls/inbox/* /_calls/account/* /_calls/reset/* /_calls/session
  /_calls/sign_out
  """

const only_for_admins = """
  /_calls/people/* except /_calls/people/list /_calls/people/invite /_calls/people/withdraw
  /_calls/people/set_disabled
  """

const head_office_routes: List<Text> = [
  "/_calls/details/*",
  "/_calls/home/*",
  "/_calls/importing/*",
  "/_calls/managers/*",
  "/_calls/memos/*",
  "/_calls/overdue/*",
  "/_calls/people/*",
  "/_calls/publishing/*",
  "/_calls/reminders/*",
  "/_calls/sample/*",
  "/_calls/stores/*",
  "/_calls/tracking/*",
]

// This is called for each of two stores, on one server. Each gets a memo of its own.
fn set_up_store(name: Str) -> Customer {
  (admin, number) = (signed_in("admin"), 7_000 + Int(name[0]))
  admin.send(Server.stores.add(Store { number, name }))
  only_there: List<Condition> = [only("Store number", ["{number}"])]
  news = memo_of("News of {name}", [("For {name}", only_there), ("", [])])
  memo_id = write_memo(admin, Memo { ..news, limit: hours(1) })
  publish(admin, memo_id)

  ((manager, _), (signed_out, _)) = (manager_of(admin, number, name), invited("old-{name}"))
  acknowledge(manager, memo_id)
  expect signed_out.post("/_calls/sign_out", "").status() == 204
  (author, _) = invited("author-{name}", :author)
  (leaver, leaver_id) = invited("left-{name}", :author)
  admin.send(Server.people.invite("New", "new-{name}@example.com", :manager, number))
  Customer {
    people: [copy manager],
    staff: [copy admin, copy author],
    staff_only: head_office_routes,
    refused: [
      (signed_out, "/_calls/account/me"),
      (manager, not_for_managers),
      (author, only_for_admins),
    ],
    leavers: [(leaver, admin.new_call(Server.people.set_disabled(leaver_id, true)))],
  }
}

// The rest play a scene twice, changing only a secret, and fail if any route then sends an outsider
// something different.

test "only head office can tell what someone's email address is" with scenarios {
  set_time_limit(5m)
  two_worlds.run(play, worlds => {
    (admin, (bo, _)) = (signed_in("admin"), invited("bo"))
    _ = worlds.secretly_either(
      owner: admin,
      outsiders: [copy bo, anonymous()],
      () => admin.post_call(Server.people.invite("Ann", "ann@example.com", :manager)),
      () => admin.post_call(Server.people.invite("Ann", "amy@example.com", :manager)),
    )

    try_remaining_writes(bo, "none")
  })
}

test "a manager can't tell what a draft says, or what another store has or acknowledged"
    with scenarios {
  set_time_limit(5m)
  two_worlds.run(play, worlds => {
    ann = open_chain()
    id = write_memo(ann, two_part_memo())
    publish(ann, id)
    (leith, perth) = (manager_of(ann, 1, "mo").0, manager_of(ann, 2, "pat").0)
    _ = worlds.secretly(owner: ann, outsiders: [copy perth, anonymous()], () => {
      set_detail(ann, 1, "Closing time", "7pm")
      rewrite(ann, id, two_part_memo(ovens: "Ovens on."))
      publish(ann, id)
      acknowledge(leith, id)
      rewrite(ann, id, memo_of("Closures", [("Perth will close.", [])]))
      ann.post_call(Server.memos.create())
    })

    acknowledge(perth, id)
    try_remaining_writes(perth, id)
  })
}

test "a manager can't tell a draft's limit, or anyone else's deadline" with scenarios {
  set_time_limit(5m)
  two_worlds.run(play, worlds => {
    (ann, mo, yan, id) = hours_on_monday()
    (pat, pat_id) = manager_of(ann, 2, "pat")
    _ = worlds.secretly(owner: ann, outsiders: [copy yan, anonymous()], () => {
      move(ann, pat_id, 1)
      acknowledge(mo, id)
      set_limit(ann, id, days(3))
      pat.post_call(Server.inbox.open(id))
    })

    acknowledge(yan, id)
    try_remaining_writes(yan, id)
  })
}

// two_worlds can't make up the arguments for these.
fn try_remaining_writes(manager: TestClient, id: Str) {
  (seen, region) =
    (SeenDraft { id, draft: two_part_memo() }, Detail { name: "Region", kind: :choice })
  for outsider in [copy manager, anonymous()] {
    _ = outsider.post_call(Server.sample.load())
    _ = outsider.post_call(Server.importing.apply("", Seen.of(ImportPlan {
      changes: [],
      memos: [],
    })))

    _ = outsider.post_call(Server.reminders.remind_all(id))
    _ = outsider.post_call(Server.details.remove(Seen.of(region)))
    _ = outsider.post_call(Server.details.set_choices("Region", Edit.of(region.choices, ["Wales"])))
    _ = outsider.post_call(Server.memos.delete(Seen.of(seen)))
    _ = outsider.post_call(Server.memos.discard_changes(Seen.of(seen)))
    _ = outsider.post_call(Server.publishing.archive(id, Seen.of(Moment.epoch())))
  }
}
