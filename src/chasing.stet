// The email that tells a manager that their deadline has passed.
import json { Json }
import server/jobs
import server/private_rows { Private }
import server/saved_state { Tx }
import ./access
import ./mail_settings { Mailer }
import ./memo_mail
import ./state { Deadline, State, database }

data Chaser { manager_id: Text, memo_id: Text, deadline: Moment }
Chaser is Json { is_saved = true }

// These have their own queue, so that a reminder doesn't take the place of one.
data Chasers {}

Chasers is jobs.Queue {
  name = "chasers"
  Value = Chaser
}

// Queues an email as each deadline passes, until the server stops.
pub fn watch_deadlines() {
  jobs.when_due(database, db => db.deadlines.times(it => it.unchased), chase)
}

fn chase(edit db: State, edit tx: Tx, clock: (Text, Text)) {
  claim state.have_same_deadlines(old db, db)

  (memo_id, manager_id) = clock
  deadline = access.deadline_of(db, memo_id, manager_id) else panic("a row that's due is there")
  db.deadlines.put(clock, Private(manager_id, Deadline { ..deadline, is_chased: true }))
  Chasers {}.add(edit tx, memo_id, Chaser { manager_id, memo_id, deadline: deadline.at })
}

// Sends the emails until the server stops. `reminders.mail_reminders` logs what's wrong with the
// settings.
pub fn mail_chasers() {
  (mailer, site_url) = (mail_settings.mailer(), mail_settings.site_url()) catch _ { return }

  // There's only one for each deadline, so it's tried for as long as they're overdue.
  options = jobs.Options { give_up: :not_ever }
  Chasers {}.run_calls(database, :one_peer, job => send(mailer, site_url, job), options: options)
}

fn send(mailer: Mailer, site_url: Href, job: jobs.Job<Chaser>) {
  // While this waited, their clock may have stopped or started afresh. A new deadline gets its own.
  Chaser { manager_id, memo_id, deadline } = job.value
  if access.deadline_of(database.state(), memo_id, manager_id)?.at != deadline { return }

  memo_mail.send_link(
    mailer,
    site_url,
    manager_id,
    memo_id,
    prefix: "Overdue: ",
    lead: "Your deadline for this memo has passed. Please read your store's version, and acknowledge it:",
    key: job.idempotency_key,
  )
}
