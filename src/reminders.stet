// The email that tells a manager that they have a memo to acknowledge.
import calls
import json { Json }
import logging
import server/backend { Staff, Tx }
import server/jobs
import ./access
import ./mail_settings { Mailer }
import ./memo_mail
import ./state { State, database }
import ./tracking

data Reminder { manager_id: Text, memo_id: Text }
Reminder is Json { is_saved = true }

data Reminders {}

Reminders is jobs.Queue {
  name = "reminders"
  Value = Reminder
}

pub fn add(edit tx: Tx, manager_id: Str, memo_id: Str) {
  Reminders {}.add(edit tx, memo_id, Reminder { manager_id, memo_id })
}

// Emails everyone who still hasn't acknowledged a memo, and returns how many that is.
export mutation remind_all(staff: Staff, edit db: State, edit tx: Tx, id: Text) -> Int {
  if access.publication(db, staff, id).is_archived {
    fail calls.invalid("This memo is archived, so nobody has to acknowledge it.")
  }

  add_for_asked(db, staff, edit tx, id)
}

// Returns how many managers that is. The memo has to be in force by the end of this change, so
// they're those who have new words.
pub fn add_for_asked(db: State, staff: Staff, edit tx: Tx, id: Str) -> ignorable Int {
  // These take the place of any that haven't gone yet, so that nobody gets two at once.
  Reminders {}.remove_for(edit tx, id)
  everyone = tracking.current_recipients(db, staff, id, tracking.staffing(db, staff))
  asked = everyone.filter(it => it.status.has_new_words())
  for it in asked { add(edit tx, it.manager_id, id) }
  asked.size
}

// Sends the reminders until the server stops.
pub fn mail_reminders() {
  (mailer, site_url) = (mail_settings.mailer(), mail_settings.site_url()) catch e {
    logging.warn("managers won't be emailed about memos, since mail can't be sent: {e}")
    return
  }

  Reminders {}.run_calls(database, :one_peer, job => send(mailer, site_url, job))
}

fn send(mailer: Mailer, site_url: Href, job: jobs.Job<Reminder>) {
  memo_mail.send_link(
    mailer,
    site_url,
    job.value.manager_id,
    job.value.memo_id,
    prefix: "Please acknowledge: ",
    lead: "Please read your store's version of this memo, and acknowledge it:",
    key: job.idempotency_key,
  )
}
