// Writing and sending an email about a memo, for both reminders.stet and chasing.stet.
import error
import smtp
import server/jobs
import server/mail
import ./access
import ./mail_settings { Mailer }
import ./state { database }

// The subject is `prefix` and the memo's title. The email has none of the passages, since they may
// have changed by the time it's read. A retry keeps its `key` even if the title has changed, so
// that a mailbox that has had the email hides the repeat.
pub fn send_link(
  mailer: Mailer,
  site_url: Href,
  manager_id: Str,
  memo_id: Str,
  prefix: Literal,
  lead: Literal,
  key: Str,
) {
  // The subject and the link are of the same memo, and the body has nothing else of it.
  claim before mail.try_send_smtp(_, _, sent) {
    last access.title_if_asked(_, memo_id, manager_id) returned some(name)
      and sent.subject == "{prefix}{name}"
      and sent.text == "{lead}\n\n{link_to(site_url, memo_id)}\n"
  }

  // While this waited, they may have acknowledged the memo, or it may have been taken back.
  title = access.title_if_asked(database.state(), memo_id, manager_id) else return
  member = database.members().get(manager_id) else return
  if member.disabled { return }

  address = smtp.Address.parse_international(member.name)
    else fail jobs.give_up(error.other("a manager's email address can't be used"))
  message = smtp.Mail {
    sender: smtp.Mailbox { name: "Head office", address: mailer.sender },
    to: [smtp.Mailbox { name: "", address }],
    subject: "{prefix}{title}",
    text: "{lead}\n\n{link_to(site_url, memo_id)}\n",
  }

  jobs.require_sent(mail.try_send_smtp(mailer.relay, key, message))
}

fn link_to(site_url: Href, memo_id: Str) -> Href { "{site_url}/read/{memo_id}" }
