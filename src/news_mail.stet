// Tells people by email when someone else changes their plans. Mail isn't private, so a message
// has only a link, and never a topic, a name, a time or a place.
import error
import json { Json }
import smtp
import server/backend { Tx }
import server/jobs
import server/mail
import ./mail_settings { Mailer }
import ./roles { Role }
import ./state { database }

pub table News | subject: Str                               | advice: Str {
  let_in       | "The clerk has let you in"                 | "You can now request a meeting."
  booked       | "You've been named in a meeting"           | "If you can't attend, bow out before it begins, or it will count."
  moved        | "One of your meetings has changed"         | "Check when and where it is."
  canceled     | "One of your meetings has been canceled"   | "Please don't hold it."
  called_off   | "One of your meetings has been called off" | "The clerk has closed its topic."
  public_only  | "One of your meetings has been called off" | "Its topic may now only be discussed in public."
  reported     | "A conversation has been reported"         | "It's waiting for the clerk."
  dismissed    | "A report has been dismissed"              | "The clerk has given a reason."
  entered      | "A report has been entered"                | "It's now in the meeting book."
  displaced    | "One of your meetings has been called off" | "Please don't hold it."
  put_back     | "One of your meetings has been put back"   | "If you can't attend, bow out before it begins, or it will count."
}

// The screen that a message links to.
table screen_for(news: News) -> Str {
  :reported or :dismissed or :entered => "reports"
  else                                => "meetings"
}

News is Json { is_saved = true }

data Letter { recipient_id: Text, news: News }

Letter is Json { is_saved = true }

data Letters {}

Letters is jobs.Queue {
  name = "news"
  Value = Letter
}

// Queues a message to each of these people, apart from whoever is making the change.
pub fn tell(edit tx: Tx, recipient_ids: [Text], news: News) {
  for recipient_id in recipient_ids {
    if recipient_id != tx.user_id {
      Letters {}.add(edit tx, recipient_id, Letter { recipient_id, news })
    }
  }
}

// The same, for these people and every clerk.
pub fn tell_with_clerks(edit tx: Tx, recipient_ids: [Text], news: News) {
  clerks = tx.members.list().items.filter(member => member.role >= Role.clerk.rank())
  tell(edit tx, Set.of(recipient_ids + clerks.map(clerk => copy clerk.id)).keys(), news)
}

// Sends what's queued until the server stops. account_mail logs what's wrong with the settings.
pub fn send_queued() {
  (mailer, site_url) = mail_settings.for_links() catch _ { return }
  Letters {}.run_calls(database, :one_peer, job => send(mailer, site_url, job))
}

// If this fails, it's called again later.
fn send(mailer: Mailer, site_url: Href, job: jobs.Job<Letter>) {
  member = database.members().get(job.value.recipient_id) else return
  if member.disabled { return }
  address =
    smtp.Address.parse_international(member.name) else fail jobs.give_up(error.other("bad address"))
  link: Href = "{site_url}/{screen_for(job.value.news)}"
  message = smtp.Mail {
    sender: smtp.Mailbox { name: "School board meeting book", address: mailer.sender },
    to: [smtp.Mailbox { name: "", address }],
    subject: job.value.news.subject,
    text: "{job.value.news.subject}. {job.value.news.advice}\n\n{link}\n",
  }

  with mail.Transport = mailer.relay {
    jobs.require_sent(mail.try_send(job.idempotency_key, message))
  }
}
