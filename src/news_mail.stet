// Tells people by email when someone else changes their plans. Mail isn't private, so a message
// has only a link, and never a topic, a name, a time or a place.
import error
import json { Json }
import logging
import smtp
import server/backend { Tx }
import server/jobs
import server/mail
import server/store
import ./mail_settings { Mailer }
import ./roles { Role }
import ./state { database }

pub table News | subject: Str                               | advice: Str {
  let_in       | "The clerk has let you in"                 | "You can now request a meeting."
  booked       | "You've been named in a meeting"           | "If you can't attend, bow out before it begins, or it will count."
  moved        | "One of your meetings has changed"         | "Check when and where it is."
  canceled     | "One of your meetings has been canceled"   | "Please don't hold it."
  called_off   | "One of your meetings has been called off" | "The clerk has closed its topic."
  public_only  | "One of your meetings has been called off" | "Its topic may now only be discussed in public."
  reported     | "A conversation has been reported"         | "It's waiting for the clerk."
  dismissed    | "A report has been dismissed"              | "The clerk has given a reason."
  entered      | "A report has been entered"                | "It's now in the meeting book."
  displaced    | "One of your meetings has been called off" | "Please don't hold it."
  put_back     | "One of your meetings has been put back"   | "If you can't attend, bow out before it begins, or it will count."
}

// The screen that a message links to.
table screen_for(news: News) -> Str {
  :reported or :dismissed or :entered => "reports"
  else                                => "meetings"
}

News is Json { is_saved = true }

data Letter { recipient_id: Text, news: News }

Letter is Json { is_saved = true }

// A queue's jobs go in any order, so this has only one letter at a time for each person.
data Letters {}

Letters is jobs.Queue {
  name = "news"
  Value = Letter
}

// What's waiting behind that letter, by its recipient's id and its place in their line.
pub type Outbox = store.Table<(Text, Int), News>

// Queues a message to each of these people, apart from whoever is making the change.
pub fn tell(edit outbox: Outbox, edit tx: Tx, recipient_ids: [Text], news: News) {
  for recipient_id in recipient_ids {
    if recipient_id == tx.user_id { continue }
    last = outbox.all().under(recipient_id).reversed().limit(1).keys().first()?.1 else 0
    outbox.insert((recipient_id, last + 1), news)
    queue_next(edit outbox, edit tx, recipient_id)
  }
}

// The same, for these people and every clerk.
pub fn tell_with_clerks(edit outbox: Outbox, edit tx: Tx, recipient_ids: [Text], news: News) {
  clerks = tx.members.list().items.filter(member => member.role >= Role.clerk.rank())
  everyone = Set.of(recipient_ids + clerks.map(clerk => copy clerk.id)).keys()
  tell(edit outbox, edit tx, everyone, news)
}

fn queue_next(edit outbox: Outbox, edit tx: Tx, recipient_id: Str) {
  if Letters {}.count_for(tx, recipient_id) > 0 { return }
  [(key, news)] = outbox.all().under(recipient_id).limit(1).to_list() else return
  outbox.remove(key)
  Letters {}.add(edit tx, recipient_id, Letter { recipient_id, news })
}

// Sends what's queued until the server stops. account_mail logs what's wrong with the settings.
pub fn send_queued() {
  (mailer, site_url) = mail_settings.for_links() catch _ { return }

  // If the queue gave up on a letter, it wouldn't go on to the next. So `send` drops one itself.
  Letters {}.run(
    database,
    :one_peer,
    job => send(mailer, site_url, job),
    (db, tx, letter, _) => queue_next(edit db.outbox, edit tx, letter.recipient_id),
    options: jobs.Options { give_up: :not_ever },
  )
}

const longest_try = 72h

// If this fails, it's called again later.
fn send(mailer: Mailer, site_url: Href, job: jobs.Job<Letter>) {
  member = database.members().get(job.value.recipient_id) else return
  if member.disabled { return }
  address = smtp.Address.parse_international(member.name)
    else return log_dropped(job, error.other("bad address"))
  link: Href = "{site_url}/{screen_for(job.value.news)}"
  message = smtp.Mail {
    sender: smtp.Mailbox { name: "School board meeting book", address: mailer.sender },
    to: [smtp.Mailbox { name: "", address }],
    subject: job.value.news.subject,
    text: "{job.value.news.subject}. {job.value.news.advice}\n\n{link}\n",
  }

  with mail.Transport = mailer.relay {
    verdict = mail.try_send(job.idempotency_key, message)
    if verdict is :give_up(refusal, _) { return log_dropped(job, refusal) }
    jobs.require_sent(verdict) catch failure {
      if job.earlier_tries == 0 or Clock.now() < job.added_at + longest_try { fail failure }
      log_dropped(job, failure)
    }
  }
}

fn log_dropped(job: jobs.Job<Letter>, reason: error.Error) {
  logging.error("gave up on the mail {job.idempotency_key} in news: {reason}")
}
