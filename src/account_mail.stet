// The mail that shows that an address is someone's: a code to join or to change to it, and a link
// to choose a password. An address is also told when its account leaves it.
import calls
import error
import logging
import smtp
import server/backend { Tx }
import server/email_codes
import server/jobs
import server/mail
import server/members
import server/password_reset
import ./mail_settings { Mailer }
import ./state

// Keeps someone from waiting for a mail that can't come.
pub fn check_can_send() {
  _ = mail_settings.for_links() catch _ { fail calls.forbidden("This site can't send email yet.") }
}

// Sends the codes until the server stops. `send_links` logs what's wrong with the settings.
pub fn send_codes<D: email_codes.Database>(database: D) {
  (mailer, _) = mail_settings.for_links() catch _ { return }
  email_codes.send_codes(database, (address, code) => send_code(mailer, address, code))
}

// If this fails, it's called again later.
fn send_code(mailer: Mailer, address: smtp.Address, code: Str) {
  message = smtp.Mail {
    sender: smtp.Mailbox { name: "", address: mailer.sender },
    to: [smtp.Mailbox { name: "", address }],
    subject: "Your code to confirm this address",
    text: "{code}\n\nEnter that code within an hour. {closing}",
  }

  with mail.Transport = mailer.relay { jobs.require_sent(mail.try_send("", message)) }
}

// Each job holds an address that an account has left.
data OldAddresses {}

OldAddresses is jobs.Queue { name = "old_addresses" }

// Someone who has stolen a password could take the account by changing its address.
pub fn tell_old_address(edit tx: Tx, user_id: Str, old_email: Str) {
  OldAddresses {}.add(edit tx, user_id, old_email)
}

// Sends those until the server stops.
pub fn send_to_old_addresses() {
  (mailer, _) = mail_settings.for_links() catch _ { return }
  OldAddresses {}.run_calls(state.database, :one_peer, job => send_to_old_address(mailer, job))
}

// If this fails, it's called again later.
fn send_to_old_address(mailer: Mailer, job: jobs.Job<Text>) {
  address =
    smtp.Address.parse_international(job.value) else fail jobs.give_up(error.other("bad address"))
  message = smtp.Mail {
    sender: smtp.Mailbox { name: "School board meeting book", address: mailer.sender },
    to: [smtp.Mailbox { name: "", address }],
    subject: "Your email address has been changed",
    text: "Your account now has another email address. If you didn't change it, tell the clerk at once.\n",
  }

  with mail.Transport = mailer.relay {
    jobs.require_sent(mail.try_send(job.idempotency_key, message))
  }
}

// Sends the links to choose a password until the server stops.
pub fn send_links<D: members.Database>(database: D) {
  (mailer, site_url) = mail_settings.for_links() catch e {
    logging.warn("nobody can join, be invited or reset a password, since mail can't be sent: {e}")
    return
  }

  with mail.Transport = mailer.relay {
    password_reset.mail_codes(
      mailer.sender.as_str(),
      database,
      code => link_text(site_url, code, "an hour"),
      subject: "Reset your password",
      invitation_text: code => link_text(site_url, code, "a week of being invited"),
      invitation_subject: "You're invited to the school board's meeting book",
    )
  }
}

// A browser doesn't send what follows the # to any server, so the code stays out of access logs.
fn link_text(site_url: Href, code: Str, limit: Str) -> Text {
  link: Href = "{site_url}/reset#{code}"
  "{link}\n\nTo choose a password, open that link within {limit}. {closing}"
}

const closing = "If you didn't expect this email, ignore it.\n"
