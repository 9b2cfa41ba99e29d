// Reading the mail that a scene sends. A person's mailbox is their name at example.com.
import server/scenarios { Checkpoint, OutgoingCall, becomes_true, checkpoint, last_as_reply }

pub data Mail { mailbox: Text, id: Text, subject: Text, lines: List<Text> }

fn Mail.new(sent: OutgoingCall) -> Mail {
  address = sent.text.strip_prefix("MAIL ") else panic("it's a mail")
  Mail {
    mailbox: address.cut('@').0,
    id: sent.header("message-id"),
    subject: sent.header("subject"),
    lines: last_as_reply([sent]).body.lines().map(line => Text(line)),
  }
}

// Has each mail that the relay takes from when it's made, in order.
pub type Mailbag { since: Checkpoint }

pub fn watch_mail() -> Mailbag { Mailbag { since: checkpoint() } }

pub fn Mailbag.all(self) -> List<Mail> { @since.outgoing_calls("MAIL").map(sent => Mail(sent)) }

pub fn Mailbag.to(self, name: Str) -> List<Mail> {
  @since.outgoing_calls("MAIL {name.lower_ascii()}@example.com").map(sent => Mail(sent))
}

pub fn Mailbag.subjects_to(self, name: Str) -> List<Text> { @to(name).map(it => copy it.subject) }

pub fn Mailbag.first_lines_to(self, name: Str) -> List<Text> {
  @to(name).map(it => copy it.lines[0])
}

// Waits for a mail to them, and returns the code in the newest. That starts with the code, or with
// a link that ends in it.
pub fn Mailbag.code_for(self, name: Str) -> Text {
  expect becomes_true(20s, () => not @to(name).is_empty())
  line = @first_lines_to(name).last() else never
  Text(line.cut('#').1 else line)
}

pub const entered_mail = "A report has been entered. It's now in the meeting book."
