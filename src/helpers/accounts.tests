// Getting a client for someone. Everyone's password is "a-password".
import server/scenarios { Reply, TestClient, anonymous, as_user, wait }
import ../account
import ../people
import ../reset
import ./mailbag { watch_mail }

// `Server.FILE.NAME(…)` makes the call that the page would. A client's `send` sends it and returns
// the result, or fails as it would on the page. `post_call` returns the whole reply.
pub fn joined(name: Str) -> TestClient {
  mail = watch_mail()
  _ = post_join(name, none)
  as_user(name).with_login(post_join(name, mail.code_for(name)))
}

pub fn post_join(name: Str, code: Text?) -> Reply {
  anonymous().post_call(Server.account.join(name, "{name}@example.com", "a-password", code))
}

// The settings in `play` add a clerk, who is `signed_in("clerk")`.
pub fn signed_in(name: Str) -> TestClient {
  signing_in = Server.account.sign_in("{name}@example.com", "a-password")
  as_user(name).with_login(anonymous().post_call(signing_in))
}

// Returns a member whom the clerk has invited, and their account's id.
pub fn invited(name: Str) -> (TestClient, Text) {
  (clerk, mail) = (signed_in("clerk"), watch_mail())
  clerk.send(Server.people.invite(name, "{name}@example.com"))
  anonymous().send(Server.reset.set_password(mail.code_for(name), "a-password"))
  (signed_in(name), id_of(clerk, name))
}

pub fn id_of(clerk: TestClient, name: Str) -> Text {
  everyone = clerk.send(Server.people.list())
  copy (everyone.first_where(it => it.email == "{name}@example.com") else panic("not listed")).id
}

pub fn change_email(member: TestClient, mailbox: Str) {
  wait(1s)  // so that no earlier mail is taken for the code
  (email, mail) = ("{mailbox}@example.com", watch_mail())
  member.send(Server.account.change_email(email, "a-password", none))
  member.send(Server.account.change_email(email, "a-password", mail.code_for(mailbox)))
}
