// People are picked for a meeting by name, so a name has to stand for one person. This plays
// generated histories of all that can be done to an account, and checks the names after each step.
import calls { Edit }
import server/scenarios { TestClient, start }
import ./main { play }
import ./people { Account }
import ./state { UserName }
import ./helpers/accounts { joined, signed_in }

with scenarios

// Whoever joins goes by their mailbox's name. There are few of each, so that they often clash.
type Mailbox = ann | bob | cy
type Name = ann | loud_ann | bob | clerk

table spelling(name: Name) -> Str {
  :ann      => "ann"
  :loud_ann => "ANN"
  :bob      => "bob"
  :clerk    => "Board Clerk"
}

type Step =
  | invite(Name)
  | join
  | let_in
  | rename(Name)
  | withdraw
  | set_disabled(Bool)
  | start_as_admin

// A step may be refused. What matters is the names that it leaves.
fn perform(clerk: TestClient, mailbox: Mailbox, holder: Account?, step: Step) {
  email = "{mailbox.name}@example.com"
  reply = match (step, holder) {
    (:invite(name), _) => clerk.post_call(Server.people.invite(UserName(spelling(name)), email))
    (:join, none) => {
      _ = joined(mailbox.name)
      return
    }
    (:let_in, some(person)) => clerk.post_call(Server.people.let_in(person.id))
    (:rename(name), some(person)) => clerk.post_call(
      Server.people.rename(person.id, Edit.of(person.name, UserName(spelling(name))))
    )
    (:withdraw, some(person)) => clerk.post_call(Server.people.withdraw(person.id))
    (:set_disabled(is_disabled), some(person)) =>
      clerk.post_call(Server.people.set_disabled(person.id, is_disabled))
    (:start_as_admin, _) => {
      start(["ADMIN_EMAIL={email}"])
      return
    }
    else => return
  }

  expect reply.status() < 500
}

test "no two members share a name, and only a renaming changes one" (steps: List<(Mailbox, Step)>) {
  set_time_limit(5m)
  play(() => {
    clerk = signed_in("clerk")
    for (mailbox, step) in steps {
      before = clerk.send(Server.people.list())
      holder = before.first_where(it => it.email == "{mailbox.name}@example.com")
      perform(clerk, mailbox, holder, step)

      after = clerk.send(Server.people.list())
      names = after.filter(it => it.role is not :waiting).map(it => it.name.lower_ascii())
      expect Set.of(names).size == names.size
      for was in before {
        if step is :rename(_) and was.id == holder?.id { continue }
        expect after.all(now => now.id != was.id or now.name == was.name)
      }
    }
  })
}
