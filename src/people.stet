// What the clerk does to people's accounts. Clerks can demote or disable each other, but not
// themselves, so one is always left.
//
// Nothing here sets a password or an address, since whoever can do that can sign in as anyone.
// People choose their own passwords, by a link that's mailed to them.
import calls { Edit }
import logging
import server/backend { After, Staff, Tx }
import server/members
import server/password_reset
import ../share/occasion { Occasion }
import ./account
import ./account { UserName }
import ./account_mail
import ./news_mail
import ./roles
import ./roles { Role }
import ./state { database, State }

// If the role went to whoever joined first, a stranger could take over a new server. If no clerk
// can sign in, a new ADMIN_EMAIL adds another, who can then disable the old ones.
pub fn add_first_clerk() {
  members.add_admin_from_env_with(
    "ADMIN_EMAIL",
    "ADMIN_PASSWORD",
    database,
    Role.clerk.rank(),
    (draft, clerk) => {
      draft.state.names.insert(clerk.id, unused_clerks_name(draft.state))
    },
  )

  if not database.members().list().items.any(member => roles.with_rank(member.role) is :clerk) {
    logging.warn("nobody can be let in until ADMIN_EMAIL and ADMIN_PASSWORD add a clerk")
  }
}

fn unused_clerks_name(db: State) -> UserName {
  names = db.names.all().values()
  var name = "Board Clerk", number = 1
  while names.any(taken => state.is_same_name(taken, name)) {
    number += 1
    name = "Board Clerk {number}"
  }

  UserName(name)
}

pub type Status = waiting | invited | active | disabled

pub data Account {
  key id: Text,
  name: UserName,
  email: Text,
  role: Role,
  status: Status,
  is_on_board: Bool,
}

export query list(_: Staff) -> List<Account> {
  db = database.state()
  database.members().list().items.map(member => Account {
    id: member.id,
    name: account.name_of(db, member.id),
    email: member.name,
    role: roles.with_rank(member.role),
    status: status_of(member),
    is_on_board: db.board.has(member.id),
  })
}

fn status_of(member: members.Member) -> Status {
  if member.disabled { return :disabled }
  if roles.with_rank(member.role) is :waiting { return :waiting }
  if member.invited { :invited } else { :active }
}

// Whether someone can be named in a meeting or seated on the board.
pub fn is_available(member: members.Member) -> Bool { status_of(member) is :invited | :active }

// Adds a member, and mails them a link. Until they've used it, inviting them again sends a new one.
// Checking the mail settings needs a port, which a transaction can't use. So this returns `After`,
// and Invitation's `save` is the transaction.
export mutation invite(
  _: Staff,
  name: UserName,
  email: Text,
  _occasion: Occasion = "",
) -> After<Invitation, ()> {
  account_mail.check_can_send()
  After(Invitation { name, email })
}

data Invitation { name: UserName, email: Text }

Invitation is backend.Change {
  fn save(self, staff: Staff, edit db: State, edit tx: Tx) {
    member = password_reset.invite(edit tx, @email, members.as_staff(staff), database)
    if not db.names.has(member.id) { db.names.insert(member.id, @name) }

    // Someone else at the same address would take over the first one's seat and meetings.
    invitee = account.name_of(db, member.id)
    if not state.is_same_name(invitee, @name) {
      fail calls.invalid(
        "{invitee} has already been invited at that address. Anyone else needs their own."
      )
    }

    admit(staff, db, edit tx, member.id)
  }
}

export mutation let_in(staff: Staff, edit db: State, edit tx: Tx, id: Text) {
  admit(staff, db, edit tx, id)
  news_mail.tell(edit db.outbox, edit tx, [id], :let_in)
}

fn admit(staff: Staff, db: State, edit tx: Tx, id: Str) {
  member = find(tx, id)
  check_name_is_free(db, tx, id, account.name_of(db, id))
  if roles.with_rank(member.role) is :waiting {
    members.set_role(edit tx, id, Role.member.rank(), members.as_staff(staff), database)
  }
}

export mutation rename(
  _: Staff,
  edit db: State,
  edit tx: Tx,
  id: Text,
  name: Edit<UserName>,
  _occasion: Occasion = "",
) -> UserName {
  _ = find(tx, id)
  new_name = name.over(account.name_of(db, id))
  check_name_is_free(db, tx, id, new_name)
  db.names.put(id, new_name)
  new_name
}

// People are picked for a meeting by name. If two had the same one, a link could be missed.
fn check_name_is_free(db: State, tx: Tx, id: Str, name: Str) {
  for other in tx.members.list().items {
    if other.id == id or roles.with_rank(other.role) is :waiting { continue }
    if state.is_same_name(account.name_of(db, other.id), name) {
      fail calls.invalid(
        "{other.name} already goes by {name}. If this is someone else, rename one of them."
      )
    }
  }
}

// Removes someone who hasn't accepted, which ends their link and frees their address. If they were
// invited again they'd be a new person, and their earlier meetings wouldn't link to their later.
export mutation withdraw(staff: Staff, edit db: State, edit tx: Tx, id: Text) {
  is_named =
    db.meetings.count_by(it => it.person, id) > 0 or db.reports.count_by(it => it.person, id) > 0
  if db.board.has(id) or is_named {
    fail calls.invalid(
      "They're on the board, or in a meeting or a report, so disable them instead."
    )
  }

  members.withdraw_invitation(edit tx, id, members.as_staff(staff), database)
}

export mutation set_clerk(staff: Staff, edit _db: State, edit tx: Tx, id: Text, is_clerk: Bool) {
  if roles.with_rank(find(tx, id).role) is :waiting { fail calls.invalid("Let them in first.") }
  role: Role = if is_clerk { :clerk } else { :member }
  members.set_role(edit tx, id, role.rank(), members.as_staff(staff), database)
}

// For someone who has left or is turned away. They can't sign in, and their meetings still count.
export mutation set_disabled(
  staff: Staff,
  edit _db: State,
  edit tx: Tx,
  id: Text,
  is_disabled: Bool,
  _occasion: Occasion = "",
) {
  if is_disabled {
    members.disable(edit tx, id, members.as_staff(staff), database)
  } else {
    members.enable(edit tx, id, members.as_staff(staff), database)
  }
}

fn find(tx: Tx, id: Str) -> members.Member {
  tx.members.get(id) else fail calls.not_found("That person no longer has an account.")
}
