import test_tabs
import server/scenarios { TestClient, anonymous, checkpoint }
import ./account { mailed_code, signed_in }
import ./main { play }
import ./people
import ./reset

with scenarios

// Returns a member whom the clerk has invited, and their account's id.
pub fn invited(name: Str) -> (TestClient, Text) {
  (clerk, since) = (signed_in("clerk"), checkpoint())
  clerk.send(Server.people.invite(name, "{name}@example.com"))
  anonymous().send(Server.reset.set_password(mailed_code(name, since), "a-password"))
  (signed_in(name), id_of(clerk, name))
}

pub fn id_of(clerk: TestClient, name: Str) -> Text {
  everyone = clerk.send(Server.people.list())
  copy (everyone.first_where(it => it.email == "{name}@example.com") else panic("not listed")).id
}

test "the clerk invites someone, appoints them, demotes them, and disables them" with test_tabs {
  play(() => {
    (office, since) = (signed_in("clerk").open_tab("/"), checkpoint())
    office.click("People")
    office.type("Their name", "ann")
    office.type("Their email", "ann@example.com")
    office.click("Invite")
    anonymous().send(Server.reset.set_password(mailed_code("ann", since), "a-password"))

    ann = signed_in("ann")
    office.click("Make ann@example.com clerk")
    expect ann.send(Server.people.list()).size == 2
    office.click("Make ann@example.com member")
    expect ann.send(Server.people.list()) fails e and e.kind is :forbidden
    office.click("Disable ann@example.com")
    expect ann.send(Server.people.list()) fails e and e.kind is :signed_out
  })
}

test "a clerk can disable another, even the first, but not themselves" {
  play(() => {
    ((ann, ann_id), first) = (invited("ann"), signed_in("clerk"))
    first.send(Server.people.set_role(ann_id, :clerk))
    ann.send(Server.people.set_disabled(id_of(ann, "clerk"), true))
    expect first.send(Server.people.list()) fails e and e.kind is :signed_out
    expect ann.send(Server.people.set_disabled(ann_id, true)) fails e and e.kind is :forbidden
  })
}
