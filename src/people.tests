import tasks
import test_tabs { css, open_tab }
import server/scenarios { anonymous, becomes_true, start }
import ./board
import ./main { play }
import ./people
import ./reset
import ./topics
import ./helpers/accounts { id_of, invited, joined, signed_in }
import ./helpers/book { seat, titled }
import ./helpers/mailbag { watch_mail }
import ./helpers/screens { join_by_form }

with scenarios

test "the clerk invites someone, appoints them, demotes them, and disables them" with test_tabs {
  play(() => {
    (office, mail) = (signed_in("clerk").open_tab("/"), watch_mail())
    office.click("People")
    office.click("Invite someone")
    office.type("Their name", "ann")
    office.type("Their email", "ann@example.com")
    office.click("Invite")
    anonymous().send(Server.reset.set_password(mail.code_for("ann"), "a-password"))

    ann = signed_in("ann")
    office.click("Actions for ann")
    office.click("Appoint as clerk")
    expect ann.send(Server.people.list()).size == 2
    office.click("Actions for ann")
    office.click("Remove as clerk")
    expect ann.send(Server.people.list()) fails e and e.kind is :forbidden
    office.click("Actions for ann")
    office.click("Disable")
    expect ann.send(Server.people.list()) fails e and e.kind is :signed_out
  })
}

test "a clerk can disable another, even the first, but not themselves" {
  play(() => {
    ((ann, ann_id), first) = (invited("ann"), signed_in("clerk"))
    first.send(Server.people.set_clerk(ann_id, true))
    ann.send(Server.people.set_disabled(id_of(ann, "clerk"), true))
    expect first.send(Server.people.list()) fails e and e.kind is :signed_out
    expect ann.send(Server.people.set_disabled(ann_id, true)) fails e and e.kind is :forbidden
  })
}

test "if two clerks demote or disable each other at once, one is left" {
  is_disabling = each(false, true)
  play(() => {
    ((ann, ann_id), first) = (invited("ann"), signed_in("clerk"))
    first.send(Server.people.set_clerk(ann_id, true))
    rivals = [(copy first, ann_id), (ann, id_of(first, "clerk"))]
    _ = simulate(only: [], () => tasks.map(rivals, ((clerk, other_id)) => {
      if is_disabling {
        return clerk.post_call(Server.people.set_disabled(other_id, true))
      }

      clerk.post_call(Server.people.set_clerk(other_id, false))
    }))

    expect rivals.count(((clerk, _)) => clerk.post_call(Server.people.list()).status() == 200) == 1
  })
}

test "someone who joins waits, and their page opens when the clerk lets them in" with test_tabs {
  play(() => {
    newcomer = open_tab("/")
    join_by_form(newcomer, "pat")
    expect newcomer.is_visible("The clerk will let you in")

    office = signed_in("clerk").open_tab("/people")
    office.click("Let in pat@example.com")
    expect office.texts(css("tbody td:nth-child(3)")) == ["Clerk", "Parent"]
    expect becomes_true(15s, () => newcomer.is_visible(css("h1", text: "Topics")))
  })
}

test "someone who is turned away can't sign in, and a newcomer can't be made clerk" with test_tabs {
  play(() => {
    (clerk, mal) = (signed_in("clerk"), joined("mal"))
    expect clerk.send(Server.people.set_clerk(id_of(clerk, "mal"), true)) fails e
      and e.message == "Let them in first."
    expect mal.send(Server.people.let_in(id_of(clerk, "mal"))) fails e and e.kind is :forbidden
    clerk.open_tab("/people").click("Turn away mal@example.com")
    expect mal.send(Server.account.me()) fails e and e.kind is :signed_out
  })
}

test "two people can't be let in under one name until the clerk renames one" with test_tabs {
  play(() => {
    (clerk, _) = (signed_in("clerk"), joined("pat"))
    clerk.send(Server.people.invite("PAT", "patricia@example.com"))
    expect clerk.send(Server.people.invite("Pat ", "pat2@example.com")) fails e
      and e.message.starts_with("patricia@example.com already goes by")

    office = clerk.open_tab("/people")
    office.click("Let in pat@example.com")
    expect office.has_text(css("body"), "patricia@example.com already goes by pat.")
    office.click("Rename pat@example.com")
    office.type("Name", "Pat Lee")
    office.click("Save")
    office.click("Let in pat@example.com")
    expect office.texts(css("tbody td:nth-child(4)")) == ["Active", "Invited", "Active"]
    expect clerk.send(Server.people.rename(id_of(clerk, "pat"), Edit.of("Pat Lee", "Pat"))) fails _
  })
}

test "a name that only differs by a no-break or a zero-width space is taken" {
  play(() => {
    twin: UserName = each("Board\u{a0}Clerk", "Board Clerk\u{200b}")
    expect signed_in("clerk").send(Server.people.invite(twin, "mal@example.com")) fails e
      and e.message.starts_with("clerk@example.com already goes by")
  })
}

test "inviting someone else at an invited address doesn't give them that person's seat" {
  play(() => {
    clerk = signed_in("clerk")
    clerk.send(Server.people.invite("Ann Lee", "lees@example.com"))
    seat(clerk, ["lees"])
    expect clerk.send(Server.people.invite("Zed Lee", "lees@example.com")) fails e
      and e.message.starts_with("Ann Lee has already been invited at that address.")
    expect clerk.send(Server.board.roster()).members.map(it => copy it.name) == ["Ann Lee"]
  })
}

test "a clerk whom a new ADMIN_EMAIL adds doesn't share the first one's name" {
  play(() => {
    for deputy in ["second", "third"] { start(["ADMIN_EMAIL={deputy}@example.com"]) }
    expect signed_in("third").send(Server.people.list()).map(it => copy it.name)
      == ["Board Clerk", "Board Clerk 2", "Board Clerk 3"]
  })
}

test "the clerk's first screen says what's left to set up, and who is waiting" with test_tabs {
  play(() => {
    clerk = signed_in("clerk")
    tab = clerk.open_tab("/")
    expect (tab.count(css(".steps li")), tab.count(css(".steps .done"))) == (3, 0)

    _ = (invited("ann"), joined("pat"), joined("rae"))
    seat(clerk, ["ann"])
    expect becomes_true(5s, () => tab.is_visible("2 people are waiting"))
    expect tab.count(css(".steps .done")) == 2
    _ = clerk.send(Server.topics.add(titled("Bus routes")))
    expect becomes_true(5s, () => tab.count(css(".steps")) == 0)
  })
}
