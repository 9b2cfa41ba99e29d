import test_tabs { css, role }
import server/scenarios { TestClient }
import ./main { play }
import ./helpers/accounts { id_of, invited, joined, signed_in }
import ./helpers/book { seat }
import ./helpers/screens { pick }

with scenarios

fn invite_all(clerk: TestClient, names: [Str]) {
  for name in names { clerk.send(Server.people.invite(name, "{name}@example.com")) }
}

test "the clerk seats people who haven't yet accepted, and members see the limit" with test_tabs {
  play(() => {
    (clerk, (pat, _)) = (signed_in("clerk"), invited("pat"))
    invite_all(clerk, ["ann", "bob", "cy", "di"])
    office = clerk.open_tab("/board")
    expect office.is_visible("The clerk hasn't listed the board yet.")
    office.click("Change the board")
    pick(office, "Board members", ["di", "ann", "cy", "bob"])
    expect office.is_visible("A majority would be 3 of 4.")
    office.click("Save the board")

    tab = pat.open_tab("/board")
    expect tab.texts(css("main h3")) == ["ann", "bob", "cy", "di"]
    expect tab.has_text(css(".rule"), "A majority of this board is 3 of 4.")
    expect tab.has_text(css(".rule"), "at most 2 board members.")
    expect (tab.count(css(".seat")), tab.count(css(".seat.taken"))) == (4, 2)
    expect tab.count(css(".seat.tips:nth-child(3)")) == 1
    expect not tab.is_visible("Change the board")
  })
}

test "only the clerk changes the board, and only to people who have been let in" {
  play(() => {
    (clerk, (pat, pat_id), _) = (signed_in("clerk"), invited("pat"), joined("mal"))
    expect pat.send(Server.board.set([], Edit.of([], [pat_id]))) fails e
      and e.message == "Only the clerk can change the board."
    expect seat(clerk, ["mal"]) fails e and e.message.contains("doesn't have an active account")
    expect clerk.send(Server.board.set([], Edit.of([], ["nobody"]))) fails e and e.kind is :invalid
    expect pat.send(Server.board.directory()).map(it => copy it.name) == ["Board Clerk", "pat"]
  })
}

test "a change to the board from an old screen doesn't undo a newer one" {
  play(() => {
    clerk = signed_in("clerk")
    invite_all(clerk, ["ann", "bob"])
    seat(clerk, ["ann"])
    expect clerk.send(Server.board.set([], Edit.of([], [id_of(clerk, "bob")]))) fails e
      and e.code == "changed_elsewhere"
  })
}

test "a board member's invitation can't be deleted, and disabling them leaves their seat" {
  play(() => {
    clerk = signed_in("clerk")
    invite_all(clerk, ["ann", "bob", "cy"])
    seat(clerk, ["ann"])
    expect clerk.send(Server.people.withdraw(id_of(clerk, "ann"))) fails e
      and e.message.contains("disable them instead")
    clerk.send(Server.people.withdraw(id_of(clerk, "cy")))
    clerk.send(Server.people.set_disabled(id_of(clerk, "ann"), true))
    seat(clerk, ["ann", "bob"])
    expect clerk.send(Server.board.roster()).members.size == 2
  })
}
