// Changing one's email address.
import tasks
import test_tabs { BrowserTab, css }
import server/scenarios { anonymous, kill, start, wait }
import ./account
import ./main { play }
import ./people
import ./reset
import ./helpers/accounts { change_email, joined, signed_in }
import ./helpers/mailbag { watch_mail }
import ./helpers/town { next_week, town }

with scenarios

fn ask_for_code(tab: BrowserTab, email: Str, password: Str = "a-password") {
  tab.type("New email", email)
  tab.type("Your password", password)
  tab.click("Send a code")
}

fn enter_code(tab: BrowserTab, code: Str) {
  tab.type("Code", code)
  tab.click("Change email")
}

fn can_sign_in(mailbox: Str) -> Bool {
  anonymous().post_call(Server.account.sign_in("{mailbox}@example.com", "a-password")).status()
    < 300
}

test "a board member who needs a new address keeps her name, her seat and her chains"
    with test_tabs {
  play(() => {
    here = town()
    here.book("Ann Bob", hours: 1)
    wait(2h)
    (tab, mail) = (here.join("Ann").open_tab("/account"), watch_mail())
    ask_for_code(tab, "ann.lee@example.com")
    enter_code(tab, mail.code_for("ann.lee"))
    expect tab.is_visible("Your email address has been changed.")
    expect tab.texts(css("#email")) == ["ann.lee@example.com"]
    wait(1m)
    expect mail.first_lines_to("ann")[0].starts_with("Your account now has another email address.")

    expect not can_sign_in("ann")
    expect here.clerk.open_tab("/people").texts(css("tbody tr:first-child td"))[1..4]
      == ["ann.lee@example.com", "Board member", "Active"]
    ann = signed_in("ann.lee")
    expect ann.send(Server.account.me()).name == "Ann"
    expect here.ask(ann, "Ann Cy", hours: next_week) is :would_be_majority
  })
}

test "a wrong password, a wrong code or another account's address changes nothing" with test_tabs {
  play(() => {
    here = town()
    (ann, _) = (here.join("Ann"), here.join("Bob"))
    wait(1m)
    (tab, mail) = (ann.open_tab("/account"), watch_mail())
    ask_for_code(tab, "ann.lee@example.com", password: "a-wrong-one")
    expect tab.has_text(css("main"), "That isn't your password.") and not tab.is_visible("Code")

    ask_for_code(tab, "ann.lee@example.com")
    code = mail.code_for("ann.lee")
    enter_code(tab, " ")
    expect not tab.is_visible("Your email address has been changed.")
    enter_code(tab, "k7qm-2x9d-ht4b")
    expect tab.has_text(css("main"), "That code is wrong or has expired.")
    tab.type("Your password", "a-wrong-one")
    enter_code(tab, code)
    expect tab.has_text(css("main"), "That isn't your password.")

    // Bob has accepted his invitation, and Cy hasn't.
    other = each("bob", "BOB", "cy")
    tab.click("Start over")
    ask_for_code(tab, "{other}@example.com")
    enter_code(tab, code)
    expect tab.has_text(css("main"), "That code is wrong or has expired.")
    enter_code(tab, mail.code_for(other))
    expect tab.has_text(css("main"), "That email address already has an account.")

    wait(1m)
    expect ann.send(Server.account.own_email()) == "ann@example.com" and can_sign_in("ann")
    expect mail.to("ann").is_empty()
  })
}

test "mail and resets go by the new address, and a link to the old one stops working" {
  play(() => {
    here = town()
    ann = here.join("Ann")
    wait(1m)
    earlier = watch_mail()
    anonymous().send(Server.reset.send_link("ann@example.com"))
    old_link = earlier.code_for("ann")
    change_email(ann, "ann.lee")
    expect anonymous().send(Server.reset.set_password(old_link, "another-password")) fails _

    wait(20m)
    mail = watch_mail()
    here.book("Ann Pat")
    for email in ["ann@example.com", "ann.lee@example.com"] {
      anonymous().send(Server.reset.send_link(email))
    }

    wait(1m)
    expect mail.to("ann").is_empty()
    expect mail.to("ann.lee").size == 2
  })
}

test "the clerk keeps their role, and a restart doesn't add a clerk at their old address" {
  play(() => {
    change_email(signed_in("clerk"), "office")
    kill()
    start([])
    expect not can_sign_in("clerk")
    expect signed_in("office").send(Server.people.list()).map(it => copy it.email)
      == ["office@example.com"]
  })
}

test "a change whose reply is lost can be sent again" with test_tabs {
  play(() => {
    (tab, mail) = (joined("ann").open_tab("/account"), watch_mail())
    ask_for_code(tab, "ann.lee@example.com")
    code = mail.code_for("ann.lee")
    tab.set_network(:lost_reply(1))
    enter_code(tab, code)
    wait(45s)
    tab.click("Change email")
    wait(45s)
    expect tab.is_visible("Your email address has been changed.")
  })
}

test "of two people who ask for one address at once, just one gets it" {
  play(() => {
    (rivals, mail) = ([joined("ann"), joined("zed")], watch_mail())
    rivals[0].send(Server.account.change_email("lees@example.com", "a-password", none))
    change = Server.account.change_email("lees@example.com", "a-password", mail.code_for("lees"))
    _ = simulate(only: [], () => tasks.map(rivals, rival => rival.post_call(change)))
    addresses = rivals.map(rival => rival.send(Server.account.own_email()))
    expect addresses == ["lees@example.com", "zed@example.com"]
      or addresses == ["ann@example.com", "lees@example.com"]
  })
}
