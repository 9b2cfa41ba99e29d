import test_tabs { open_tab }
import server/scenarios { anonymous }
import ./account
import ./main { play }
import ./helpers/accounts { joined }
import ./helpers/mailbag { watch_mail }
import ./helpers/screens { sign_in_by_form }

test "a mailed link replaces a forgotten password, and works once" with scenarios, test_tabs {
  play(() => {
    (old_session, tab, mail) = (joined("ann"), open_tab("/"), watch_mail())
    tab.click("Forgot your password?")
    tab.type("Email", "ann@example.com")
    tab.click("Send a link")
    code = mail.code_for("ann")

    tab.visit("/reset#{code}")
    tab.type("Password", "another-password")
    tab.click("Set password")
    tab.click("Sign in with it")
    sign_in_by_form(tab, "ann", "another-password")
    expect tab.is_visible("Sign out")
    expect old_session.send(Server.account.me()) fails e and e.kind is :signed_out
    expect anonymous().send(Server.reset.set_password(code, "a-third-password")) fails _
  })
}
