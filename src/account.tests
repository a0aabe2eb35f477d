import test_tabs { css, open_tab }
import server/scenarios { anonymous, checkpoint, wait }
import ./main { play }
import ./people
import ./helpers/screens { sign_in_by_form }
import ./helpers/users { joined, signed_in }

test "signing in takes the right password, which its owner can change" with scenarios, test_tabs {
  play(() => {
    (_, tab) = (joined("ann"), open_tab("/"))
    sign_in_by_form(tab, "ann", "a-wrong-one")
    expect tab.is_visible("Those details don't match an account.")
    sign_in_by_form(tab, "ann", "a-password")
    tab.visit("/account")
    tab.type("Current password", "a-password")
    tab.type("New password", "another-password")
    tab.click("Change password")
    expect tab.is_visible("Your password has been changed.")
  })
}

test "a student can't sign up, even by a hand-made request" with scenarios {
  play(() => {
    since = checkpoint()
    details = `"name": "Priya", "email": "priya@example.com", "password": "a-password"`
    code = each("", `, "code": ""`, `, "code": "123456"`)
    reply = anonymous().post("/_calls/account/join", "\{{details}{code}}")

    // This is how Stet refuses a call that the server doesn't have.
    expect reply.status() == 400 and reply.contains("out_of_date")
    wait(1m)
    expect since.outgoing_calls("MAIL priya@example.com").is_empty()
    expect anonymous().send(Server.account.sign_in("priya@example.com", "a-password")) fails _
    expect signed_in("admin").send(Server.people.list()).map(it => copy it.name)
      == ["Department head"]
  })
}

test "a head chooses the name that colleagues see" with scenarios, test_tabs {
  play(() => {
    tab = signed_in("admin").open_tab("/account")
    tab.type("Your name", "Ms Okafor")
    tab.click("Change name")
    expect tab.has_text(css(".account-menu"), "Ms Okafor")
  })
}
