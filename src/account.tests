// Scenes get their users from `joined` and `signed_in`, and from people.tests.
import test_tabs { BrowserTab, css, open_tab }
import server/scenarios {
  Checkpoint, Reply, TestClient, anonymous, as_user, becomes_true, checkpoint, last_as_reply, wait,
}
import ./main { play }
import ./people { invited }

// `Server.FILE.NAME(…)` makes the call that the page would. A client's `send` sends it and returns
// the result, or fails as it would on the page. `post_call` returns the whole reply.
pub fn joined(name: Str) -> TestClient { invited(name).0 }

// Returns the code in the newest mail to them, which starts with a link that ends in it.
pub fn mailed_code(name: Str, since: Checkpoint) -> Text {
  to_them: Text = "MAIL {name.lower_ascii()}@example.com"
  expect becomes_true(20s, () => not since.outgoing_calls(to_them).is_empty())
  line = copy last_as_reply(since.outgoing_calls(to_them)).body.lines()[0]
  Text(line.cut('#').1 else panic("no link"))
}

// The settings in `play` add a head, who is `signed_in("admin")`.
pub fn signed_in(name: Str) -> TestClient {
  signing_in = Server.account.sign_in("{name}@example.com", "a-password")
  as_user(name).with_login(anonymous().post_call(signing_in))
}

pub fn sign_in_by_form(tab: BrowserTab, name: Str, password: Str) {
  tab.type("Email", "{name}@example.com")
  tab.type("Password", password)
  tab.click("Sign in")
}

test "signing in takes the right password, which its owner can change" with scenarios, test_tabs {
  play(() => {
    (_, tab) = (joined("ann"), open_tab("/"))
    sign_in_by_form(tab, "ann", "a-wrong-one")
    expect tab.is_visible("Those details don't match an account.")
    sign_in_by_form(tab, "ann", "a-password")
    tab.visit("/account")
    tab.type("Current password", "a-password")
    tab.type("New password", "another-password")
    tab.click("Change password")
    expect tab.is_visible("Your password has been changed.")
  })
}

test "a student can't sign up, even by a hand-made request" with scenarios {
  play(() => {
    since = checkpoint()
    details = `"name": "Priya", "email": "priya@example.com", "password": "a-password"`
    code = each("", `, "code": ""`, `, "code": "123456"`)
    reply = anonymous().post("/_calls/account/join", "\{{details}{code}}")

    // This is how Stet refuses a call that the server doesn't have.
    expect reply.status() == 400 and reply.contains("out_of_date")
    wait(1m)
    expect since.outgoing_calls("MAIL priya@example.com").is_empty()
    expect anonymous().send(Server.account.sign_in("priya@example.com", "a-password")) fails _
    expect signed_in("admin").send(Server.people.list()).map(it => copy it.name)
      == ["Department head"]
  })
}

test "a head chooses the name that colleagues see" with scenarios, test_tabs {
  play(() => {
    tab = signed_in("admin").open_tab("/account")
    tab.type("Your name", "Ms Okafor")
    tab.click("Change name")
    expect tab.has_text(css(".account-menu"), "Ms Okafor")
  })
}
