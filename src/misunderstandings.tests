import test_tabs { css }
import server/scenarios { anonymous, kill, start }
import ./account { joined }
import ./main { play }

pub fn description(name: Str) -> Description {
  Description { name, topic: "Fractions", method: "How a student works it out." }
}

test "a teacher adds a misunderstanding, and a colleague sees it" with scenarios, test_tabs {
  play(() => {
    (ann, bo) = (joined("ann").open_tab("/misunderstandings"), joined("bo"))
    ann.click("Add a misunderstanding")
    ann.type("Name", "Adds across")
    ann.type("Topic", "Fractions")
    ann.type("What the student does", "Adds the tops, and then the bottoms.")
    ann.click("Add")
    expect bo.open_tab("/misunderstandings").texts(css("tbody strong")) == ["Adds across"]
  })
}

test "two misunderstandings can't share a name, however it's capitalized" with scenarios {
  play(() => {
    ann = joined("ann")
    _ = ann.send(Server.misunderstandings.add(description("Adds across")))
    expect ann.send(Server.misunderstandings.add(description(" adds  ACROSS"))) fails e
      and e.message == "The guide already has a misunderstanding with that name."
  })
}

test "an addition that's sent again after a crash is saved once" with scenarios {
  play(() => {
    ann = joined("ann")
    same_call = ann.with_header("idempotency-key", "first")
    _ = same_call.send(Server.misunderstandings.add(description("Adds across")))
    kill()
    start([])
    _ = same_call.send(Server.misunderstandings.add(description("Adds across")))
    expect ann.send(Server.misunderstandings.list()).size == 1
    expect anonymous().send(Server.misunderstandings.list()) fails e and e.kind is :signed_out
  })
}
