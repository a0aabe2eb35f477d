// Questions and answers that have invisible characters in them. The server saves them as they're
// sent, as it always has, so these are also entries that are already in a guide.
import test_tabs { css }
import server/scenarios
import ./account { joined, signed_in }
import ./also_right { marks }
import ./main { play }
import ./misunderstandings { add_misunderstanding }
import ./questions { add_question }
import ./right_answers { adding }
import ./several_wrong { record }

with scenarios, test_tabs

test "a key that's graded as 21 is shown as 21" {
  play(() => {
    (head, ann) = (signed_in("admin"), joined("ann"))
    id = add_question(ann, "Half of 24", "\u{202e}21")
    tab = head.open_tab("/approvals")
    expect tab.texts(css(".answer")) == ["21"]
    tab.click("Approve Half of 24")
    for address in ["/questions", "/questions/{id}"] {
      tab.visit(address)
      expect tab.texts(css(".answer")) == ["21"]
    }

    expect marks(tab, ["21", "12"]) == ["right", "wrong"] and tab.texts(css(".key .math")) == ["21"]
  })
}

test "so is a wrong answer, and one that's also right" {
  play(() => {
    (head, ann) = (signed_in("admin"), joined("ann"))
    id = add_question(head, "Half of 24", "12")
    record(ann, id, add_misunderstanding(head, "A"), ["\u{202e}21"])
    _ = ann.send(adding(id, "\u{200f}13 - 1"))
    expect head.open_tab("/approvals").texts(css(".answer")) == ["12", "21", "12", "13 - 1"]
    expect head.open_tab("/questions/{id}").texts(css(".answer")) == ["12", "13 - 1", "21"]
  })
}
