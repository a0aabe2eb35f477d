import test_tabs { css }
import server/scenarios
import ./main { play }
import ./helpers/users { joined, signed_in }

test "only a head can load the starter set, and only once" with scenarios, test_tabs {
  play(() => {
    (head, ann) = (signed_in("admin"), joined("ann"))
    expect not ann.open_tab("/").is_visible("Load the starter set")
    expect ann.send(Server.starter_set.load()) fails e and e.kind is :forbidden

    tab = head.open_tab("/")
    tab.click("Load the starter set")
    expect not tab.is_visible("Load the starter set")
    expect tab.texts(css(".quizzes h3")) == ["Fractions check-in", "Powers and brackets"]
    expect tab.texts(css(".quizzes .badge")) == ["2 blind spots"]
    expect tab.texts(css(".topics a")) == [
      "Algebra 3 questions",
      "Decimals 2 questions",
      "Fractions 7 questions",
      "Order of operations 2 questions",
      "Powers 2 questions",
    ]
    expect head.send(Server.starter_set.load()) fails e and e.message.contains("an empty guide")
    expect ann.open_tab("/questions").count(css("tbody tr")) == 16
    expect ann.open_tab("/misunderstandings").count(css("tbody tr")) == 15
  })
}
