import test_tabs { css }
import server/scenarios { TestClient }
import ./account { joined, signed_in }
import ./main { play }
import ./approved

// Signs the head in, and loads the starter set.
pub fn stocked() -> TestClient {
  head = signed_in("admin")
  head.send(Server.starter_set.load())
  head
}

// Returns the id of an approved question.
pub fn id_of(teacher: TestClient, prompt: Str) -> Text {
  questions = teacher.send(Server.approved.whole_guide()).questions
  questions.first_where(question => question.wording.prompt == prompt)?.id else panic("not listed")
}

test "only a head can load the starter set, and only once" with scenarios, test_tabs {
  play(() => {
    (head, ann) = (signed_in("admin"), joined("ann"))
    expect not ann.open_tab("/").is_visible("Load the starter set")
    expect ann.send(Server.starter_set.load()) fails e and e.kind is :forbidden

    tab = head.open_tab("/")
    tab.click("Load the starter set")
    expect not tab.is_visible("Load the starter set")
    expect tab.texts(css(".quizzes h3")) == ["Fractions check-in", "Powers and brackets"]
    expect tab.texts(css(".quizzes .badge")) == ["2 blind spots"]
    expect tab.texts(css(".topics a")) == [
      "Algebra 3 questions",
      "Decimals 2 questions",
      "Fractions 7 questions",
      "Order of operations 2 questions",
      "Powers 2 questions",
    ]
    expect head.send(Server.starter_set.load()) fails e and e.message.contains("an empty guide")
    expect ann.open_tab("/questions").count(css("tbody tr")) == 16
    expect ann.open_tab("/misunderstandings").count(css("tbody tr")) == 15
  })
}
