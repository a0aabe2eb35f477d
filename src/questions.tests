import test_tabs { css }
import server/scenarios
import ./main { play }
import ./helpers/users { joined, signed_in }
import ./helpers/writing { add_question, change_question, page_of }

test "a teacher adds a question, under a topic that's in use" with scenarios, test_tabs {
  play(() => {
    _ = add_question(signed_in("admin"), "1/2 + 1/3", "5/6")
    tab = joined("ann").open_tab("/questions")
    tab.click("Add a question")
    tab.type("Question", "Simplify 6/8")
    tab.type("Right answer", "3/4")
    tab.click("As written")
    tab.click("Add")
    expect tab.is_visible("Enter a topic of up to 40 characters.")
    tab.type(css("#topic"), "fra")
    tab.click(css("[role=option]", text: "Fractions"))
    tab.click("Add")
    expect tab.texts(css("h1")) == ["Simplify 6/8"] and tab.texts(css(".answer")) == ["3/4"]
    expect tab.is_visible("Answers are compared as written.")

    tab.visit("/questions")
    expect tab.texts(css("tbody td")) == [
      "1/2 + 1/3", "5/6", "Fractions", "0", "", "Approved", "Simplify 6/8", "3/4", "Fractions", "0",
      "", "Waiting",
    ]
  })
}

test "a question gets a new version when its wording changes, and only then" with scenarios {
  play(() => {
    ann = joined("ann")
    id = add_question(ann, "1/2 + 1/3", "5/6")
    change_question(ann, id, details => details.topic = "Number")
    expect page_of(ann, id).question.version == 1
    change_question(ann, id, details => details.wording.prompt = "1/2 + 1/4")
    change_question(ann, id, details => details.wording.right_answer = "3/4")
    change_question(ann, id, details => details.wording.matching = :as_written)
    expect page_of(ann, id).question.version == 4
  })
}

test "only its author or a head can change or delete a question" with scenarios, test_tabs {
  play(() => {
    (ann, bo) = (joined("ann"), joined("bo"))
    id = add_question(ann, "1/2 + 1/3", "5/6")
    expect not bo.open_tab("/questions/{id}").is_visible("Edit")
    expect change_question(bo, id, details => details.topic = "Mine") fails e
      and e.kind is :forbidden
    deleting = Server.questions.delete(Seen.of(page_of(bo, id).question))
    expect bo.send(deleting) fails e and e.kind is :forbidden

    tab = signed_in("admin").open_tab("/questions/{id}")
    tab.click("Delete")
    tab.click("Delete it")
    expect ann.open_tab("/questions/{id}").is_visible("That question isn't in the guide any more.")
  })
}

test "an edit doesn't overwrite one that was made meanwhile" with scenarios, test_tabs {
  play(() => {
    ann = joined("ann")
    id = add_question(ann, "1/2 + 1/3", "5/6")
    tab = ann.open_tab("/questions/{id}")
    tab.click("Edit")
    tab.type("Question", "1/3 + 1/2")
    change_question(signed_in("admin"), id, details => details.wording.prompt = "Add 1/2 and 1/3")
    tab.click("Save")
    expect tab.has_text(css("dialog"), "This changed to “Add 1/2 and 1/3” while you were editing")
    expect page_of(ann, id).question.details.wording.prompt == "Add 1/2 and 1/3"
  })
}
