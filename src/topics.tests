import server/scenarios
import ./main { play }
import ./misunderstandings
import ./helpers/users { joined }
import ./helpers/writing { add_question, change_question, description, page_of }

test "a topic that's typed in another way is filed with the rest" with scenarios {
  play(() => {
    ann = joined("ann")
    sum = add_question(ann, "1/2 + 1/3", "5/6")
    change_question(ann, sum, details => details.topic = " FRACTIONS ")
    expect page_of(ann, sum).question.details.topic == "FRACTIONS"

    across = ann.send(Server.misunderstandings.add(description("Adds across")))
    expect ann.send(Server.misunderstandings.page(across)).misunderstanding.description.topic
      == "FRACTIONS"
    expect page_of(ann, add_question(ann, "1/2 + 1/4", "3/4")).question.details.topic == "FRACTIONS"
    expect ann.send(Server.topics.list()) == ["FRACTIONS"]
  })
}
