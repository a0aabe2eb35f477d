// That there's room to grade, measured in a real browser.
import test_tabs { BrowserTab, css }
import server/scenarios
import ./account { signed_in }
import ./main { play }
import ./questions { add_question }
import ./right_answers { adding }

with scenarios, test_tabs

const word_problem = "A train leaves the station at 9 am and travels 240 km in 3 hours without stopping. What is its average speed?"

test "at 1280 wide, an answer of 24 characters shows whole, in its box and as a key" {
  set_time_limit(2m)
  play(() => {
    head = signed_in("admin")
    long: [Str] = ["2x^3 + 5x^2 - 22x + 15", "(x + 10)(x + 20)(x + 30)", "WWWWWWWWWWWWMMMMMMMMMMMM"]
    _ = add_question(head, "x", "x")
    for answer in long {
      _ = head.send(adding(add_question(head, word_problem, answer), "{answer[1..]}y"))
    }

    tab = head.open_tab("/grade?topic=Fractions")
    tab.resize(1280, 800)
    for i, answer in long { tab.type("Answer {i + 2}", answer) }
    expect not tab.overflows_horizontally(css("html, .paper li, .paper input"))

    one_line = tab.bounding_boxes(css(".form"))[0].height
    expect tab.count(css(".form")) == 7
    expect tab.bounding_boxes(css(".form")).all(box => box.height < 1.5 * one_line)

    // Its 21 words take no more than three lines.
    expect tab.bounding_boxes(css(".prompt")).all(box => box.height < 3.5 * one_line)
  })
}
