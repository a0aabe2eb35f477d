// The warnings, as the page shows them.
import test_tabs { css }
import server/scenarios
import ./account { joined }
import ./main { play }
import ./starter_set { stocked }

with scenarios, test_tabs

test "each shared wrong answer is listed, with a question that tells its methods apart" {
  play(() => {
    tab = stocked().open_tab("/warnings")
    expect tab.texts(css("[role=tab]")) == ["Same wrong answer (3)", "Right by luck (5)"]
    expect tab.texts(css("h3")) == ["1/2 + 1/4", "2/3 + 1/6", "2 + 3 × 4"]
    expect tab.texts(css(".card:first-child > .gives a"))
      == ["Changes only the denominators", "Keeps the larger denominator"]
    expect tab.texts(css(".card:first-child .answer")) == ["2/4", "2/4", "2/6", "2/3"]
    expect tab.texts(css(".suggestion p")) == [
      "To tell them apart, ask 1/2 + 1/3",
      "To tell them apart, ask 1/2 + 1/3",
      "No other question in the guide gives them different wrong answers yet.",
    ]
  })
}

test "each method that's right by luck is listed, with a question that catches it" {
  play(() => {
    tab = stocked().open_tab("/warnings")
    tab.click("Right by luck (5)")
    expect tab.texts(css("h3")) == ["2/7 + 3/7", "2/7 + 3/7", "Simplify 16/64", "10 − 3 + 2", "2^4"]
    tab.type("Topic", "Powers")
    expect tab.texts(css("[role=tab]")) == ["Same wrong answer (0)", "Right by luck (1)"]
    expect tab.texts(css(".gives a")) == ["Swaps base and exponent"]
    expect tab.texts(css(".suggestion p")) == ["To catch it, ask 3^2"]
  })
}

test "an empty guide has no warnings" {
  play(() => {
    tab = joined("ann").open_tab("/warnings")
    expect tab.is_visible("No two methods give the same wrong answer to a question.")
  })
}
