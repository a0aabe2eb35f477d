// The starter set's questions and quizzes. Some are poor on purpose, to show what the warnings are
// for.
import ../share/answers { Matching }
import ./sample_mistakes { Mistake }

// Each of `gives` is a mistake, the answer that it leads to, and the working.
pub data Sample {
  topic: Text,
  prompt: Text,
  right_answer: Text,
  matching: Matching = :by_value,
  gives: List<(Mistake, Text, Text)>,
}

pub const samples: List<Sample> = [
  Sample {
    topic: "Fractions",
    prompt: "1/2 + 1/4",
    right_answer: "3/4",
    gives: [
      (:across, "2/6", "1 + 1 over 2 + 4"), (:keeps_tops, "2/4", "1/4 + 1/4"),
      (:larger, "2/4", "1 + 1 over 4"),
    ],
  },
  Sample {
    topic: "Fractions",
    prompt: "2/3 + 1/6",
    right_answer: "5/6",
    gives: [
      (:across, "3/9", "2 + 1 over 3 + 6"), (:keeps_tops, "3/6", "2/6 + 1/6"),
      (:larger, "3/6", "2 + 1 over 6"),
    ],
  },
  Sample {
    topic: "Fractions",
    prompt: "2/7 + 3/7",
    right_answer: "5/7",
    gives: [(:across, "5/14", "2 + 3 over 7 + 7"), (:keeps_tops, "5/7", ""), (:larger, "5/7", "")],
  },
  Sample {
    topic: "Fractions",
    prompt: "3/4 ÷ 1/2",
    right_answer: "1 1/2",
    gives: [(:no_flip, "3/8", "3/4 × 1/2"), (:flips, "4/6", "4/3 × 1/2")],
  },
  Sample {
    topic: "Fractions",
    prompt: "Simplify 16/64",
    right_answer: "1/4",
    matching: :as_written,
    gives: [(:digits, "1/4", "Crosses out the sixes")],
  },
  Sample {
    topic: "Fractions",
    prompt: "1/2 + 1/3",
    right_answer: "5/6",
    gives: [
      (:across, "2/5", "1 + 1 over 2 + 3"), (:keeps_tops, "2/6", "1/6 + 1/6"),
      (:larger, "2/3", "1 + 1 over 3"),
    ],
  },
  Sample {
    topic: "Fractions",
    prompt: "Simplify 12/24",
    right_answer: "1/2",
    matching: :as_written,
    gives: [(:digits, "1/4", "Crosses out the twos")],
  },
  Sample {
    topic: "Decimals",
    prompt: "0.7 + 0.5",
    right_answer: "1.2",
    gives: [(:two_sides, "0.12", "0 + 0 and 7 + 5")],
  },
  Sample {
    topic: "Decimals",
    prompt: "2.5 × 10",
    right_answer: "25",
    gives: [(:two_sides, "20.50", "2 × 10 and 5 × 10"), (:adds_zero, "2.50", "")],
  },
  Sample {
    topic: "Order of operations",
    prompt: "2 + 3 × 4",
    right_answer: "14",
    gives: [(:in_order, "20", "5 × 4"), (:adds, "20", "5 × 4")],
  },
  Sample {
    topic: "Order of operations",
    prompt: "10 − 3 + 2",
    right_answer: "9",
    gives: [(:in_order, "9", "7 + 2"), (:adds, "5", "10 − 5")],
  },
  Sample {
    topic: "Powers",
    prompt: "2^4",
    right_answer: "16",
    gives: [(:times, "8", "2 × 4"), (:swaps, "16", "4 × 4")],
  },
  Sample {
    topic: "Powers",
    prompt: "3^2",
    right_answer: "9",
    gives: [(:times, "6", "3 × 2"), (:swaps, "8", "2 × 2 × 2")],
  },
  Sample {
    topic: "Algebra",
    prompt: "Expand 3(x + 4)",
    right_answer: "3x + 12",
    gives: [(:first, "3x + 4", ""), (:joins, "12x", "3 × 4x")],
  },
  Sample {
    topic: "Algebra",
    prompt: "Expand (x + 3)^2",
    right_answer: "x^2 + 6x + 9",
    gives: [(:squares, "x^2 + 9", ""), (:times, "2x + 6", "2(x + 3)"), (:joins, "9x^2", "(3x)^2")],
  },
  Sample {
    topic: "Algebra",
    prompt: "Solve 2(x + 3) = 18",
    right_answer: "6",
    gives: [(:first, "7.5", "2x + 3 = 18"), (:joins, "3", "6x = 18")],
  },
]

// A quiz's title, and the prompts of its questions.
pub const sample_quizzes: List<(Text, List<Text>)> = [
  (
    "Powers and brackets",
    ["3^2", "2^4", "Expand 3(x + 4)", "Expand (x + 3)^2", "Solve 2(x + 3) = 18"],
  ),
  ("Fractions check-in", ["1/2 + 1/4", "2/3 + 1/6", "2/7 + 3/7", "3/4 ÷ 1/2", "Simplify 16/64"]),
]
