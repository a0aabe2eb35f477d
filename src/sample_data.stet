// A starter set. Some of its questions are poor on purpose, to show what the warnings are for.
import ../share/answers { Matching }

pub table Mistake | title: Str                       | topic: Str            | method: Str                                       | advice: Str {
  across          | "Adds across"                    | "Fractions"           | "Adds the numerators, and then adds the denominators." | "Estimate first. Can a half plus something be less than a half?"
  keeps_tops      | "Changes only the denominators"  | "Fractions"           | "Finds the lowest common denominator, but leaves the numerators as they were." | "Shade 1/2 and 1/6 of the same strip, and ask if they're equal."
  larger          | "Keeps the larger denominator"   | "Fractions"           | "Adds the numerators, and writes them over the larger denominator." | "Use fraction strips to show that the pieces have to be the same size."
  no_flip         | "Forgets to invert"              | "Fractions"           | "Changes ÷ to ×, and leaves both fractions as they were." | "Ask how many halves fit in 3, before any rule."
  flips           | "Inverts the wrong fraction"     | "Fractions"           | "Turns over the first fraction, and then multiplies." | "Check by multiplying the answer by the divisor."
  digits          | "Cancels digits"                 | "Fractions"           | "Crosses out a digit that's in both the numerator and the denominator." | "Write each number as a product, and cancel only factors."
  two_sides       | "Splits a decimal at its point"  | "Decimals"            | "Works on the two sides of the point as separate whole numbers." | "Count in tenths along a number line, past 0.9."
  adds_zero       | "Adds a zero to multiply by ten" | "Decimals"            | "Writes a 0 on the end, as with a whole number."  | "Move the digits along a place-value chart."
  in_order        | "Works from left to right"       | "Order of operations" | "Does each operation in the order that it's written." | "Tell a story for the expression, such as a fee plus three tickets."
  adds            | "Always adds first"              | "Order of operations" | "Does every addition before any other operation." | "Underline each term before working anything out."
  times           | "Multiplies by the exponent"     | "Powers"              | "Reads a power as the base times the exponent."   | "Write the power out as a repeated product."
  swaps           | "Swaps base and exponent"        | "Powers"              | "Multiplies the exponent by itself, as many times as the base says." | "Build 3² as a square and 2³ as a cube."
  first           | "Multiplies only the first term" | "Algebra"             | "Expands a bracket by multiplying its first term, and copies the rest." | "Draw the product as the area of a rectangle in two parts."
  joins           | "Joins unlike terms"             | "Algebra"             | "Writes x + 4 as 4x, so that the answer looks finished." | "Put x = 10 in both, and compare."
  squares         | "Squares each term"              | "Algebra"             | "Squares a sum by squaring its terms one by one." | "Draw the square, and look for the two missing rectangles."
}

// Each of `gives` is a mistake, the answer that it leads to, and the working.
pub data Sample {
  topic: Text,
  prompt: Text,
  right_answer: Text,
  matching: Matching = :by_value,
  gives: List<(Mistake, Text, Text)>,
}

pub const samples: List<Sample> = [
  Sample {
    topic: "Fractions",
    prompt: "1/2 + 1/4",
    right_answer: "3/4",
    gives: [
      (:across, "2/6", "1 + 1 over 2 + 4"), (:keeps_tops, "2/4", "1/4 + 1/4"),
      (:larger, "2/4", "1 + 1 over 4"),
    ],
  },
  Sample {
    topic: "Fractions",
    prompt: "2/3 + 1/6",
    right_answer: "5/6",
    gives: [
      (:across, "3/9", "2 + 1 over 3 + 6"), (:keeps_tops, "3/6", "2/6 + 1/6"),
      (:larger, "3/6", "2 + 1 over 6"),
    ],
  },
  Sample {
    topic: "Fractions",
    prompt: "2/7 + 3/7",
    right_answer: "5/7",
    gives: [(:across, "5/14", "2 + 3 over 7 + 7"), (:keeps_tops, "5/7", ""), (:larger, "5/7", "")],
  },
  Sample {
    topic: "Fractions",
    prompt: "3/4 ÷ 1/2",
    right_answer: "1 1/2",
    gives: [(:no_flip, "3/8", "3/4 × 1/2"), (:flips, "4/6", "4/3 × 1/2")],
  },
  Sample {
    topic: "Fractions",
    prompt: "Simplify 16/64",
    right_answer: "1/4",
    matching: :as_written,
    gives: [(:digits, "1/4", "Crosses out the sixes")],
  },
  Sample {
    topic: "Fractions",
    prompt: "1/2 + 1/3",
    right_answer: "5/6",
    gives: [
      (:across, "2/5", "1 + 1 over 2 + 3"), (:keeps_tops, "2/6", "1/6 + 1/6"),
      (:larger, "2/3", "1 + 1 over 3"),
    ],
  },
  Sample {
    topic: "Fractions",
    prompt: "Simplify 12/24",
    right_answer: "1/2",
    matching: :as_written,
    gives: [(:digits, "1/4", "Crosses out the twos")],
  },
  Sample {
    topic: "Decimals",
    prompt: "0.7 + 0.5",
    right_answer: "1.2",
    gives: [(:two_sides, "0.12", "0 + 0 and 7 + 5")],
  },
  Sample {
    topic: "Decimals",
    prompt: "2.5 × 10",
    right_answer: "25",
    gives: [(:two_sides, "20.50", "2 × 10 and 5 × 10"), (:adds_zero, "2.50", "")],
  },
  Sample {
    topic: "Order of operations",
    prompt: "2 + 3 × 4",
    right_answer: "14",
    gives: [(:in_order, "20", "5 × 4"), (:adds, "20", "5 × 4")],
  },
  Sample {
    topic: "Order of operations",
    prompt: "10 − 3 + 2",
    right_answer: "9",
    gives: [(:in_order, "9", "7 + 2"), (:adds, "5", "10 − 5")],
  },
  Sample {
    topic: "Powers",
    prompt: "2^4",
    right_answer: "16",
    gives: [(:times, "8", "2 × 4"), (:swaps, "16", "4 × 4")],
  },
  Sample {
    topic: "Powers",
    prompt: "3^2",
    right_answer: "9",
    gives: [(:times, "6", "3 × 2"), (:swaps, "8", "2 × 2 × 2")],
  },
  Sample {
    topic: "Algebra",
    prompt: "Expand 3(x + 4)",
    right_answer: "3x + 12",
    gives: [(:first, "3x + 4", ""), (:joins, "12x", "3 × 4x")],
  },
  Sample {
    topic: "Algebra",
    prompt: "Expand (x + 3)^2",
    right_answer: "x^2 + 6x + 9",
    gives: [(:squares, "x^2 + 9", ""), (:times, "2x + 6", "2(x + 3)"), (:joins, "9x^2", "(3x)^2")],
  },
  Sample {
    topic: "Algebra",
    prompt: "Solve 2(x + 3) = 18",
    right_answer: "6",
    gives: [(:first, "7.5", "2x + 3 = 18"), (:joins, "3", "6x = 18")],
  },
]
