// The starter set's misunderstandings.
import ./entries { Description }

pub type Mistake =
  | across
  | keeps_tops
  | larger
  | no_flip
  | flips
  | digits
  | two_sides
  | adds_zero
  | in_order
  | adds
  | times
  | swaps
  | first
  | joins
  | squares

pub fn describe(mistake: Mistake) -> Description {
  match mistake {
    :across => Description {
      name: "Adds across",
      topic: "Fractions",
      method: "Adds the numerators, and then adds the denominators.",
      advice: "Estimate first. Can a half plus something be less than a half?",
    }
    :keeps_tops => Description {
      name: "Changes only the denominators",
      topic: "Fractions",
      method: "Finds the lowest common denominator, but leaves the numerators as they were.",
      advice: "Shade 1/2 and 1/6 of the same strip, and ask if they're equal.",
    }
    :larger => Description {
      name: "Keeps the larger denominator",
      topic: "Fractions",
      method: "Adds the numerators, and writes them over the larger denominator.",
      advice: "Use fraction strips to show that the pieces have to be the same size.",
    }
    :no_flip => Description {
      name: "Forgets to invert",
      topic: "Fractions",
      method: "Changes ÷ to ×, and leaves both fractions as they were.",
      advice: "Ask how many halves fit in 3, before any rule.",
    }
    :flips => Description {
      name: "Inverts the wrong fraction",
      topic: "Fractions",
      method: "Turns over the first fraction, and then multiplies.",
      advice: "Check by multiplying the answer by the divisor.",
    }
    :digits => Description {
      name: "Cancels digits",
      topic: "Fractions",
      method: "Crosses out a digit that's in both the numerator and the denominator.",
      advice: "Write each number as a product, and cancel only factors.",
    }
    :two_sides => Description {
      name: "Splits a decimal at its point",
      topic: "Decimals",
      method: "Works on the two sides of the point as separate whole numbers.",
      advice: "Count in tenths along a number line, past 0.9.",
    }
    :adds_zero => Description {
      name: "Adds a zero to multiply by ten",
      topic: "Decimals",
      method: "Writes a 0 on the end, as with a whole number.",
      advice: "Move the digits along a place-value chart.",
    }
    :in_order => Description {
      name: "Works from left to right",
      topic: "Order of operations",
      method: "Does each operation in the order that it's written.",
      advice: "Tell a story for the expression, such as a fee plus three tickets.",
    }
    :adds => Description {
      name: "Always adds first",
      topic: "Order of operations",
      method: "Does every addition before any other operation.",
      advice: "Underline each term before working anything out.",
    }
    :times => Description {
      name: "Multiplies by the exponent",
      topic: "Powers",
      method: "Reads a power as the base times the exponent.",
      advice: "Write the power out as a repeated product.",
    }
    :swaps => Description {
      name: "Swaps base and exponent",
      topic: "Powers",
      method: "Multiplies the exponent by itself, as many times as the base says.",
      advice: "Build 3² as a square and 2³ as a cube.",
    }
    :first => Description {
      name: "Multiplies only the first term",
      topic: "Algebra",
      method: "Expands a bracket by multiplying its first term, and copies the rest.",
      advice: "Draw the product as the area of a rectangle in two parts.",
    }
    :joins => Description {
      name: "Joins unlike terms",
      topic: "Algebra",
      method: "Writes x + 4 as 4x, so that the answer looks finished.",
      advice: "Put x = 10 in both, and compare.",
    }
    :squares => Description {
      name: "Squares each term",
      topic: "Algebra",
      method: "Squares a sum by squaring its terms one by one.",
      advice: "Draw the square, and look for the two missing rectangles.",
    }
  }
}
