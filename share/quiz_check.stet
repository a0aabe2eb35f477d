// Finds what a set of questions can't show, taken together. One question's weakness doesn't matter
// if another makes up for it.
import ./guide { Question, misunderstandings_in }
import ./warnings

pub data QuizCheck {
  // The misunderstandings that are sure to get at least one of the questions wrong.
  caught: List<Text>,

  // Those that can get every question right, of the questions that they have an answer for.
  missed: List<Text>,

  // The pairs that share a wrong answer, and that no question tells apart.
  confused: List<(Text, Text)>,
}

pub fn QuizCheck.problem_count(self) -> Int { @missed.size + @confused.size }

pub fn check(questions: [Question]) -> QuizCheck {
  ids = misunderstandings_in(questions)
  caught = ids.filter(id => questions.any(question => warnings.catches(question, id)))
  QuizCheck {
    caught,
    missed: ids.filter(id => not caught.has(id)),
    confused: clashing_pairs(questions).filter(((first, second)) => {
      not questions.any(question => warnings.tells_apart(question, first, second))
    }),
  }
}

fn clashing_pairs(questions: [Question]) -> List<(Text, Text)> {
  var pairs = List<(Text, Text)>()
  for clash in questions.flat_map(question => warnings.clashes(question)) {
    ids = clash.misunderstanding_ids.sorted()
    for i, first in ids {
      for second in ids[i + 1..] {
        if not pairs.has((first, second)) { pairs.push((first, second)) }
      }
    }
  }

  pairs
}
