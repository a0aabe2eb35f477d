// Finds what's weak in a question: a faulty method that gives the right answer, or two methods that
// give the same wrong one.
import ./answers
import ./guide { Prediction, Question }
import ./wording { Wording }

// Only claims use these two. They go round Wording's methods, so that a slip in those is noticed.
pub spec fn are_one_answer(wording: Wording, first: Str, second: Str) -> Bool {
  answers.same(first, second, wording.matching)
}

pub spec fn is_correct(wording: Wording, answer: Str) -> Bool {
  answers.same(answer, wording.right_answer, wording.matching)
}

// The predictions that happen to be right.
pub fn lucky(question: Question) -> List<Prediction> {
  // Each method that gives the right answer is warned of, and no other.
  claim every prediction in question.predictions {
    if is_correct(question.wording, prediction.answer) { result.has(prediction) }
  }

  claim every prediction in result {
    question.predictions.has(prediction) and is_correct(question.wording, prediction.answer)
  }

  question.predictions.filter(prediction => question.wording.is_right(prediction.answer))
}

// A wrong answer that several misunderstandings give.
pub data Clash { answer: Text, misunderstanding_ids: List<Text> }

pub fn clashes(question: Question) -> List<Clash> {
  // Each wrong answer that several methods give is warned of.
  claim every prediction in question.predictions {
    if is_shared_and_wrong(question, prediction.answer) {
      any clash in result {
        are_one_answer(question.wording, clash.answer, prediction.answer)
      }
    }
  }

  // A warning names all who give its answer, and nobody else.
  claim every clash in result {
    is_shared_and_wrong(question, clash.answer) and every prediction in question.predictions {
      if are_one_answer(question.wording, prediction.answer, clash.answer) {
        clash.misunderstanding_ids.has(prediction.misunderstanding_id)
      }
    }
  }

  claim every clash in result {
    clash.misunderstanding_ids == giving(question, clash.answer).map(it => it.misunderstanding_id)
  }

  // No answer is warned of twice.
  claim every i, first in result {
    every j, second in result {
      i == j or not are_one_answer(question.wording, first.answer, second.answer)
    }
  }

  var found = List<Clash>()
  for done, prediction in question.predictions {
    invariant every earlier in question.predictions[..done] {
      if is_shared_and_wrong(question, earlier.answer) {
        any clash in found {
          are_one_answer(question.wording, clash.answer, earlier.answer)
        }
      }
    }

    if question.wording.is_right(prediction.answer) { continue }
    if found.any(clash => question.wording.are_same(clash.answer, prediction.answer)) { continue }
    misunderstanding_ids = givers_of(question, prediction.answer)
    if misunderstanding_ids.size > 1 {
      found.push(Clash { answer: prediction.answer, misunderstanding_ids })
    }
  }

  found
}

spec fn is_shared_and_wrong(question: Question, answer: Str) -> Bool {
  not is_correct(question.wording, answer) and giving(question, answer).size > 1
}

pub spec fn giving(question: Question, answer: Str) -> [Prediction] {
  question.predictions.filter(it => are_one_answer(question.wording, it.answer, answer))
}

fn givers_of(question: Question, answer: Str) -> List<Text> {
  givers = question.predictions.filter(it => question.wording.are_same(it.answer, answer))
  givers.map(it => copy it.misunderstanding_id)
}

// ## Better questions

// Whether a student who has this misunderstanding is known to get the question wrong.
pub fn catches(question: Question, misunderstanding_id: Str) -> Bool {
  claim result
    == (question.prediction_for(misunderstanding_id) is some(given)
      and not is_correct(question.wording, given.answer))

  prediction = question.prediction_for(misunderstanding_id) else return false
  not question.wording.is_right(prediction.answer)
}

// It takes two different wrong answers, since a right one is no evidence for either.
pub fn tells_apart(question: Question, first_id: Str, second_id: Str) -> Bool {
  claim result
    == (question.prediction_for(first_id) is some(one)
      and question.prediction_for(second_id) is some(other)
      and not is_correct(question.wording, one.answer)
      and not is_correct(question.wording, other.answer)
      and not are_one_answer(question.wording, one.answer, other.answer))

  first = question.prediction_for(first_id) else return false
  second = question.prediction_for(second_id) else return false
  catches(question, first_id)
    and catches(question, second_id)
    and not question.wording.are_same(first.answer, second.answer)
}

// Returns the question that tells the most pairs of these apart, or none if none tells any.
pub fn best_to_tell_apart(questions: [Question], ids: [Text]) -> Question? {
  var best: Question? = none, most = 0
  for question in questions {
    told_apart =
      ids.sum(first => ids.count(second => first < second and tells_apart(question, first, second)))
    if told_apart > most { (best, most) = (some(copy question), told_apart) }
  }

  best
}

// ## One answer
// Teachers are warned as they record an answer, so this also covers those that aren't approved yet.

pub type Concern = gives_right_answer | same_as(names: List<Text>)

// The answer that another misunderstanding gives to the same question.
pub data Rival { name: Text, answer: Text }

pub fn concern(wording: Wording, answer: Str, rivals: [Rival]) -> Concern? {
  claim (result is some(:gives_right_answer)) == is_correct(wording, answer)
  claim (result is none)
    == (not is_correct(wording, answer)
      and every rival in rivals { not are_one_answer(wording, rival.answer, answer) })

  // It names each rival that gives the same answer, and no other.
  claim if result is some(:same_as(names)) {
    every rival in rivals {
      if are_one_answer(wording, rival.answer, answer) { names.has(rival.name) }
    }
  }

  claim if result is some(:same_as(names)) {
    every name in names {
      any rival in rivals {
        rival.name == name and are_one_answer(wording, rival.answer, answer)
      }
    }
  }

  if wording.is_right(answer) { return :gives_right_answer }
  same = rivals.filter(rival => wording.are_same(rival.answer, answer))
  if same.is_empty() { none } else { :same_as(same.map(rival => copy rival.name)) }
}
