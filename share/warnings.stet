// Finds what's weak in a question: a faulty method that gives the right answer, or two methods that
// give the same wrong one.
import ./answers
import ./guide { Prediction, Question, misunderstandings_of }
import ./wording { Wording }

// Only claims use these two. They go round Wording's methods, so that a slip in those is noticed.
pub spec fn are_one_answer(wording: Wording, first: Str, second: Str) -> Bool {
  answers.same(first, second, wording.matching)
}

pub spec fn is_correct(wording: Wording, also_right: [Text], answer: Str) -> Bool {
  answers.same(answer, wording.right_answer, wording.matching)
    or any other in also_right { answers.same(answer, other, wording.matching) }
}

// Whether any of a misunderstanding's answers is right. Only claims use this too.
pub spec fn is_lucky(question: Question, misunderstanding_id: Str) -> Bool {
  any prediction in question.predictions {
    prediction.misunderstanding_id == misunderstanding_id
      and is_correct(question.wording, question.also_right, prediction.answer)
  }
}

// The ids of the misunderstandings that happen to give a right answer.
pub fn lucky(question: Question) -> List<Text> {
  // Each method that gives a right answer is warned of once, and no other.
  claim every id: Text { result.has(id) == is_lucky(question, id) }
  claim every i, id in result { not result[..i].has(id) }

  misunderstandings_of(question.predictions.filter(it => question.is_right(it.answer)))
}

// A wrong answer that several misunderstandings give.
pub data Clash { answer: Text, misunderstanding_ids: List<Text> }

pub fn clashes(question: Question) -> List<Clash> {
  // Each wrong answer that several methods give is warned of.
  claim every prediction in question.predictions {
    if is_shared_and_wrong(question, prediction.answer) {
      any clash in result {
        are_one_answer(question.wording, clash.answer, prediction.answer)
      }
    }
  }

  // A warning names all who give its answer, once each, and nobody else.
  claim every clash in result {
    is_shared_and_wrong(question, clash.answer)
      and are_the_givers(question, clash.answer, clash.misunderstanding_ids)
  }

  // No answer is warned of twice.
  claim every i, first in result {
    every j, second in result {
      i == j or not are_one_answer(question.wording, first.answer, second.answer)
    }
  }

  // Reading an answer is the slow part, so each is read once, and not for each other one.
  keys = question.predictions.map(it => answers.key(it.answer, question.wording.matching))
  var found = List<Clash>()
  for done, prediction in question.predictions {
    invariant every earlier in question.predictions[..done] {
      if is_shared_and_wrong(question, earlier.answer) {
        any clash in found {
          are_one_answer(question.wording, clash.answer, earlier.answer)
        }
      }
    }

    invariant every clash in found {
      is_shared_and_wrong(question, clash.answer)
        and are_the_givers(question, clash.answer, clash.misunderstanding_ids)
    }

    invariant every clash in found {
      keys[..done].has(answers.key(clash.answer, question.wording.matching))
    }

    invariant every i, first in found {
      every j, second in found {
        i == j or not are_one_answer(question.wording, first.answer, second.answer)
      }
    }

    prove keys[done] == answers.key(prediction.answer, question.wording.matching)
    if keys[..done].has(keys[done]) {
      // This answer was dealt with when it was first met.
      prove any earlier in question.predictions[..done] {
        are_one_answer(question.wording, earlier.answer, prediction.answer)
          and is_shared_and_wrong(question, earlier.answer)
            == is_shared_and_wrong(question, prediction.answer)
      }

      continue
    }

    misunderstanding_ids = givers_of(question, keys, done)
    if misunderstanding_ids.size < 2 or question.is_right(prediction.answer) { continue }

    // The first two are different methods that both give it.
    prove question.gives(misunderstanding_ids[0], prediction.answer)
    prove question.gives(misunderstanding_ids[1], prediction.answer)
    prove misunderstanding_ids[0] != misunderstanding_ids[1]
    prove is_shared_and_wrong(question, prediction.answer)
    found.push(Clash { answer: prediction.answer, misunderstanding_ids })
  }

  found
}

// It takes two misunderstandings, since one never clashes with itself.
spec fn is_shared_and_wrong(question: Question, answer: Str) -> Bool {
  not is_correct(question.wording, question.also_right, answer)
    and any first in question.predictions {
      any second in question.predictions {
        first.misunderstanding_id != second.misunderstanding_id
          and are_one_answer(question.wording, first.answer, answer)
          and are_one_answer(question.wording, second.answer, answer)
      }
    }
}

spec fn are_the_givers(question: Question, answer: Str, ids: [Text]) -> Bool {
  every id: Text { ids.has(id) == question.gives(id, answer) }
    and every i, id in ids { not ids[..i].has(id) }
}

// Those that give the answer at this position. `keys` has each prediction's key.
fn givers_of(question: Question, keys: [answers.Key], position: Int) -> List<Text> {
  proved require keys.size == question.predictions.size and 0 <= position < keys.size
  proved require every at, prediction in question.predictions {
    answers.key(prediction.answer, question.wording.matching) returns _
      and keys[at] == answers.key(prediction.answer, question.wording.matching)
  }

  spec answer = question.predictions[position].answer
  claim are_the_givers(question, answer, result)

  var same = List<Prediction>()
  for at, prediction in question.predictions {
    invariant every given in same {
      question.predictions.has(given) and are_one_answer(question.wording, given.answer, answer)
    }

    invariant every earlier in question.predictions[..at] {
      if are_one_answer(question.wording, earlier.answer, answer) { same.has(earlier) }
    }

    if keys[at] == keys[position] { same.push(prediction) }
  }

  prove every given in same { question.gives(given.misunderstanding_id, answer) }
  misunderstandings_of(same)
}

// The predictions that are the same as this answer.
pub fn giving(question: Question, answer: Str) -> List<Prediction> {
  question.predictions.filter(it => question.wording.are_same(it.answer, answer))
}

// ## Better questions

// Whether a student who has this misunderstanding is known to get the question wrong.
pub fn catches(question: Question, misunderstanding_id: Str) -> Bool {
  claim result == is_caught(question, misunderstanding_id)

  given = question.answers_of(misunderstanding_id)
  not given.is_empty() and not question.wording.share_an_answer(given, question.right_answers())
}

spec fn is_caught(question: Question, misunderstanding_id: Str) -> Bool {
  not is_lucky(question, misunderstanding_id) and any prediction in question.predictions {
    prediction.misunderstanding_id == misunderstanding_id
  }
}

// Every answer of theirs has to be wrong, since a right one is no evidence for either.
pub fn tells_apart(question: Question, first_id: Str, second_id: Str) -> Bool {
  claim result
    == (is_caught(question, first_id)
      and is_caught(question, second_id)
      and every one in question.predictions {
        one.misunderstanding_id != first_id or not question.gives(second_id, one.answer)
      })

  (firsts, seconds) = (question.answers_of(first_id), question.answers_of(second_id))
  if firsts.is_empty() or seconds.is_empty() { return false }
  catches(question, first_id)
    and catches(question, second_id)
    and not question.wording.share_an_answer(firsts, seconds)
}

// Returns the question that tells the most pairs of these apart, or none if none tells any.
pub fn best_to_tell_apart(questions: [Question], ids: [Text]) -> Question? {
  var best: Question? = none, most = 0
  for question in questions {
    told_apart =
      ids.sum(first => ids.count(second => first < second and tells_apart(question, first, second)))
    if told_apart > most { (best, most) = (some(copy question), told_apart) }
  }

  best
}

// ## One answer
// Teachers are warned as they record an answer, so this also covers those that aren't approved yet.

pub type Concern =
  | gives_right_answer
  | same_as(names: List<Text>)
  | given_by(names: List<Text>)  // This one is about an answer that's added as also right.

// An answer that another misunderstanding gives to the same question.
pub data Rival { name: Text, answer: Text }

pub fn concern(wording: Wording, also_right: [Text], answer: Str, rivals: [Rival]) -> Concern? {
  claim (result is some(:gives_right_answer)) == is_correct(wording, also_right, answer)
  claim (result is none)
    == (not is_correct(wording, also_right, answer)
      and every rival in rivals { not are_one_answer(wording, rival.answer, answer) })

  claim result is not some(:given_by(_))

  // It names each rival that gives the same answer, and no other.
  claim if result is some(:same_as(names)) {
    every rival in rivals {
      if are_one_answer(wording, rival.answer, answer) { names.has(rival.name) }
    }
  }

  claim if result is some(:same_as(names)) {
    every name in names {
      any rival in rivals {
        rival.name == name and are_one_answer(wording, rival.answer, answer)
      }
    }
  }

  if wording.is_right(answer, also_right) { return :gives_right_answer }
  same = rivals.filter(rival => wording.are_same(rival.answer, answer))
  if same.is_empty() { none } else { :same_as(same.map(rival => copy rival.name)) }
}

// The warning for an answer that's added as also right, which would make these rivals lucky.
pub fn concern_if_right(wording: Wording, answer: Str, rivals: [Rival]) -> Concern? {
  // It names each rival that gives the answer, and no other.
  claim every name: Text {
    names_giver(result, name) == any rival in rivals {
      rival.name == name and are_one_answer(wording, rival.answer, answer)
    }
  }

  same = rivals.filter(rival => wording.are_same(rival.answer, answer))
  if same.is_empty() { none } else { :given_by(same.map(rival => copy rival.name)) }
}

// Only claims use this.
pub spec fn names_giver(found: Concern?, name: Text) -> Bool {
  found is some(:given_by(names)) and names.has(name)
}
