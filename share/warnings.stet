// Finds what's weak in a question: a faulty method that gives the right answer, or two methods that
// give the same wrong one.
import ./guide { Prediction, Question }
import ./wording { Wording }

// The predictions that happen to be right.
pub fn lucky(question: Question) -> List<Prediction> {
  question.predictions.filter(prediction => question.wording.is_right(prediction.answer))
}

// A wrong answer that several misunderstandings give.
pub data Clash { answer: Text, misunderstanding_ids: List<Text> }

pub fn clashes(question: Question) -> List<Clash> {
  // Each wrong answer that several methods give is warned of, with all who give it.
  claim every prediction in question.predictions {
    if is_shared_and_wrong(question, prediction.answer) {
      any clash in result { question.wording.are_same(clash.answer, prediction.answer) }
    }
  }

  claim every clash in result {
    is_shared_and_wrong(question, clash.answer) and every prediction in question.predictions {
      if question.wording.are_same(prediction.answer, clash.answer) {
        clash.misunderstanding_ids.has(prediction.misunderstanding_id)
      }
    }
  }

  var found = List<Clash>()
  for done, prediction in question.predictions {
    invariant every earlier in question.predictions[..done] {
      if is_shared_and_wrong(question, earlier.answer) {
        any clash in found { question.wording.are_same(clash.answer, earlier.answer) }
      }
    }

    if question.wording.is_right(prediction.answer) { continue }
    if found.any(clash => question.wording.are_same(clash.answer, prediction.answer)) { continue }
    misunderstanding_ids = givers_of(question, prediction.answer)
    if misunderstanding_ids.size > 1 {
      found.push(Clash { answer: prediction.answer, misunderstanding_ids })
    }
  }

  found
}

spec fn is_shared_and_wrong(question: Question, answer: Str) -> Bool {
  not question.wording.is_right(answer)
    and question.predictions.count(it => question.wording.are_same(it.answer, answer)) > 1
}

fn givers_of(question: Question, answer: Str) -> List<Text> {
  givers = question.predictions.filter(it => question.wording.are_same(it.answer, answer))
  givers.map(it => copy it.misunderstanding_id)
}

// ## Better questions

// Whether a student who has this misunderstanding is known to get the question wrong.
pub fn catches(question: Question, misunderstanding_id: Str) -> Bool {
  prediction = question.prediction_for(misunderstanding_id) else return false
  not question.wording.is_right(prediction.answer)
}

// It takes two different wrong answers, since a right one is no evidence for either.
pub fn tells_apart(question: Question, first_id: Str, second_id: Str) -> Bool {
  first = question.prediction_for(first_id) else return false
  second = question.prediction_for(second_id) else return false
  catches(question, first_id)
    and catches(question, second_id)
    and not question.wording.are_same(first.answer, second.answer)
}

// Returns the question that tells the most pairs of these apart, or none if none tells any.
pub fn best_to_tell_apart(questions: [Question], ids: [Text]) -> Question? {
  var best: Question? = none, most = 0
  for question in questions {
    told_apart =
      ids.sum(first => ids.count(second => first < second and tells_apart(question, first, second)))
    if told_apart > most { (best, most) = (some(copy question), told_apart) }
  }

  best
}

// ## One answer
// Teachers are warned as they record an answer, so this also covers those that aren't approved yet.

pub type Concern = gives_right_answer | same_as(names: List<Text>)

// The answer that another misunderstanding gives to the same question.
pub data Rival { name: Text, answer: Text }

pub fn concern(wording: Wording, answer: Str, rivals: [Rival]) -> Concern? {
  if wording.is_right(answer) { return :gives_right_answer }
  same = rivals.filter(rival => wording.are_same(rival.answer, answer))
  if same.is_empty() { none } else { :same_as(same.map(rival => copy rival.name)) }
}
