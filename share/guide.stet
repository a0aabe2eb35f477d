// The part of the guide that counts, which is all that grading and the warnings are given. It has
// nothing that's waiting, sent back or set aside.
import ./answers
import ./wording { Wording }

pub data Guide { questions: List<Question>, misunderstandings: Map<Text, Misunderstanding> }

pub data Misunderstanding { name: Text, method: Text, advice: Text }

pub data Question {
  key id: Text,
  version: Int,
  topic: Text,
  wording: Wording,
  also_right: List<Text>,
  predictions: List<Prediction>,
}

// One of the answers that a misunderstanding gives to a question. By bad luck, it may be right.
pub data Prediction { misunderstanding_id: Text, answer: Text, working: Text = "" }

pub fn Guide.question(self, id: Str) -> read Question? {
  claim if result is some(found) {
    found.id == id and @questions.has(found)
  } else {
    every question in @questions { question.id != id }
  }

  @questions.first_where(question => question.id == id)
}

// Leaves out any that isn't in the guide.
pub fn Guide.questions_with(self, ids: [Text]) -> List<Question> {
  ids.filter_map(id => copy @question(id))
}

pub fn Guide.topics(self) -> List<Text> {
  var names = List<Text>()
  for question in @questions {
    if not names.has(question.topic) { names.push(question.topic) }
  }

  names.sorted()
}

pub fn Guide.questions_in(self, topic: Str) -> List<Question> {
  @questions.filter(question => question.topic == topic)
}

pub fn Guide.name_of(self, misunderstanding_id: Str) -> Text {
  @misunderstandings.get(misunderstanding_id)?.name
    else panic("a prediction's misunderstanding is in the guide")
}

pub fn Question.is_right(self, answer: Str) -> Bool { @wording.is_right(answer, @also_right) }

// The question's own answer comes first.
pub fn Question.right_answers(self) -> List<Text> { [Text(@wording.right_answer)] + @also_right }

pub fn Question.predictions_for(self, misunderstanding_id: Str) -> List<Prediction> {
  @predictions.filter(prediction => prediction.misunderstanding_id == misunderstanding_id)
}

pub fn Question.answers_of(self, misunderstanding_id: Str) -> List<Text> {
  @predictions_for(misunderstanding_id).map(prediction => copy prediction.answer)
}

// Whether any of a misunderstanding's answers is the same as this one. Only claims use this.
pub spec fn Question.gives(self, misunderstanding_id: Str, answer: Str) -> Bool {
  any prediction in @predictions {
    prediction.misunderstanding_id == misunderstanding_id
      and answers.same(prediction.answer, answer, @wording.matching)
  }
}

// The ids of the misunderstandings that have an answer recorded for any of these questions.
pub fn misunderstandings_in(questions: [Question]) -> List<Text> {
  claim every question in questions {
    every prediction in question.predictions { result.has(prediction.misunderstanding_id) }
  }

  claim every i, id in result { not result[..i].has(id) }

  misunderstandings_of(questions.flat_map(question => copy question.predictions))
}

// Each comes once, however many of the predictions are its own.
pub fn misunderstandings_of(predictions: [Prediction]) -> List<Text> {
  claim every prediction in predictions { result.has(prediction.misunderstanding_id) }
  claim every id in result {
    any prediction in predictions { prediction.misunderstanding_id == id }
  }

  claim every i, id in result { not result[..i].has(id) }

  var ids = List<Text>()
  for prediction in predictions {
    if not ids.has(prediction.misunderstanding_id) { ids.push(prediction.misunderstanding_id) }
  }

  ids
}
