// The part of the guide that counts, which is all that grading and the warnings are given. It has
// nothing that's waiting, sent back or set aside.
import ./wording { Wording }

pub data Guide { questions: List<Question>, misunderstandings: Map<Text, Misunderstanding> }

pub data Misunderstanding { name: Text, method: Text, advice: Text }

pub data Question {
  key id: Text,
  version: Int,
  topic: Text,
  wording: Wording,
  predictions: List<Prediction>,
}

// The answer that a misunderstanding gives to a question. By bad luck, it may be the right one.
pub data Prediction { misunderstanding_id: Text, answer: Text, working: Text = "" }

pub fn Guide.question(self, id: Str) -> read Question? {
  claim if result is some(found) {
    found.id == id and @questions.has(found)
  } else {
    every question in @questions { question.id != id }
  }

  @questions.first_where(question => question.id == id)
}

// Leaves out any that isn't in the guide.
pub fn Guide.questions_with(self, ids: [Text]) -> List<Question> {
  ids.filter_map(id => copy @question(id))
}

pub fn Guide.topics(self) -> List<Text> {
  var names = List<Text>()
  for question in @questions {
    if not names.has(question.topic) { names.push(question.topic) }
  }

  names.sorted()
}

pub fn Guide.questions_in(self, topic: Str) -> List<Question> {
  @questions.filter(question => question.topic == topic)
}

pub fn Guide.name_of(self, misunderstanding_id: Str) -> Text {
  @misunderstandings.get(misunderstanding_id)?.name
    else panic("a prediction's misunderstanding is in the guide")
}

pub fn Question.prediction_for(self, misunderstanding_id: Str) -> read Prediction? {
  // The ranking and its claims both call this, so only this claim would notice a mistake in it.
  claim if result is some(found) {
    found.misunderstanding_id == misunderstanding_id and @predictions.has(found)
  } else {
    every prediction in @predictions { prediction.misunderstanding_id != misunderstanding_id }
  }

  @predictions.first_where(prediction => prediction.misunderstanding_id == misunderstanding_id)
}

// The ids of the misunderstandings that have an answer recorded for any of these questions.
pub fn misunderstandings_in(questions: [Question]) -> List<Text> {
  claim every question in questions {
    every prediction in question.predictions { result.has(prediction.misunderstanding_id) }
  }

  claim every i, id in result { not result[..i].has(id) }

  var ids = List<Text>()
  for question in questions {
    for prediction in question.predictions {
      if not ids.has(prediction.misunderstanding_id) { ids.push(prediction.misunderstanding_id) }
    }
  }

  ids
}
