// What teachers write in the guide. A form shows the message that follows each `where`.
import unicode
import ../share/wording { Answer, Wording }

pub type Topic = Text
  where not it.is_blank() and it.char_count() <= 40, "Enter a topic of up to 40 characters."

pub type Title = Text
  where not it.is_blank() and it.char_count() <= 80, "Enter a name of up to 80 characters."

pub type Method = Text
  where not it.is_blank() and it.char_count() <= 600, "Say what they do, in up to 600 characters."

pub type Remark = Text where it.char_count() <= 600, "Keep this to 600 characters."

// Why a head sent an entry back.
pub type Feedback = Text
  where not it.is_blank() and it.char_count() <= 600, "Say what to fix, in up to 600 characters."

pub type Status = waiting | approved | sent_back

// Every entry has one of these. Its author stays the same, whoever changes it.
pub data Review { author_id: Text, status: Status, changed_at: Moment }

// `method` is what a student who has this misunderstanding does, and `advice` is how to help them.
pub data Description { name: Title, topic: Topic, method: Method, advice: Remark = "" }

pub data Misunderstanding { description: Description, review: Review }

// `earlier` has each wording that the question had before this one, oldest first.
pub data Question { topic: Topic, wording: Wording, earlier: List<Wording> = [], review: Review }

// Versions count from 1. A number is never used again, even if a change is undone.
pub fn Question.version(self) -> Int { @earlier.size + 1 }

pub fn Question.wording_at(self, version: Int) -> Wording {
  @earlier.get(version - 1) else @wording
}

pub fn Question.reword(edit self, take wording: Wording) {
  if wording != @wording { @earlier.push(replace(edit @wording, wording)) }
}

// What a student who has a misunderstanding would write.
pub data Attempt { answer: Answer, working: Remark = "" }

// What a wrong answer is recorded for.
pub data Slot { question_id: Text, version: Int, misunderstanding_id: Text }

pub fn Slot.key(self) -> (Text, Int, Text) { (@question_id, @version, @misunderstanding_id) }

pub fn Slot.is_set_aside(self, question: Question) -> Bool { @version != question.version() }

pub data WrongAnswer { slot: Slot, attempt: Attempt, review: Review }

// An answer that's also right, for one version of a question.
pub data RightAnswer { question_id: Text, version: Int, answer: Answer, review: Review }

pub fn RightAnswer.is_set_aside(self, question: Question) -> Bool { @version != question.version() }

// How many other right answers a question can have as it is now, and how many answers a
// misunderstanding can have to it, not counting any that was sent back.
pub const most_answers = 10

pub type QuizQuestions = List<Text> where 1 <= it.size <= 40 and Set.of(it).size == it.size

pub data Quiz { title: Title, question_ids: QuizQuestions, author_id: Text }

// Names that differ only in their capitals or their spacing have the same key.
pub fn name_key(name: Str) -> Text { unicode.name_key(unicode.words(name).join(" ")) }
