// What the server saves, and the rules that it follows. Rows are held in memory, and each change is
// synced to a log on disk before the reply is sent.
import server/members
import server/private_rows { Private }
import server/saved_state
import server/store
import ./entries {
  Feedback, Misunderstanding, Question, Quiz, RightAnswer, WrongAnswer, most_answers,
}
import ./roles { Role }
import ./rules { keeps_history, respects_author, waits }

// A form shows the message that follows each `where`.
pub type UserName = Text
  where not it.is_blank() and it.char_count() <= 100, "Enter a name of up to 100 characters."

pub type State {
  // By user id. Show these to others, and not email addresses.
  pub names: store.Table<Text, UserName> = store.Table(),
  pub misunderstandings: store.Table<Text, Misunderstanding, store.InMemory, ByName> =
    store.Table(),
  pub questions: store.Table<Text, Question> = store.Table(),
  pub wrong_answers: store.Table<Text, WrongAnswer, store.InMemory, BySlot> = store.Table(),
  pub right_answers: store.Table<Text, RightAnswer, store.InMemory, ByVersion> = store.Table(),
  pub quizzes: store.Table<Text, Quiz, store.InMemory, ByQuestion> = store.Table(),

  // By the id of the entry that was sent back. Each belongs to that entry's author.
  pub feedback: store.Table<Text, Private<Feedback>> = store.Table(),
}

pub State is store.Tables

pub data ByName { name: store.Index<Text> }

pub ByName is store.Indexes<Text, Misunderstanding> {
  fn add_keys(edit self, _id: Text, row: Misunderstanding) {
    @name.add_unique(entries.name_key(row.description.name))
  }
}

pub data BySlot {
  question: store.Index<Text>,
  misunderstanding: store.Index<Text>,
  slot: store.Index<(Text, Int, Text)>,
}

pub BySlot is store.Indexes<Text, WrongAnswer> {
  fn add_keys(edit self, _id: Text, row: WrongAnswer) {
    @question.add(row.slot.question_id)
    @misunderstanding.add(row.slot.misunderstanding_id)

    // One that was sent back doesn't keep a colleague from recording a better one.
    if row.review.status is not :sent_back { @slot.add(row.slot.key()) }
  }
}

pub data ByVersion { question: store.Index<Text>, version: store.Index<(Text, Int)> }

pub ByVersion is store.Indexes<Text, RightAnswer> {
  fn add_keys(edit self, _id: Text, row: RightAnswer) {
    @question.add(row.question_id)
    if row.review.status is not :sent_back { @version.add((row.question_id, row.version)) }
  }
}

pub data ByQuestion { question: store.Index<Text> }

pub ByQuestion is store.Indexes<Text, Quiz> {
  fn add_keys(edit self, _id: Text, quiz: Quiz) {
    for id in quiz.question_ids { @question.add(id) }
  }
}

pub const database = saved_state.Database<State>.new()

// Users sign in with an email address that they've shown is theirs. Their session is in a cookie.
pub const store_options: saved_state.Options = saved_state.Options {
  members: members.Options {
    token_transport: :cookie,
    names: :confirmed_emails,
    // So that a head who leaves can be removed by another.
    top_role: Role.head.rank,
  },
}

pub State is saved_state.Stored {
  keeps_members = true
  keeps_jobs = true
  staff_role = Role.head.rank  // The lowest rank for an export that takes `Staff`.

  // This runs after every change. If a rule is broken, nothing is saved, and each is also proved
  // for every mutation. state.tests shows that they refuse what they should.
  fn rules(before: State, after: State, edit tx: saved_state.Tx) {
    // A new table won't compile until it's listed here.
    State { names, misunderstandings, questions, wrong_answers, right_answers, quizzes, feedback } =
      after
    is_head = roles.is_head(tx.role)

    only_own_name = names.all_changes(before.names, (member_id, _, _) => member_id == tx.user_id)
    kept_names = tx.keeps_rule("only a head can set someone else's name", only_own_name or is_head)
    proved require kept_names

    own_misunderstandings = misunderstandings.all_changes(
      before.misunderstandings,
      (_, was, now) => {
        respects_author(was?.review.author_id, now?.review.author_id, tx.user_id, is_head)
      },
    )
    own_questions = questions.all_changes(before.questions, (_, was, now) => {
      respects_author(was?.review.author_id, now?.review.author_id, tx.user_id, is_head)
    })

    own_answers = wrong_answers.all_changes(before.wrong_answers, (_, was, now) => {
      respects_author(was?.review.author_id, now?.review.author_id, tx.user_id, is_head)
    })

    own_right_answers = right_answers.all_changes(before.right_answers, (_, was, now) => {
      respects_author(was?.review.author_id, now?.review.author_id, tx.user_id, is_head)
    })

    own_quizzes = quizzes.all_changes(before.quizzes, (_, was, now) => {
      respects_author(was?.author_id, now?.author_id, tx.user_id, is_head)
    })

    kept_authors = tx.keeps_rule(
      "an entry stays its author's, and only they or a head can change it",
      own_misunderstandings and own_questions and own_answers and own_right_answers and own_quizzes,
    )
    proved require kept_authors

    all_wait = misunderstandings.all_changes(
      before.misunderstandings,
      (_, _, now) => waits(now?.review),
    )
      and questions.all_changes(before.questions, (_, _, now) => waits(now?.review))
      and wrong_answers.all_changes(before.wrong_answers, (_, _, now) => waits(now?.review))
      and right_answers.all_changes(before.right_answers, (_, _, now) => waits(now?.review))
    kept_approval =
      tx.keeps_rule("whatever a teacher adds or changes waits for a head", all_wait or is_head)
    proved require kept_approval

    is_versioned = questions.all_changes(before.questions, (_, was, now) => keeps_history(was, now))
    kept_versions = tx.keeps_rule("a question that's changed gets a new version", is_versioned)
    proved require kept_versions

    stay_put = wrong_answers.all_changes(before.wrong_answers, (_, was, now) => {
      was is none or now is none or was?.slot == now?.slot
    })

    right_stay_put = right_answers.all_changes(before.right_answers, (_, was, now) => {
      was is none
        or now is none
        or (was?.question_id == now?.question_id and was?.version == now?.version)
    })

    kept_slots = tx.keeps_rule(
      "an answer stays with the version that it was recorded for",
      stay_put and right_stay_put,
    )
    proved require kept_slots

    only_current = wrong_answers.all_changes(before.wrong_answers, (_, was, now) => {
      now is none or not (was is some(answer) and before.has_set_aside(answer))
    })

    only_current_right = right_answers.all_changes(before.right_answers, (_, was, now) => {
      now is none or not (was is some(answer) and before.has_set_aside_right(answer))
    })

    kept_set_aside = tx.keeps_rule(
      "an answer that has been set aside can't be edited or approved",
      only_current and only_current_right,
    )
    proved require kept_set_aside

    only_removed = feedback.all_changes(before.feedback, (_, _, now) => now is none)
    kept_feedback = tx.keeps_rule("only a head writes feedback", only_removed or is_head)
    proved require kept_feedback
  }

  // These are checked after every change too, and on all the rows that a release starts with.
  fn invariants(before: State, after: State, edit checks: saved_state.Checks) {
    State { misunderstandings, questions, wrong_answers, right_answers, quizzes, .. } = after

    slots_exist = wrong_answers.all_new_values(
      before.wrong_answers,
      row => row.slot,
      slot => {
        misunderstandings.has(slot.misunderstanding_id)
          and questions.get(slot.question_id) is some(question)
          and 1 <= slot.version <= question.version()
      },
    )
    checks.guard_rule(
      "a wrong answer is for a misunderstanding and a version that exist",
      slots_exist,
    )

    // Late answers may overfill a slot. They're set aside for good, so they never compete.
    slots_fit = wrong_answers.all_changes(before.wrong_answers, (_, _, now) => {
      answer = now else return true
      after.has_set_aside(answer)
        or wrong_answers.count_by(it => it.slot, answer.slot.key()) <= most_answers
    })

    checks.guard_rule(
      "a misunderstanding has at most 10 answers to a question as it is now",
      slots_fit,
    )

    versions_exist = right_answers.all_changes(before.right_answers, (_, _, now) => {
      answer = now else return true
      questions.get(answer.question_id) is some(question)
        and 1 <= answer.version <= question.version()
    })

    checks.guard_rule("a right answer is for a version that exists", versions_exist)

    versions_fit = right_answers.all_changes(before.right_answers, (_, _, now) => {
      answer = now else return true
      after.has_set_aside_right(answer)
        or right_answers.count_by(it => it.version, (answer.question_id, answer.version))
          <= most_answers
    })

    checks.guard_rule("a question has at most 10 other right answers as it is now", versions_fit)

    questions_cleared = questions.all_changes(before.questions, (id, _, now) => {
      now is not none
        or (wrong_answers.count_by(it => it.question, id) == 0
          and right_answers.count_by(it => it.question, id) == 0)
    })

    misunderstandings_cleared = misunderstandings.all_changes(
      before.misunderstandings,
      (id, _, now) => {
        now is not none or wrong_answers.count_by(it => it.misunderstanding, id) == 0
      },
    )
    checks.guard_rule(
      "what's deleted takes its answers with it",
      questions_cleared and misunderstandings_cleared,
    )

    chosen_exist = quizzes.all_new_values(
      before.quizzes,
      quiz => quiz.question_ids,
      ids => ids.all(id => questions.has(id)),
    )
    chosen_stay = questions.all_changes(before.questions, (id, _, now) => {
      now is not none or quizzes.count_by(it => it.question, id) == 0
    })

    checks.guard_rule("a quiz's questions exist", chosen_exist and chosen_stay)
  }
}

fn State.has_set_aside(self, answer: WrongAnswer) -> Bool {
  @questions.get(answer.slot.question_id) is some(question) and answer.slot.is_set_aside(question)
}

fn State.has_set_aside_right(self, answer: RightAnswer) -> Bool {
  @questions.get(answer.question_id) is some(question) and answer.is_set_aside(question)
}
