// What the server saves, and the rules that it follows. Rows are held in memory, and each change is
// synced to a log on disk before the reply is sent.
import server/members
import server/private_rows { Private }
import server/saved_state
import server/store
import ./entries { Feedback, Misunderstanding, Question, Quiz, WrongAnswer }
import ./roles { Role }
import ./rules { keeps_history, respects_approval, respects_author }

// A form shows the message that follows each `where`.
pub type UserName = Text
  where not it.is_blank() and it.char_count() <= 100, "Enter a name of up to 100 characters."

pub type State {
  // By user id. Show these to others, and not email addresses.
  pub names: store.Table<Text, UserName> = store.Table(),
  pub misunderstandings: store.Table<Text, Misunderstanding, store.InMemory, ByName> =
    store.Table(),
  pub questions: store.Table<Text, Question> = store.Table(),
  pub wrong_answers: store.Table<Text, WrongAnswer, store.InMemory, BySlot> = store.Table(),
  pub quizzes: store.Table<Text, Quiz, store.InMemory, ByQuestion> = store.Table(),

  // By the id of the entry that was sent back. Each belongs to that entry's author.
  pub feedback: store.Table<Text, Private<Feedback>> = store.Table(),
}

pub State is store.Tables

pub data ByName { name: store.Index<Text> }

pub ByName is store.Indexes<Text, Misunderstanding> {
  fn add_keys(edit self, _id: Text, row: Misunderstanding) {
    @name.add_unique(entries.name_key(row.description.name))
  }
}

pub data BySlot {
  question: store.Index<Text>,
  misunderstanding: store.Index<Text>,
  slot: store.Index<(Text, Int, Text)>,
}

pub BySlot is store.Indexes<Text, WrongAnswer> {
  fn add_keys(edit self, _id: Text, row: WrongAnswer) {
    @question.add(row.slot.question_id)
    @misunderstanding.add(row.slot.misunderstanding_id)

    // One that was sent back doesn't keep a colleague from recording a better one.
    if row.review.status is not :sent_back { @slot.add_unique(row.slot.key()) }
  }
}

pub data ByQuestion { question: store.Index<Text> }

pub ByQuestion is store.Indexes<Text, Quiz> {
  fn add_keys(edit self, _id: Text, quiz: Quiz) {
    for id in quiz.question_ids { @question.add(id) }
  }
}

pub const database = saved_state.Database<State>.new()

// Users sign in with an email address that they've shown is theirs. Their session is in a cookie.
pub const store_options: saved_state.Options = saved_state.Options {
  members: members.Options {
    token_transport: :cookie,
    names: :confirmed_emails,
    // So that a head who leaves can be removed by another.
    top_role: Role.head.rank,
  },
}

pub State is saved_state.Stored {
  keeps_members = true
  keeps_jobs = true
  staff_role = Role.head.rank  // The lowest rank for an export that takes `Staff`.

  // This runs after every change, whichever mutation, job or sign-up made it. If a rule is broken,
  // nothing is saved. To add a rule, copy one of these, and test it in state.tests.
  fn rules(before: State, after: State, edit tx: saved_state.Tx) {
    // A new table won't compile until it's listed here.
    State { names, misunderstandings, questions, wrong_answers, quizzes, feedback } = after
    is_head = roles.is_head(tx.role)

    only_own_name = names.all_changes(before.names, (member_id, _, _) => member_id == tx.user_id)
    tx.guard_rule("only a head can set someone else's name", only_own_name or is_head)

    by_authors = misunderstandings.all_changes(before.misunderstandings, (_, was, now) => {
      respects_author(was?.review.author_id, now?.review.author_id, tx.user_id, is_head)
    })
      and questions.all_changes(before.questions, (_, was, now) => {
        respects_author(was?.review.author_id, now?.review.author_id, tx.user_id, is_head)
      })
      and wrong_answers.all_changes(before.wrong_answers, (_, was, now) => {
        respects_author(was?.review.author_id, now?.review.author_id, tx.user_id, is_head)
      })
      and quizzes.all_changes(before.quizzes, (_, was, now) => {
        respects_author(was?.author_id, now?.author_id, tx.user_id, is_head)
      })

    tx.guard_rule("an entry stays its author's, and only they or a head can change it", by_authors)

    all_wait = misunderstandings.all_changes(before.misunderstandings, (_, _, now) => {
      respects_approval(now?.review, is_head)
    })
      and questions.all_changes(
        before.questions,
        (_, _, now) => respects_approval(now?.review, is_head),
      )
      and wrong_answers.all_changes(
        before.wrong_answers,
        (_, _, now) => respects_approval(now?.review, is_head),
      )

    tx.guard_rule("whatever a teacher adds or changes waits for a head", all_wait)

    is_versioned = questions.all_changes(before.questions, (_, was, now) => keeps_history(was, now))
    tx.guard_rule("a question that's changed gets a new version", is_versioned)

    stay_put = wrong_answers.all_changes(before.wrong_answers, (_, was, now) => {
      was is none or now is none or was?.slot == now?.slot
    })

    tx.guard_rule("a wrong answer stays with the version that it was recorded for", stay_put)

    only_removed = feedback.all_changes(before.feedback, (_, _, now) => now is none)
    tx.guard_rule("only a head writes feedback", only_removed or is_head)
  }

  // These are about all the rows, so a release also tests them on those that it starts with.
  fn invariants(before: State, after: State, edit checks: saved_state.Checks) {
    State { misunderstandings, questions, wrong_answers, quizzes, .. } = after

    slots_exist = wrong_answers.all_new_values(
      before.wrong_answers,
      row => row.slot,
      slot => {
        misunderstandings.has(slot.misunderstanding_id)
          and questions.get(slot.question_id) is some(question)
          and 1 <= slot.version <= question.version()
      },
    )

    checks.guard_rule(
      "a wrong answer is for a misunderstanding and a version that exist",
      slots_exist,
    )

    none_left_behind = questions.all_changes(before.questions, (id, _, now) => {
      now is not none or wrong_answers.count_by(it => it.question, id) == 0
    })
      and misunderstandings.all_changes(before.misunderstandings, (id, _, now) => {
        now is not none or wrong_answers.count_by(it => it.misunderstanding, id) == 0
      })

    checks.guard_rule("what's deleted takes its wrong answers with it", none_left_behind)

    quizzes_are_whole = quizzes.all_new_values(
      before.quizzes,
      quiz => quiz.question_ids,
      ids => ids.all(id => questions.has(id)),
    )
      and questions.all_changes(before.questions, (id, _, now) => {
        now is not none or quizzes.count_by(it => it.question, id) == 0
      })

    checks.guard_rule("a quiz's questions exist", quizzes_are_whole)
  }
}
