// What the server saves, and the rules that it follows. Rows are held in memory, and each change is
// synced to a log on disk before the reply is sent.
import server/members
import server/saved_state
import server/store
import ./entries { Misunderstanding, Question }
import ./roles { Role }
import ./rules { keeps_history, respects_approval, respects_author }

// A form shows the message that follows each `where`.
pub type UserName = Text
  where not it.is_blank() and it.char_count() <= 100, "Enter a name of up to 100 characters."

pub type State {
  // By user id. Show these to others, and not email addresses.
  pub names: store.Table<Text, UserName> = store.Table(),
  pub misunderstandings: store.Table<Text, Misunderstanding, store.InMemory, ByName> =
    store.Table(),
  pub questions: store.Table<Text, Question> = store.Table(),
}

pub State is store.Tables

pub data ByName { name: store.Index<Text> }

pub ByName is store.Indexes<Text, Misunderstanding> {
  fn add_keys(edit self, _id: Text, row: Misunderstanding) {
    @name.add_unique(entries.name_key(row.description.name))
  }
}

pub const database = saved_state.Database<State>.new()

// Users sign in with an email address that they've shown is theirs. Their session is in a cookie.
pub const store_options: saved_state.Options = saved_state.Options {
  members: members.Options {
    token_transport: :cookie,
    names: :confirmed_emails,
    // So that a head who leaves can be removed by another.
    top_role: Role.head.rank,
  },
}

pub State is saved_state.Stored {
  keeps_members = true
  keeps_jobs = true
  staff_role = Role.head.rank  // The lowest rank for an export that takes `Staff`.

  // This runs after every change, whichever mutation, job or sign-up made it. If a rule is broken,
  // nothing is saved. To add a rule, copy one of these, and test it in state.tests.
  fn rules(before: State, after: State, edit tx: saved_state.Tx) {
    // A new table won't compile until it's listed here.
    State { names, misunderstandings, questions } = after
    is_head = roles.is_head(tx.role)

    only_own_name = names.all_changes(before.names, (member_id, _, _) => member_id == tx.user_id)
    tx.guard_rule("only a head can set someone else's name", only_own_name or is_head)

    by_authors = misunderstandings.all_changes(before.misunderstandings, (_, was, now) => {
      respects_author(was?.review.author_id, now?.review.author_id, tx.user_id, is_head)
    })
      and questions.all_changes(before.questions, (_, was, now) => {
        respects_author(was?.review.author_id, now?.review.author_id, tx.user_id, is_head)
      })

    tx.guard_rule("an entry stays its author's, and only they or a head can change it", by_authors)

    all_wait = misunderstandings.all_changes(before.misunderstandings, (_, _, now) => {
      respects_approval(now?.review, is_head)
    })
      and questions.all_changes(
        before.questions,
        (_, _, now) => respects_approval(now?.review, is_head),
      )

    tx.guard_rule("whatever a teacher adds or changes waits for a head", all_wait)

    is_versioned = questions.all_changes(before.questions, (_, was, now) => keeps_history(was, now))
    tx.guard_rule("a question that's changed gets a new version", is_versioned)
  }
}
