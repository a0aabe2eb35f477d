// One row of a question's screen, for a wrong answer and an "Also right" alike.
import calls { Seen }
import icons { Icon }
import widgets/dialog
import ../../share/invisible { visible }
import ../../share/wording { Wording }
import ../../src/reviews { Standing }
import ../../src/right_answers { ListedRightAnswer }
import ../../src/wrong_answers { ListedWrongAnswer }
import ./recheck { Progress, Recheck, WasFor }
import ./standing { Byline, StatusBadge }
import ./typeset { AnswerChip, Math }

pub type AnyAnswer = wrong(ListedWrongAnswer) | right(ListedRightAnswer)

// What both kinds have. `answer` has the rest.
pub data AnswerRow {
  key id: Text,
  answer: AnyAnswer,
  text: Text,
  title: Text,   // What its buttons' labels call it.
  group: Text?,  // Its misunderstanding's id. The other right answers are one group, with none.
  version: Int,
  asked: Wording,
  is_set_aside: Bool,
  standing: Standing,
}

pub fn wrong_row(answer: ListedWrongAnswer) -> AnswerRow {
  ListedWrongAnswer { shown, version, asked, is_set_aside, standing, .. } = answer
  AnswerRow {
    id: shown.id,
    answer: :wrong(answer),
    text: shown.attempt.answer,
    title: visible("{shown.attempt.answer} for {answer.misunderstanding_name}"),
    group: answer.misunderstanding_id,
    version,
    asked,
    is_set_aside,
    standing,
  }
}

pub fn right_row(answer: ListedRightAnswer) -> AnswerRow {
  ListedRightAnswer { shown, version, asked, is_set_aside, standing } = answer
  AnswerRow {
    id: shown.id,
    answer: :right(answer),
    text: shown.answer,
    title: "{visible(shown.answer)} as also right",
    group: none,
    version,
    asked,
    is_set_aside,
    standing,
  }
}

// `children` are its warning, if it has one.
pub view CurrentRow(row: AnswerRow, is_right: Bool, children: view(), on.edit) {
  <li>
    <AnswerChip text={row.text} is_right={is_right}/>
    <div class="titled">
      if row.answer is :wrong(answer) {
        <ItsMisunderstanding answer={answer}/>
        if not answer.shown.attempt.working.is_blank() {
          <Math text={answer.shown.attempt.working}/>
        }
      }
      <small><Byline standing={row.standing}/></small>
      if row.standing.feedback is some(reason) {
        <p class="danger prose">"Sent back: {reason}"</p>
      }
    </div>
    if row.standing.status is not :approved {
      <StatusBadge status={row.standing.status}/>
    } else if row.answer is :wrong(answer) and answer.misunderstanding_status is not :approved {
      <span class="badge warning">"Its misunderstanding isn't approved"</span>
    }
    if row.standing.may_change {
      <button class="ghost icon" aria-label="Edit {row.title}" on.click={on.edit()}>
        <Icon name={icons.pencil}/>
      </button>
      <DeleteAnswer row={row}/>
    }
    children()
  </li>
}

pub view SetAsideRow(row: AnswerRow, progress: Progress, on.recheck) {
  <li>
    <AnswerChip text={row.text}/>
    <div class="titled">
      match row.answer {
        :wrong(answer) => <ItsMisunderstanding answer={answer}/>
        :right(_) => <strong>"Also right"</strong>
      }
      <WasFor asked={row.asked}/>
    </div>
    <Recheck progress={progress} title={row.title} on.recheck={on.recheck()}/>
    if row.standing.may_change { <DeleteAnswer row={row}/> }
  </li>
}

view ItsMisunderstanding(answer: ListedWrongAnswer) {
  <a href="/misunderstandings/{answer.misunderstanding_id}">{answer.misunderstanding_name}</a>
}

view DeleteAnswer(row: AnswerRow) {
  match row.answer {
    :wrong(answer) => <DeleteButton
      shown={answer.shown}
      title={row.title}
      asks="Delete this wrong answer?"
      on.delete={await Server.wrong_answers.delete(value)}
    />
    :right(answer) => <DeleteButton
      shown={answer.shown}
      title={row.title}
      asks="Delete this right answer?"
      on.delete={await Server.right_answers.delete(value)}
    />
  }
}

view DeleteButton<T: Owned + Copy + Equal>(shown: T, title: Str, asks: Str, on.delete: Seen<T>) {
  live decision = calls.deciding_on(shown)

  <button
    class="ghost icon"
    aria-label="Delete {title}"
    on.click={
      if await dialog.confirm(asks, accept: "Delete it", is_destructive: true) {
        await on.delete(@decision.seen)
      }
    }
  >
    <Icon name={icons.trash_2}/>
  </button>
}
