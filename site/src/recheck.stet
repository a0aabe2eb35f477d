// Whether an answer that was set aside has been dealt with, and the button that checks it again.
import ../../share/wording { Wording }
import ./answer_rows { AnswerRow }
import ./typeset { Math }

pub type Progress = unchecked | replaced | restored

// Nothing saved says which new answer stands for which old one. So this goes by how many answers
// its group had for its version, and by those that the group has now.
pub fn progress_of(row: AnswerRow, all: [AnswerRow], wording: Wording) -> Progress {
  var had = 0, has = List<Text>()
  for other in all {
    if other.group != row.group or other.standing.status is :sent_back { continue }
    if other.version == row.version { had += 1 }
    if not other.is_set_aside { has.push(other.text) }
  }

  if wording.is_among(row.text, has) { return :restored }
  if has.size >= max(had, 1) { :replaced } else { :unchecked }
}

// One that only seems to be replaced can still be checked again.
pub view Recheck(progress: Progress, title: Str, on.recheck) {
  if progress is not :unchecked { <span class="badge">"Replaced"</span> }
  if progress is not :restored {
    <button class="small" aria-label="Check {title} again" on.click={on.recheck()}>
      "Check again"
    </button>
  }
}

pub view WasFor(asked: Wording) {
  <small>
    "Was for " <Math text={asked.prompt}/> " (right answer " <Math text={asked.right_answer}/> ")"
  </small>
}
