// Shows an entry of any kind, with all that a head needs in order to check it.
import ../../share/invisible { visible }
import ../../share/warnings { Concern }
import ../../src/entries { Description }
import ../../src/questions { QuestionDetails }
import ../../src/submissions { AddedAnswer, Submission, WorkedAnswer }
import ./typeset { AnswerChip, Math }

pub fn kind_of(submission: Submission) -> Str {
  match submission.content {
    :question(_) => "Question"
    :misunderstanding(_) => "Misunderstanding"
    :wrong_answer(_) => "Wrong answer"
    :right_answer(_) => "Also right"
  }
}

pub fn title_of(submission: Submission) -> Text {
  visible(match submission.content {
    :question(details) => details.wording.prompt
    :misunderstanding(description) => description.name
    :wrong_answer(worked) => "{worked.attempt.answer} for {worked.misunderstanding.name}"
    :right_answer(added) => "{added.answer} as also right"
  })
}

pub fn link_to(submission: Submission) -> Href {
  match submission.content {
    :question(_) => "/questions/{submission.id}"
    :misunderstanding(_) => "/misunderstandings/{submission.id}"
    :wrong_answer(worked) => "/questions/{worked.question_id}"
    :right_answer(added) => "/questions/{added.question_id}"
  }
}

pub view SubmissionBody(submission: Submission, concern: Concern?) {
  <h3>
    <a href={link_to(submission)}>
      match submission.content {
        :question(details) => <Math text={details.wording.prompt}/>
        :misunderstanding(description) => "{description.name}"
        :wrong_answer(worked) => <Math text={worked.asked.prompt}/>
        :right_answer(added) => <Math text={added.asked.prompt}/>
      }
    </a>
  </h3>
  <dl class="facts">
    match submission.content {
      :question(details) => <QuestionFacts details={details}/>
      :misunderstanding(description) => <MisunderstandingFacts description={description}/>
      :wrong_answer(worked) => <AnswerFacts
        worked={worked}
        is_right={concern is some(:gives_right_answer)}
      />
      :right_answer(added) => <RightAnswerFacts added={added}/>
    }
  </dl>
}

view QuestionFacts(details: QuestionDetails) {
  <Fact label="Right answer">
    <AnswerChip text={details.wording.right_answer} is_right={true}/>
  </Fact>
  <Fact label="Compared">{details.wording.matching.label}</Fact>
  <Fact label="Topic">{details.topic}</Fact>
}

view MisunderstandingFacts(description: Description) {
  <Fact label="The student">{description.method}</Fact>
  if not description.advice.is_blank() { <Fact label="How to help">{description.advice}</Fact> }
  <Fact label="Topic">{description.topic}</Fact>
}

view AnswerFacts(worked: WorkedAnswer, is_right: Bool) {
  live attempt = worked.attempt

  <Fact label="Right answer"><AnswerChip text={worked.asked.right_answer} is_right={true}/></Fact>
  <Fact label="Method">
    <span class="titled">
      {worked.misunderstanding.name} <small>{worked.misunderstanding.method}</small>
    </span>
  </Fact>
  <Fact label="It gives">
    <AnswerChip text={@attempt.answer} is_right={is_right}/>
  </Fact>
  if not @attempt.working.is_blank() {
    <Fact label="Working"><Math text={@attempt.working}/></Fact>
  }
}

view RightAnswerFacts(added: AddedAnswer) {
  <Fact label="Right answer"><AnswerChip text={added.asked.right_answer} is_right={true}/></Fact>
  <Fact label="Also right"><AnswerChip text={added.answer} is_right={true}/></Fact>
  <Fact label="Compared">{added.asked.matching.label}</Fact>
}

view Fact(label: Str, children: view()) {
  <dt>{label}</dt>
  <dd class="prose">children()</dd>
}
