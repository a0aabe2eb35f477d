// Each answer that a misunderstanding gives to an approved question.
import ../../share/guide { Guide, Question }
import ../../share/warnings { Rival }
import ./concern { ConcernNote }
import ./predictions { QuestionLink }
import ./typeset { AnswerChip, Math }

pub view Sightings(guide: Guide, id: Str) {
  live sightings = guide.questions.flat_map(
    question => question.predictions_for(id).map(prediction => (copy question, copy prediction))
  )

  <section>
    <h2>"How it shows"</h2>
    if @sightings.is_empty() {
      <p class="empty">"It has no approved answers yet. Open a question to record one."</p>
    }
    <ul class="list answers">
      for i, (question, prediction) in @sightings key i {
        <li>
          <AnswerChip text={prediction.answer} is_right={question.is_right(prediction.answer)}/>
          <div class="titled">
            <QuestionLink question={question}/>
            if not prediction.working.is_blank() {
              <small><Math text={prediction.working}/></small>
            }
            <ConcernNote
              concern={warnings.concern(
                question.wording,
                question.also_right,
                prediction.answer,
                rivals(guide, question, id),
              )}
            />
          </div>
          <small class="muted">"Right answer " <Math text={question.wording.right_answer}/></small>
        </li>
      }
    </ul>
  </section>
}

fn rivals(guide: Guide, question: Question, id: Str) -> List<Rival> {
  others = question.predictions.filter(it => it.misunderstanding_id != id)
  others.map(it => Rival { name: guide.name_of(it.misunderstanding_id), answer: it.answer })
}
