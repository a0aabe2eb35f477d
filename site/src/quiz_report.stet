// Says what a quiz can't show, and which questions would fix that.
import icons { Icon }
import ../../share/guide { Guide, Question }
import ../../share/quiz_check
import ../../share/warnings
import ./predictions { MisunderstandingLink, QuestionLink }

// `button` is drawn beside each question that's suggested.
pub view QuizReport(guide: Guide, question_ids: [Text], button: view(Question) = view(_) {}) {
  live found = quiz_check.check(guide.questions_with(question_ids))

  <h2>"What it can show"</h2>
  <p class="muted caught">
    "It catches {@found.caught.size.with_noun("misunderstanding", "misunderstandings")}."
  </p>
  if @found.problem_count() == 0 and not @found.caught.is_empty() {
    <p class="alert success">
      "No recorded mistake slips through it, and it can tell them all apart."
    </p>
  }
  for (first, second) in @found.confused key (first, second) {
    <Problem better={warnings.best_to_tell_apart(guide.questions, [first, second])} button={button}>
      "It can't tell " <MisunderstandingLink guide={guide} id={first}/>
      " from " <MisunderstandingLink guide={guide} id={second}/> "."
    </Problem>
  }
  for id in @found.missed {
    <Problem
      better={guide.questions.first_where(question => warnings.catches(question, id))}
      button={button}
    >
      "It misses "
      <MisunderstandingLink guide={guide} id={id}/>
      ", which gives the right answer here."
    </Problem>
  }
}

view Problem(better: read Question?, button: view(Question), children: view()) {
  <div class="card stack problem">
    <p class="caution"><Icon name={icons.triangle_alert}/><span>children()</span></p>
    <div class="suggestion">
      if better is some(question) {
        <div class="row">
          <p>"To fix that, add " <QuestionLink question={question}/></p>
          button(question)
        </div>
      } else {
        <p>"No question in the guide fixes that yet."</p>
      }
    </div>
  </div>
}
