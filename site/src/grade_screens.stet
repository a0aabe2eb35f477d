// The screens for grading, which differ only in where their questions come from.
import icons { Icon }
import ../../src/approved
import ../../src/quizzes
import ./grader { Grader }
import ./layout { Shell }

view GradeQuiz(id: Text) at "/grade/{id}" in Shell {
  live listed = await Server.quizzes.one(id)
  live guide = await Server.approved.whole_guide()

  <Heading title={@listed.quiz.details.title}/>
  <Grader name="quiz {id}" guide={@guide} question_ids={@listed.quiz.details.question_ids}/>
}

view GradeTopic(topic: Text = "") at "/grade" in Shell {
  live guide = await Server.approved.whole_guide()
  live question_ids = @guide.questions_in(topic).map(question => copy question.id)

  <Heading title={topic}/>
  if @question_ids.is_empty() {
    <p class="empty">"This topic has no approved questions."</p>
  } else {
    <Grader name="topic {topic}" guide={@guide} question_ids={@question_ids}/>
  }
}

view Heading(title: Str) {
  <title>"Grading {title}"</title>
  <a class="back" href="/"><Icon name={icons.arrow_left}/>"Grade something else"</a>
  <header><h1>{title}</h1></header>
}
