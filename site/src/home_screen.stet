// The first screen, where a teacher picks what to grade.
import icons { Icon }
import ../../share/guide { Guide }
import ../../share/quiz_check
import ../../src/approved
import ../../src/quizzes { ListedQuiz }
import ../../src/starter_set
import ./layout { Shell }
import ./typeset { Math }

view HomeScreen() at "/" in Shell {
  live guide = await Server.approved.whole_guide()
  live listed = await Server.quizzes.list()

  <title>"Grade a paper"</title>
  <header>
    <hgroup>
      <h1>"Grade a paper"</h1>
      <p>"Type one student's answers, and see which misunderstandings explain them."</p>
    </hgroup>
  </header>
  if @guide.questions.is_empty() {
    <GettingStarted/>
  } else {
    <Quizzes guide={@guide} listed={@listed}/>
    <Topics guide={@guide}/>
  }
}

view Quizzes(guide: Guide, listed: [ListedQuiz]) {
  <section>
    <header>
      <h2>"Quizzes"</h2>
      <a class="button" href="/quizzes/new"><Icon name={icons.plus}/>"New quiz"</a>
    </header>
    if listed.is_empty() {
      <p class="empty">
        "Put questions together as a quiz, to check what it can show before you give it."
      </p>
    }
    <ul class="cards quizzes">
      for each_quiz in listed key each_quiz.quiz.id { <QuizCard guide={guide} listed={each_quiz}/> }
    </ul>
  </section>
}

view QuizCard(guide: Guide, listed: ListedQuiz) {
  live details = listed.quiz.details
  live questions = guide.questions_with(@details.question_ids)
  live problem_count = quiz_check.check(@questions).problem_count()

  <li class="card">
    <div class="titled">
      <h3><a href="/quizzes/{listed.quiz.id}">{@details.title}</a></h3>
      <small>
        "{@details.question_ids.size.with_noun("question", "questions")} · {listed.author}"
      </small>
    </div>
    <ul class="preview">
      for question in @questions[..min(3, @questions.size)] {
        <li><Math text={question.wording.prompt}/></li>
      }
    </ul>
    <div class="row">
      <a class="button primary" href="/grade/{listed.quiz.id}" aria-label="Grade {@details.title}">
        "Grade"
      </a>
      <a class="button ghost" href="/quizzes/{listed.quiz.id}" aria-label="Open {@details.title}">
        "Open"
      </a>
      if @problem_count > 0 {
        <span class="badge warning end">
          {@problem_count.with_noun("blind spot", "blind spots")}
        </span>
      }
    </div>
  </li>
}

view Topics(guide: Guide) {
  <section>
    <hgroup>
      <h2>"By topic"</h2>
      <p>"Each has all of a topic's questions. Fill in the ones that the student was asked."</p>
    </hgroup>
    <ul class="topics">
      for topic in guide.topics() {
        <li>
          <a class="card titled" href="/grade?topic={topic}" aria-label="Grade {topic}">
            <strong>{topic}</strong>
            <small>{guide.questions_in(topic).size.with_noun("question", "questions")}</small>
          </a>
        </li>
      }
    </ul>
  </section>
}

view GettingStarted() {
  live may_load = Server.starter_set.may_load()

  <div class="card stack getting-started">
    <h2>"The guide has no approved questions yet"</h2>
    <ol>
      <li>
        <a href="/misunderstandings">"Describe a misunderstanding"</a> " that you keep meeting."
      </li>
      <li>
        <a href="/questions">"Share a question"</a>
        ", and record the wrong answer that it leads to."
      </li>
      <li>"Once a department head has approved them, everyone can grade with them."</li>
    </ol>
    if @may_load == true {
      <div class="row">
        <button class="primary" on.click={await Server.starter_set.load()}>
          <Icon name={icons.sparkles}/>"Load the starter set"
        </button>
        <small class="muted">"Common mistakes in fractions, decimals, powers and algebra."</small>
      </div>
    }
  </div>
}
