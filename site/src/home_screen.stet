// The first screen, where a teacher picks what to grade.
import icons { Icon }
import ../../share/guide { Guide }
import ../../src/approved
import ../../src/starter_set
import ./layout { Shell }

view HomeScreen() at "/" in Shell {
  live guide = await Server.approved.whole_guide()

  <title>"Grade a paper"</title>
  <header>
    <hgroup>
      <h1>"Grade a paper"</h1>
      <p>"Type one student's answers, and see which misunderstandings explain them."</p>
    </hgroup>
  </header>
  if @guide.questions.is_empty() { <GettingStarted/> } else { <Topics guide={@guide}/> }
}

view Topics(guide: Guide) {
  <section>
    <hgroup>
      <h2>"By topic"</h2>
      <p>"Each has all of a topic's questions. Fill in the ones that the student was asked."</p>
    </hgroup>
    <ul class="topics">
      for topic in guide.topics() {
        <li>
          <a class="card titled" href="/grade?topic={topic}" aria-label="Grade {topic}">
            <strong>{topic}</strong>
            <small>{guide.questions_in(topic).size.with_noun("question", "questions")}</small>
          </a>
        </li>
      }
    </ul>
  </section>
}

view GettingStarted() {
  live may_load = Server.starter_set.may_load()

  <div class="card stack getting-started">
    <h2>"The guide has no approved questions yet"</h2>
    <ol>
      <li>
        <a href="/misunderstandings">"Describe a misunderstanding"</a> " that you keep meeting."
      </li>
      <li>
        <a href="/questions">"Share a question"</a>
        ", and record the wrong answer that it leads to."
      </li>
      <li>"Once a department head has approved them, everyone can grade with them."</li>
    </ol>
    if @may_load == true {
      <div class="row">
        <button class="primary" on.click={await Server.starter_set.load()}>
          <Icon name={icons.sparkles}/>"Load the starter set"
        </button>
        <small class="muted">"Common mistakes in fractions, decimals, powers and algebra."</small>
      </div>
    }
  </div>
}
