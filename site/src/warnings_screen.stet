// Every weak spot in the approved questions, each with a better question if the guide has one.
import widgets/tabs
import ../../share/guide { Guide, Question }
import ../../share/warnings { Clash }
import ../../src/approved
import ./layout { Shell }
import ./predictions { QuestionLink, TieBreaker, WhatEachGives }

type Kind = clashes | lucky

view WarningsScreen(edit show: Kind = :clashes, edit topic: Text = "") at "/warnings" in Shell {
  live guide = await Server.approved.whole_guide()
  live questions = if @topic.is_empty() {
    copy @guide.questions
  } else {
    @guide.questions_in(@topic)
  }

  // The chosen topic stays on offer if it loses its questions, so that the filter never looks off.
  live topics = if @questions.is_empty() and not @topic.is_empty() {
    @guide.topics() + [@topic]
  } else {
    @guide.topics()
  }

  live clashes = @questions.flat_map(
    question => warnings.clashes(question).map(clash => (copy question, copy clash))
  )
  live lucky =
    @questions.flat_map(question => warnings.lucky(question).map(id => (copy question, copy id)))

  <title>"Warnings"</title>
  <header>
    <hgroup>
      <h1>"Warnings"</h1>
      <p>"Approved questions whose answers can mislead whoever grades them."</p>
    </hgroup>
    <select aria-label="Topic" value={edit @topic}>
      <option value="">"All topics"</option>
      for name in @topics { <option value={name}>{name}</option> }
    </select>
  </header>
  <tabs.Tabs
    id="kinds"
    aria-label="Kinds of warning"
    items={Kind.all}
    selected={@show}
    on.select={@show = value}
  >
    view label(kind) {
      match kind {
        :clashes => "Same wrong answer ({@clashes.size})"
        :lucky => "Right by luck ({@lucky.size})"
      }
    }
  </tabs.Tabs>
  <tabs.Panel id="kinds">
    match @show {
      :clashes => <Clashes guide={@guide} found={@clashes}/>
      :lucky => <LuckyAnswers guide={@guide} found={@lucky}/>
    }
  </tabs.Panel>
}

view Clashes(guide: Guide, found: [(Question, Clash)]) {
  if found.is_empty() {
    <p class="empty">"No two methods give the same wrong answer to a question."</p>
  }
  <ul class="cards">
    for i, (question, clash) in found key i {
      <li class="card stack">
        <h3><QuestionLink question={question}/></h3>
        <p class="muted">"This can't show which of these a student did."</p>
        <WhatEachGives
          guide={guide}
          question={question}
          predictions={warnings.giving(question, clash.answer)}
        />
        <TieBreaker guide={guide} questions={guide.questions} ids={clash.misunderstanding_ids}/>
      </li>
    }
  </ul>
}

view LuckyAnswers(guide: Guide, found: [(Question, Text)]) {
  if found.is_empty() {
    <p class="empty">"No faulty method gives a question's right answer."</p>
  }
  <ul class="cards">
    for i, (question, id) in found key i {
      predictions = question.predictions_for(id)
      <li class="card stack">
        <h3><QuestionLink question={question}/></h3>
        <p class="muted">
          if predictions.all(it => question.is_right(it.answer)) {
            "A student who does this still gets it right."
          } else {
            "A student who does this may still get it right."
          }
        </p>
        <WhatEachGives guide={guide} question={question} predictions={predictions}/>
        <div class="suggestion">
          if guide.questions.first_where(other => warnings.catches(other, id)) is some(better) {
            <p>"To catch it, ask " <QuestionLink question={better}/></p>
          } else {
            <p>"No question in the guide catches it yet."</p>
          }
        </div>
      </li>
    }
  </ul>
}
