// One misunderstanding.
import calls
import icons { Icon }
import router
import ../../src/approved
import ../../src/misunderstandings { MisunderstandingPage }
import ./deleting { confirm_delete }
import ./layout { Shell }
import ./misunderstanding_forms { EditMisunderstanding }
import ./sightings { Sightings }
import ./standing { Byline, StandingNotice }

view MisunderstandingScreen(id: Text) at "/misunderstandings/{id}" in Shell {
  live page = await Server.misunderstandings.page(id)
  live guide = await Server.approved.whole_guide()
  live description = @page.misunderstanding.description

  <title>{@description.name}</title>
  <a class="back" href="/misunderstandings"><Icon name={icons.arrow_left}/>"Misunderstandings"</a>
  <header>
    <hgroup>
      <h1>{@description.name}</h1>
      <p>"{@description.topic} · " <Byline standing={@page.standing}/></p>
    </hgroup>
    if @page.standing.may_change { <ChangeButtons page={@page}/> }
  </header>
  <StandingNotice standing={@page.standing}/>
  <div class="columns">
    <div class="card stack">
      <h2 class="eyebrow">"What the student does"</h2>
      <p class="prose">{@description.method}</p>
    </div>
    if not @description.advice.is_blank() {
      <div class="card stack">
        <h2 class="eyebrow">"How to help"</h2>
        <p class="prose">{@description.advice}</p>
      </div>
    }
  </div>
  <Sightings guide={@guide} id={id}/>
}

view ChangeButtons(page: MisunderstandingPage) {
  live decision = calls.deciding_on(page.misunderstanding)
  var is_editing = false

  <div class="row">
    <button on.click={@is_editing = true}><Icon name={icons.pencil}/>"Edit"</button>
    <button
      class="ghost"
      on.click={
        question = "Delete “{page.misunderstanding.description.name}”?"
        if await confirm_delete(question, page.misunderstanding.wrong_answer_count) {
          await Server.misunderstandings.delete(@decision.seen)
          router.push("/misunderstandings")
        }
      }
    >
      "Delete"
    </button>
  </div>
  if @is_editing {
    <EditMisunderstanding page={page} on.close={@is_editing = false}/>
  }
}
