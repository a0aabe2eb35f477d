// What's waiting for a head, and what has been sent back to this user.
import calls
import icons { Icon }
import widgets/dialog
import widgets/toasts
import ../../src/approvals { QueueItem }
import ../../src/bulk_approval
import ../../src/submissions { Submission }
import ./concern { ConcernNote }
import ./layout { LongField, Shell }
import ./standing { Byline }
import ./submission { SubmissionBody, kind_of, link_to, title_of }

view ApprovalsScreen() at "/approvals" in Shell {
  live queue = await Server.approvals.queue()
  live unwarned = @queue.waiting.filter(it => it.concern is none).map(it => copy it.submission)

  <title>"Approvals"</title>
  <header>
    <hgroup>
      <h1>"Approvals"</h1>
      <p>"What a teacher adds or changes is used in grading once a department head approves it."</p>
    </hgroup>
  </header>
  if not @queue.sent_back.is_empty() {
    <section class="sent-back">
      <h2>"Sent back to you"</h2>
      <ul class="cards">
        for item in @queue.sent_back key item.submission.id {
          <QueueCard item={item}>
            <p class="alert danger prose">{item.standing.feedback else ""}</p>
            <a class="button" href={link_to(item.submission)}>"Open it to edit"</a>
          </QueueCard>
        }
      </ul>
    </section>
  }
  <section class="waiting">
    <header>
      <h2>
        if @queue.may_decide { "Waiting for you" } else { "Yours, waiting for a head" }
      </h2>
      if @queue.may_decide and not @unwarned.is_empty() {
        <ApproveAll unwarned={@unwarned} warned_count={@queue.waiting.size - @unwarned.size}/>
      }
    </header>
    if @queue.waiting.is_empty() { <p class="empty">"Nothing is waiting."</p> }
    <ul class="cards" tabindex="-1">
      for item in @queue.waiting key item.submission.id {
        <QueueCard item={item}>
          if @queue.may_decide { <Decision submission={item.submission}/> }
        </QueueCard>
      }
    </ul>
  </section>
}

view ApproveAll(unwarned: List<Submission>, warned_count: Int) {
  live decision = calls.deciding_on(unwarned)

  <button
    class="primary"
    on.click={
      // This is taken before asking, so that the head approves just the ones that were counted.
      seen = copy @decision.seen
      approving = counted(seen.value.size)
      if await dialog.confirm(
        "Approve {approving}?",
        detail: what_is_left(warned_count),
        accept: "Approve {approving}",
      ) {
        await Server.bulk_approval.approve(seen)
        toasts.show("Approved {approving}.", kind: :success)
      }
    }
  >
    <Icon name={icons.check_check}/>"Approve all"
  </button>
}

fn counted(entry_count: Int) -> Text { entry_count.with_noun("entry", "entries") }

fn what_is_left(warned_count: Int) -> Text {
  if warned_count == 0 { return "That will leave none waiting." }
  "That will leave {counted(warned_count)} with a warning, for you to decide singly."
}

view QueueCard(item: QueueItem, children: view()) {
  <li class="card stack">
    <p class="row">
      <span class="eyebrow">{kind_of(item.submission)}</span>
      <small class="muted end"><Byline standing={item.standing}/></small>
    </p>
    <SubmissionBody submission={item.submission} concern={item.concern}/>
    <ConcernNote concern={item.concern}/>
    children()
  </li>
}

view Decision(submission: Submission) {
  live decision = calls.deciding_on(submission)
  var is_sending_back = false

  <div class="row">
    <button
      aria-label="Approve {title_of(submission)}"
      on.click={await Server.approvals.approve(@decision.seen)}
    >
      <Icon name={icons.check}/>"Approve"
    </button>
    <button
      class="ghost"
      aria-label="Send back {title_of(submission)}"
      on.click={@is_sending_back = true}
    >
      "Send back"
    </button>
  </div>
  if @is_sending_back {
    <dialog.AlertDialog class="editor" aria-label="Send back" on.close={@is_sending_back = false}>
      <h2>"Send back “{title_of(submission)}”"</h2>
      <form on.submit={await Server.approvals.send_back(@decision.seen, form)}>
        <LongField label="What should be fixed?" name="reason" required autofocus/>
        <small class="muted">"Only its author and the department heads can read this."</small>
        <footer>
          <button type="button" on.click={@is_sending_back = false}>"Cancel"</button>
          <button class="primary">"Send it back"</button>
        </footer>
      </form>
    </dialog.AlertDialog>
  }
}
