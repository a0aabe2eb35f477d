// What's waiting for a head, and what has been sent back to this user.
import calls { CallError, Seen }
import icons { Icon }
import widgets/dialog
import widgets/toasts
import ../../src/approvals { QueueItem }
import ../../src/bulk_approval
import ../../src/entries { Feedback }
import ../../src/submissions { Submission }
import ./concern { ConcernNote }
import ./layout { LongField, Shell }
import ./noticed { Noticed, Press, is_offered }
import ./standing { Byline }
import ./submission { SubmissionBody, kind_of, link_to, title_of }

view ApprovalsScreen() at "/approvals" in Shell {
  live queue = await Server.approvals.queue()
  live offered = @queue.waiting.filter(is_offered)

  // calls.deciding_on won't do, since it forgets a change that's ten minutes old, or that came with
  // the answer to another decision.
  var noticed = Noticed()

  task follow_cards {
    restart on @queue.waiting

    @noticed.show(@queue.waiting)
  }

  // Every decision goes through this, so that what the head knows keeps up with it.
  fn decide(press: Press, send: fn() fails CallError) {
    before = copy @queue.waiting
    await send() catch e {
      if e.code == "changed_elsewhere" { @noticed.tell(press, @queue.waiting) }
      fail e
    }

    @noticed.decide(press.ids(), before, @queue.waiting)
  }

  fn decide_card(shown: Submission, send: fn(Seen<Submission>) fails CallError) {
    // allow(unchecked-edit): a refresh doesn't change what's known.
    await decide(:on_card(shown.id), () => await send(Seen.of(@noticed.as_known(shown))))
  }

  fn approve_all() {
    // This is taken before asking, so that the head approves just the ones that were counted.
    asked = @offered.map(item => @noticed.as_known(item.submission))
    press = Press.approve_all(asked.map(it => copy it.id))
    if not await confirm_all(asked.size, @queue.waiting.size - asked.size) { return }
    if @noticed.has_other_offer(@queue.waiting) {
      @noticed.tell(press, @queue.waiting)
      fail calls.invalid(
        "The queue has changed since you saw it, so none was approved. Look again."
      )
    }

    // allow(unchecked-edit): a refresh doesn't change what's known.
    await decide(press, () => await Server.bulk_approval.approve(Seen.of(asked)))
    toasts.show("Approved {counted(asked.size)}.", kind: :success)
  }

  <title>"Approvals"</title>
  <header>
    <hgroup>
      <h1>"Approvals"</h1>
      <p>"What a teacher adds or changes is used in grading once a department head approves it."</p>
    </hgroup>
  </header>
  if not @queue.sent_back.is_empty() {
    <section class="sent-back">
      <h2>"Sent back to you"</h2>
      <ul class="cards">
        for item in @queue.sent_back key item.submission.id {
          <QueueCard item={item}>
            <p class="alert danger prose">{item.standing.feedback else ""}</p>
            <a class="button" href={link_to(item.submission)}>"Open it to edit"</a>
          </QueueCard>
        }
      </ul>
    </section>
  }
  <section class="waiting">
    <header>
      <h2>
        if @queue.may_decide { "Waiting for you" } else { "Yours, waiting for a head" }
      </h2>
      if @queue.may_decide and not @offered.is_empty() {
        <button class="primary" on.click={await approve_all()}>
          <Icon name={icons.check_check}/>"Approve all"
        </button>
      }
    </header>
    if @queue.waiting.is_empty() { <p class="empty">"Nothing is waiting."</p> }
    <ul class="cards" tabindex="-1">
      for item in @queue.waiting key item.submission.id {
        <QueueCard item={item}>
          if @queue.may_decide {
            <Decision
              submission={item.submission}
              on.approve={
                await decide_card(item.submission, seen => await Server.approvals.approve(seen))
              }
              on.send_back={
                await decide_card(
                  item.submission,
                  seen => await Server.approvals.send_back(seen, value),
                )
              }
            />
          }
        </QueueCard>
      }
    </ul>
  </section>
}

fn confirm_all(approving_count: Int, warned_count: Int) -> Bool {
  await dialog.confirm(
    "Approve {counted(approving_count)}?",
    detail: what_is_left(warned_count),
    accept: "Approve {counted(approving_count)}",
  )
}

fn counted(entry_count: Int) -> Text { entry_count.with_noun("entry", "entries") }

fn what_is_left(warned_count: Int) -> Text {
  if warned_count == 0 { return "That will leave none waiting." }
  "That will leave {counted(warned_count)} with a warning, for you to decide singly."
}

view QueueCard(item: QueueItem, children: view()) {
  <li class="card stack">
    <p class="row">
      <span class="eyebrow">{kind_of(item.submission)}</span>
      <small class="muted end"><Byline standing={item.standing}/></small>
    </p>
    <SubmissionBody submission={item.submission} concern={item.concern}/>
    <ConcernNote concern={item.concern}/>
    children()
  </li>
}

view Decision(submission: Submission, on.approve, on.send_back: Feedback) {
  var is_sending_back = false

  fn send_back(reason: Feedback) { await on.send_back(reason) }

  <div class="row">
    <button aria-label="Approve {title_of(submission)}" on.click={await on.approve()}>
      <Icon name={icons.check}/>"Approve"
    </button>
    <button
      class="ghost"
      aria-label="Send back {title_of(submission)}"
      on.click={@is_sending_back = true}
    >
      "Send back"
    </button>
  </div>
  if @is_sending_back {
    <dialog.AlertDialog class="editor" aria-label="Send back" on.close={@is_sending_back = false}>
      <h2>"Send back “{title_of(submission)}”"</h2>
      <form on.submit={await send_back(form)}>
        <LongField label="What should be fixed?" name="reason" required autofocus/>
        <small class="muted">"Only its author and the department heads can read this."</small>
        <footer>
          <button type="button" on.click={@is_sending_back = false}>"Cancel"</button>
          <button class="primary">"Send it back"</button>
        </footer>
      </form>
    </dialog.AlertDialog>
  }
}
