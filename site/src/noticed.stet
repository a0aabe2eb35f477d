// What a head can be taken to know of the queue, for as long as Approvals is open. The cards follow
// colleagues' changes, but this only does once the head has been told. That's how the first press
// after a change is stopped, and the second isn't:
// - A decision sends each entry as the head knows it, so the server refuses one that has changed.
// - "Approve all" is also stopped on the page, if it would take other entries than the head knows.
// - Either way the head has then been told, and `tell` brings this up to date.
import ../../src/approvals { QueueItem }
import ../../src/submissions { Submission }

pub type Noticed {
  // Each entry as its card first showed it, or as it was when the head was told that it had
  // changed.
  entries: Map<Text, Submission> = Map(),

  // The ids that "Approve all" is known to stand for, or none while it isn't offered.
  offered: Set<Text>? = none,
}

pub fn Noticed.new() -> Noticed { Noticed {} }

// A card's Approve or Send back, or "Approve all", with the ids of the entries that it decides.
pub type Press = on_card(Text) | approve_all(List<Text>)

pub fn Press.ids(self) -> List<Text> {
  match self {
    :on_card(id) => [id]
    :approve_all(ids) => ids
  }
}

// Whether "Approve all" takes this card.
pub fn is_offered(item: QueueItem) -> Bool { item.concern is none }

fn offered_ids(waiting: [QueueItem]) -> Set<Text> {
  Set.of(waiting.filter(is_offered).map(item => copy item.submission.id))
}

// The screen now has these cards.
pub fn Noticed.show(edit self, waiting: [QueueItem]) {
  // Redrawing a card doesn't tell the head that it has changed.
  claim every id, known in old @entries { @entries.get(id) == known }
  claim every item in waiting { @entries.has(item.submission.id) }

  for item in waiting {
    if not @entries.has(item.submission.id) { @entries[item.submission.id] = item.submission }
  }

  ids = offered_ids(waiting)
  if ids.is_empty() { @offered = none } else if @offered is none { @offered = ids }
}

// ## Before a press is sent

pub fn Noticed.as_known(self, shown: Submission) -> Submission {
  copy @entries.get(shown.id) else shown
}

// Whether "Approve all" now stands for other entries, through a colleague's doing.
pub fn Noticed.has_other_offer(self, waiting: [QueueItem]) -> Bool {
  @offered is some(known) and known != offered_ids(waiting)
}

// ## After a press that was stopped

// The head has been told that what this press would decide has changed.
pub fn Noticed.tell(edit self, press: Press, waiting: [QueueItem]) {
  claim if press is :on_card(id) {
    every other, known in old @entries { other == id or @entries.get(other) == known }
  }

  match press {
    :on_card(id) => if waiting.first_where(item => item.submission.id == id) is some(item) {
      @entries[id] = item.submission
    }
    :approve_all(_) => {
      for item in waiting {
        if is_offered(item) { @entries[item.submission.id] = item.submission }
      }

      @offered = none
      @show(waiting)
    }
  }
}

// ## After a press that worked

// The head has decided these entries, which took the queue from `before` to `waiting`.
pub fn Noticed.decide(edit self, ids: [Text], before: [QueueItem], waiting: [QueueItem]) {
  // Deciding one card doesn't tell the head that another has changed.
  claim every id, known in old @entries { ids.has(id) or @entries.get(id) == known }

  @show(waiting)
  @forget(ids, waiting)
  @follow_warnings(before, waiting)
}

// If one of these is handed in again, that's a new card. One that's back already stays as it's
// known.
fn Noticed.forget(edit self, ids: [Text], waiting: [QueueItem]) {
  still_waiting = Set.of(waiting.map(item => copy item.submission.id))
  for id in ids {
    if not still_waiting.has(id) { _ = @entries.swap_remove(id) }
    if edit @offered is some(offered) { _ = offered.swap_remove(id) }
  }
}

// A decision can give other cards a warning or clear one, so that's taken for the head's own doing.
// It can't bring a new card, so one that wasn't there before is still news.
fn Noticed.follow_warnings(edit self, before: [QueueItem], waiting: [QueueItem]) {
  edit offered = @offered else return
  was_offered = Map.of(before, item => (copy item.submission.id, is_offered(item)))
  for item in waiting {
    id = item.submission.id
    match (was_offered.get(id), is_offered(item)) {
      (some(false), true) => offered.add(id)
      (some(true), false) => _ = offered.swap_remove(id)
      else => {}
    }
  }
}
