// What a head can be taken to know of the queue, for as long as Approvals is open. The cards follow
// colleagues' changes, but this only does once the head has been told.
import ../../src/approvals { QueueItem }
import ../../src/submissions { Submission }

pub type Noticed {
  // Each entry as its card first showed it, or as it was when the head was told that it had
  // changed.
  entries: Map<Text, Submission> = Map(),

  // The ids that "Approve all" is known to stand for, or none while it isn't offered.
  offered: Set<Text>? = none,
}

pub fn Noticed.new() -> Noticed { Noticed {} }

pub fn without_warnings(waiting: [QueueItem]) -> List<Submission> {
  waiting.filter(item => item.concern is none).map(item => copy item.submission)
}

fn ids_offered(waiting: [QueueItem]) -> Set<Text> {
  Set.of(waiting.filter(item => item.concern is none).map(item => copy item.submission.id))
}

// The screen now has these cards.
pub fn Noticed.show(edit self, waiting: [QueueItem]) {
  // Redrawing a card doesn't tell the head that it has changed.
  claim every id, known in old @entries { @entries.get(id) == known }
  claim every item in waiting { @entries.has(item.submission.id) }

  for item in waiting {
    if not @entries.has(item.submission.id) { @entries[item.submission.id] = item.submission }
  }

  ids = ids_offered(waiting)
  if ids.is_empty() { @offered = none } else if @offered is none { @offered = ids }
}

// What a decision on this card has to send. The server refuses it if the entry has changed since.
pub fn Noticed.as_known(self, shown: Submission) -> Submission {
  copy @entries.get(shown.id) else shown
}

// Whether "Approve all" now stands for other entries, through a colleague's doing.
pub fn Noticed.has_other_offer(self, waiting: [QueueItem]) -> Bool {
  @offered is some(known) and known != ids_offered(waiting)
}

// The head has been told that this entry has changed.
pub fn Noticed.tell(edit self, id: Str, waiting: [QueueItem]) {
  claim every other, known in old @entries { other == id or @entries.get(other) == known }

  if waiting.first_where(item => item.submission.id == id) is some(item) {
    @entries[id] = item.submission
  }
}

// The head has been told that what "Approve all" would approve has changed.
pub fn Noticed.tell_all(edit self, waiting: [QueueItem]) {
  for submission in without_warnings(waiting) { @entries[submission.id] = submission }
  @offered = none
  @show(waiting)
}

// The head has decided these entries, which took the queue from `before` to `waiting`. That can
// give other cards a warning or clear one, but it can't change an entry or bring a new one.
pub fn Noticed.decide(edit self, ids: [Text], before: [QueueItem], waiting: [QueueItem]) {
  // Deciding one card doesn't tell the head that another has changed.
  claim every id, known in old @entries { ids.has(id) or @entries.get(id) == known }

  @show(waiting)
  was_warned = Map.of(before, item => (copy item.submission.id, item.concern is not none))
  is_warned = Map.of(waiting, item => (copy item.submission.id, item.concern is not none))

  // If one is handed in again, that's a new card.
  for id in ids {
    if not is_warned.has(id) { _ = @entries.swap_remove(id) }
  }

  if edit @offered is some(offered) {
    for id in ids { _ = offered.swap_remove(id) }
    for id, has_warning in is_warned {
      if was_warned.get(id) != not has_warning { continue }
      if has_warning { _ = offered.swap_remove(id) } else { offered.add(id) }
    }
  }
}
