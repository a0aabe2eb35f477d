// Shows where an entry stands with the head.
import extra/data_table { FilterOption }
import widgets/relative_time { RelativeTime }
import ../../src/account
import ../../src/entries { Status }
import ../../src/reviews { Standing }

table label(status: Status) -> Str {
  :waiting   => "Waiting"
  :approved  => "Approved"
  :sent_back => "Sent back"
}

pub fn status_options() -> List<FilterOption> {
  Status.all.map(status => FilterOption { value: status.name, label: label(status) })
}

pub view StatusBadge(status: Status) {
  <span
    class="badge"
    class.success={status is :approved}
    class.warning={status is :waiting}
    class.danger={status is :sent_back}
  >
    {label(status)}
  </span>
}

pub view Byline(standing: Standing) {
  "{standing.author}, "
  <RelativeTime at={standing.changed_at} is_past={true}/>
}

// Explains why an entry isn't used in grading, if it isn't.
pub view StandingNotice(standing: Standing) {
  match standing.status {
    :approved => {}
    :waiting => <p class="alert warning">
      "This is waiting for a department head, and isn't used in grading yet."
    </p>
    :sent_back => <p class="alert danger prose">
      if standing.feedback is some(reason) {
        "Sent back: {reason}"
      } else {
        "A department head sent this back."
      }
    </p>
  }
}

// Tells a teacher, before they save, that an approved entry will have to be approved again.
pub view ReapprovalHint(standing: Standing) {
  live is_head = Server.account.is_head()

  if standing.status is :approved and @is_head == false {
    <p class="muted">
      "If you change this, it's left out of grading until a head approves it again."
    </p>
  }
}
