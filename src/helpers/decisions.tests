// Decides entries by calling the server. screens.tests presses the buttons instead.
import calls { ExportCall, Seen }
import server/scenarios { TestClient }
import ../approvals
import ../bulk_approval
import ../submissions { Submission }

pub fn waiting(user: TestClient) -> List<Submission> {
  user.send(Server.approvals.queue()).waiting.map(item => copy item.submission)
}

pub fn approve_call(submission: Submission) -> ExportCall<()> {
  Server.approvals.approve(Seen.of(submission))
}

pub fn send_back_call(submission: Submission, reason: Str) -> ExportCall<()> {
  Server.approvals.send_back(Seen.of(submission), reason)
}

pub fn approve_all_call(shown: List<Submission>) -> ExportCall<()> {
  Server.bulk_approval.approve(Seen.of(shown))
}

// Approves each entry singly, even one that has a warning.
pub fn approve_each_singly(head: TestClient) {
  for submission in waiting(head) { head.send(approve_call(submission)) }
}
