// The back office's check of the roadside images, kept until an appeal's window has ended.

import tasks
import ./appeal { Appeal }
import ./review { Verdict }

pub type Decision = later fn(Appeal) -> Verdict

// It's unique because a copy of a decision copies all that it captures. Its function is private, so
// the claims about `run` cover every way to call it.
pub unique type StoredDecision { decision: Decision }

pub fn StoredDecision.of(take decision: Decision) -> StoredDecision { StoredDecision { decision } }

// A panic ends only the decision, and the runtime reports it on standard error. Don't add
// `tasks.uncanceled` here: in a package, it cuts a decision's own shield to 5 s past a cancel.
pub fn StoredDecision.run(self, appeal: Appeal) -> Verdict {
  tasks.isolated(() => @decision(appeal)) catch tasks.StopReport(report) {
    // The rest of the program held three fifths of its memory limit, so the appeal isn't to blame.
    // This is a panic so that it ends the desk, which could otherwise run the decision again.
    if report.out_of_shared_memory {
      panic("the program is short of memory, so it can't decide appeals: raise its limit")
    }

    :inconclusive
  }
}
