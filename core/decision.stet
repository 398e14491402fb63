// The back office's check of the roadside images, kept until an appeal's window has ended.

import ./appeal { Appeal }
import ./book { Verdict }

pub type Decision = later fn(Appeal) -> Verdict

// It's unique because a copy of a decision copies all that it captures. Its function is private, so
// the claims about `run` cover every way to call it.
pub unique type StoredDecision { decision: Decision }

pub fn StoredDecision.of(take decision: Decision) -> StoredDecision { StoredDecision { decision } }

pub fn StoredDecision.run(self, appeal: Appeal) -> Verdict { @decision(appeal) }
