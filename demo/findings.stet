// What reviewers have found so far. It's behind a port, so no decision has a copy of it.

import appeals { Appeal, AppealId, Class, Findings, SegmentId, Verdict }
import io
import json { Json }

pub data Finding { appeal: AppealId, segment: SegmentId, class: Class }
Finding is Json { is_saved = true }

pub shared port Reviews = Table { add, found_for }
pub type Table { found: Map<AppealId, Findings> = Map() }

fn Table.add(edit self, finding: Finding) {
  @found.get_or_insert(finding.appeal, Findings())[finding.segment] = finding.class
}

fn Table.found_for(self, id: AppealId) -> Findings { @found.get(id) else Findings() }

// Reviewers call this. It replaces any earlier finding for that segment of that appeal.
pub fn record(finding: Finding) {
  io.append_lines("findings.jsonl", "{json.encode(finding)}\n")
  Reviews.add(finding)
}

// This is the decision. It reads the table when it runs.
pub fn look_up(appeal: Appeal) -> Verdict { :findings(Reviews.found_for(appeal.id)) }

// A missing file is an error, since an empty table would close each appeal that is waiting.
pub fn load() -> Table {
  var table = Table {}
  for at, line in io.read("findings.jsonl").utf8_lossy().lines() {
    finding = json.decode_saved<Finding>(line) catch _ {
      Log.line("skipping line {at + 1} of findings.jsonl")  // A crash can cut a `record` short.
      continue
    }

    table.add(finding)
  }

  table
}
