// A back office's own part: its appeals, its decision, its bank and how it tells drivers.

import appeals { Appeal, Class, Payments, Rate, Refund, Segment, Statement, Verdict }
import io
import net
import runs
import tasks
import ./office

// Rates are cents per kilometre, to two places, and distances are kilometres, to three.
pub fn new_appeal() -> Appeal {
  rates = Map.of_pairs([(Class("truck"), Rate(150)), (Class("car"), Rate(49))])
  bridge = Segment { id: "bridge", distance: 2.5, charged_as: "truck", rates }
  segments = [bridge, Segment { ..bridge, id: "tunnel", distance: 1.5 }]
  Appeal { id: "A-1", trip: "T-17", trip_charge: 600, segments, claimed: "car" }
}

// Look at the roadside images here. This may use your ports, and may wait.
pub fn check_images(_appeal: Appeal) -> Verdict {
  var found = appeals.Findings()
  found["bridge"] = "car"
  :findings(found)
}

// A statement counts as given once this returns. `Console.print` would hide a write that failed.
pub fn print_statement(statement: Statement) {
  tasks.uncanceled(forever, () => io.write_stdout("{statement}\n"))
}

pub data Bank {}

pub Bank is Payments {
  // A refund is sent until you answer :posted, so use refund.appeal as an idempotency key.
  fn post(self, host: net.Host, refund: Refund) -> Payments.post {
    Console.print("{host}: pay {refund.cents} cents for appeal {refund.appeal}")
    :posted
  }
}

fn main() -> u8 {
  office.start(() => with Payments = Bank {} {
    // A desk stores functions, so it lives inside this scope. Their providers go outside it.
    runs.keeping(() => office.handle_appeals([new_appeal()], check_images, print_statement))
  })
}
