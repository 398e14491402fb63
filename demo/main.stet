// A back office that handles three appeals for one trip, with a review window of a second.

import appeals { Appeal, AppealId, Class, Desk, Payments, Rate, Refund, Segment, Status, Verdict }
import net
import runs

// A real provider would call the host, with `refund.appeal` as its idempotency key.
type PrintedPayments {}

PrintedPayments is Payments {
  fn post(self, host: net.Host, refund: Refund) -> Payments.post {
    Console.print("{host}: pay {refund.cents} cents for trip {refund.trip}")
    :posted
  }
}

// A real decision would look up what the reviewer saw in the images. These show a car.
fn check_images(appeal: Appeal) -> Verdict {
  if appeal.claimed == "car" { :upheld } else { :rejected }
}

fn rates(truck: Rate, car: Rate, motorcycle: Rate) -> Map<Class, Rate> {
  Map.of_pairs([(Class("truck"), truck), (Class("car"), car), (Class("motorcycle"), motorcycle)])
}

fn appeal(id: AppealId, take segments: List<Segment>, claimed: Class) -> Appeal {
  Appeal { id, trip: "T-17", trip_charge: 1_283, segments, claimed }
}

fn describe(status: Status) -> Text {
  match status {
    :waiting => "waiting for review"
    :closed(reason) => "closed ({reason.name})"
    :owed(refund) => "owed {refund.cents} cents"
    :paid(refund) => "paid {refund.cents} cents for {refund.segments.keys().map(Text).join(", ")}"
  }
}

fn handle_appeals() {
  bridge = Segment { id: "bridge", distance: 2.5, charged_as: "truck", rates: rates(150, 49, 30) }
  plain = Segment { id: "plain", distance: 30.25, charged_as: "truck", rates: rates(30, 10, 6.5) }

  var desk = Desk.new(window: 1s)
  _ = desk.file(appeal("A-1", [bridge, plain], "motorcycle"), check_images)
  _ = desk.file(appeal("A-2", [bridge], "car"), check_images)
  _ = desk.file(appeal("A-3", [bridge, plain], "car"), check_images)

  while desk.wait_until_due() {
    id = desk.decide_next() else continue

    // A real back office stores `desk.save()` here, before any money moves.
    still_owed = desk.post_refunds(refund => Payments.post("pay.example", refund))
    if still_owed > 0 { Log.line("{still_owed} refunds will have to be sent again") }

    status = desk.status(id) else panic("an appeal that was decided has a status")
    Console.print("{id}: {describe(status)}")
  }
}

fn main() {
  with Payments = PrintedPayments {} { runs.keeping(() => handle_appeals()) }
}
