// Fakes, and ways to work a desk, that several test files share. Their appeals are in samples.stet.

import appeals { Appeal, AppealId, Cents, Decision, Desk, Payments, Refund, Verdict }
import net
import sim
import ./samples { car_appeal, own_trip, segment }

// Pays once for each appeal, as the port asks of its provider, and expects a repeat to be the same.
pub shared type FakeBank { pub paid: Map<AppealId, Refund> = Map() }

pub FakeBank is Payments {
  fn post(edit self, _host: net.Host, refund: Refund) -> Payments.post {
    if sim.should_fail("post") { return :failed }
    expect @paid.get_or_insert(refund.appeal, refund) == refund
    :posted
  }
}

// Returns how many refunds are still owed.
pub fn post(edit desk: Desk) -> Size {
  desk.post_refunds(refund => Payments.post("pay.example", refund))
}

// Posts with no bank, confirming every refund. Returns the appeals whose refunds were sent.
pub fn pay(edit desk: Desk) -> List<AppealId> {
  var sent = List<AppealId>()
  _ = desk.post_refunds(refund => {
    sent.push(refund.appeal)
    :posted
  })

  sent
}

// A test gives this its answers, and counts its calls.
pub port Images {
  check(id: AppealId) within 5s -> Verdict
}

pub fn check_images(filed: Appeal) -> Verdict {
  if Images.check(filed.id) is :ok(verdict) { verdict } else { :inconclusive }
}

fn small_appeal(id: AppealId) -> Appeal { own_trip(car_appeal(id, [segment("a", 10)])) }

// Files an appeal for 200 cents, on a trip of its own, and leaves its verdict to `Images`.
pub fn file_trip(edit desk: Desk, id: AppealId) -> Moment {
  desk.file(small_appeal(id), check_images)
}

// Files such an appeal for each id, and upholds it.
pub fn uphold(edit desk: Desk, ids: [AppealId]) {
  for id in ids {
    _ = desk.file(small_appeal(id), _ => :upheld)
    expect desk.decide_next() == id
  }
}

pub fn owed(desk: Desk, id: AppealId) -> Cents? {
  if desk.status(id) is some(:owed(refund)) { refund.cents } else { none }
}

// Saves the desk, and resumes it with the same window.
pub fn restart(edit desk: Desk, take decision: Decision = _ => panic("nothing waits")) {
  desk = Desk.resume(desk.save(), desk.window, decision)
}

pub fn with_bit_changed(saved: [u8], bit: Int) -> List<u8> {
  var damaged = copy saved
  damaged[bit / 8] ^= u8(1 << (bit % 8))
  damaged
}
