// Sends the refunds that are owed, to banks that work, fail and hang.

import appeals { AppealId, Desk, Payments, Refund }
import runs
import tasks
import ./helpers { FakeBank, check_images, file_trip, owed, post, restart, uphold }
import ./samples { car_appeal, segment }

with Payments = FakeBank {}

// Posts under a deadline, and returns the refunds that were sent and how many are still owed.
fn post_in_time(
  edit desk: Desk,
  fails_at_once: AppealId? = none,
  hangs: AppealId? = none,
) -> (List<AppealId>, Size) {
  var sent = List<AppealId>()
  still_owed = tasks.limit_waits(10s, () => desk.post_refunds(refund => {
    sent.push(refund.appeal)
    if refund.appeal == fails_at_once { return :failed }
    if refund.appeal == hangs and tasks.sleep(forever) is :timed_out { return :timed_out }
    Payments.post("pay.example", refund)
  }))

  (sent, still_owed)
}

test "a refund is posted once, and an appeal that is closed or waiting posts nothing" {
  runs.keeping(() => {
    var desk = Desk.new(0s)
    uphold(edit desk, ["1"])
    _ = desk.file(car_appeal("2", [segment("a", 10)]), _ => :rejected)
    expect desk.decide_next() == "2"
    _ = file_trip(edit desk, "3")

    expect post(edit desk) == 0 and post(edit desk) == 0
    expect Payments.post.calls.size == 1 and Payments.paid.get("1")?.cents == 200
    expect desk.status("1") is some(:paid(Refund { cents: 200, .. }))
  })
}

test "a refund that isn't confirmed stays owed, and holds up no other" {
  Payments.post.answer_next(each(:failed, :timed_out, :canceled, :malformed, :cut_short(:posted)))
  runs.keeping(() => {
    var desk = Desk.new(0s)
    uphold(edit desk, ["1", "2"])
    expect post(edit desk) == 1
    expect desk.status("1") is some(:owed(_)) and desk.status("2") is some(:paid(_))

    expect post(edit desk) == 0 and Payments.post.calls.size == 3
    expect Payments.post.calls[2].args.refund == Payments.post.calls[0].args.refund
  })
}

test "a send that runs out of its own time holds up no other" {
  runs.keeping(() => {
    var desk = Desk.new(0s)
    uphold(edit desk, ["slow", "quick"])
    still_owed = desk.post_refunds(refund => tasks.limit_waits(5s, () => {
      // Looking up this driver's account uses up the time, so the post is canceled.
      if refund.appeal == "slow" { _ = tasks.sleep(1m) }
      Payments.post("pay.example", refund)
    }))

    expect still_owed == 1 and desk.status("quick") is some(:paid(_))
  })
}

test "a canceled task stops posting" {
  runs.keeping(() => {
    var desk = Desk.new(0s)
    uphold(edit desk, ["1", "2"])
    expect tasks.limit_waits(0s, () => post(edit desk)) == 2 and Payments.post never called
  })
}

test "a refund that always hangs doesn't keep the others unpaid" {
  runs.keeping(() => {
    var desk = Desk.new(0s)
    uphold(edit desk, ["A", "B", "C"])
    expect post_in_time(edit desk, hangs: "A") == (["A"], 3)
    expect post_in_time(edit desk, hangs: "A") == (["B", "C", "A"], 1)
    expect desk.status("B") is some(:paid(_)) and desk.status("C") is some(:paid(_))
    expect owed(desk, "A") == 200
  })
}

test "a refund that wasn't reached keeps its place, until a restart goes by the order of filing" {
  runs.keeping(() => {
    var desk = Desk.new(0s)
    uphold(edit desk, ["A", "B", "C"])
    expect post_in_time(edit desk, fails_at_once: "A", hangs: "B") == (["A", "B"], 3)
    uphold(edit desk, ["D"])

    if each(false, true) {
      restart(edit desk, check_images)
      expect post_in_time(edit desk) == (["A", "B", "C", "D"], 0)
    } else {
      expect post_in_time(edit desk) == (["C", "A", "B", "D"], 0)
    }
  })
}

test "whatever happens to the payments, each refund is paid in the end" {
  runs.keeping(() => {
    var desk = Desk.new(0s)
    ids = [AppealId("1"), "2", "3"]
    uphold(edit desk, ids)

    simulate(() => {
      for _ in 0..2 { _ = post(edit desk) }
    })

    for id in ids {
      if desk.status(id) is some(:paid(_)) { expect Payments.paid.has(id) }
    }

    expect post(edit desk) == 0
      and Payments.paid.map((_, refund) => refund.cents) == [200, 200, 200]
  })
}
