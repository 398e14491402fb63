// Resumes what a desk really saved, in this release or an earlier one, whole or damaged.

import appeals { AppealId, Desk, Payments, SegmentId, Unreadable, Verdict }
import runs
import tasks
import ./helpers {
  FakeBank, Images, check_images, file_trip, post, restart, uphold, with_bit_changed,
}
import ./samples { bridge_appeal, car_appeal, segment }

with Payments = FakeBank {}

// A desk with an appeal in each state.
fn busy_desk() -> Desk {
  var desk = Desk.new(0s)
  uphold(edit desk, ["paid"])
  expect post(edit desk) == 0
  uphold(edit desk, ["owed"])
  _ = desk.file(car_appeal("closed", [segment("a", 10)]), _ => :rejected)
  expect desk.decide_next() == "closed"
  _ = desk.file(bridge_appeal("waiting"), check_images)
  desk
}

// What `busy_desk` saved in the first two formats, and then the same desk in each later one.
const bare: [u8] = embed "../golden/1_bare/busy_desk.bytes"
const with_checksum: [u8] = embed "../golden/2_checksum/busy_desk.bytes"
const with_reviews: [u8] = embed "../golden/3_reviews/busy_desk.bytes"
const with_clearing: [u8] = embed "../golden/4_clearing/busy_desk.bytes"
const with_telling: [u8] = embed "../golden/5_telling/busy_desk.bytes"

// Each appeal's id is its state. The owed and the closed one's drivers are still to be told.
const every_state: [u8] = embed "../golden/5_telling/every_state.bytes"

test "a resumed desk carries on where the saved one was" {
  Images.check.answer_next(:ok(:upheld))
  saved = runs.keeping(() => {
    var desk = Desk.new(1h)
    for id in [AppealId("paid"), "owed"] {
      _ = desk.file(car_appeal(id, [segment(SegmentId(Text(id)), 10)]), _ => :upheld)
    }

    expect desk.wait_until_due() and desk.decide_next() == "paid" and post(edit desk) == 0
    expect desk.decide_next() == "owed"

    segments = [segment("paid", 10), segment("owed", 10), segment("new", 1)]
    _ = desk.file(car_appeal("waiting", segments), check_images)
    desk.save()
  })

  runs.keeping(() => {
    var desk = Desk.resume(saved, 0s, check_images)
    expect file_trip(edit desk, "paid") fails :already_filed
    expect desk.decide_next() is none and desk.next_due() == Clock.now() + 1h
    expect desk.wait_until_due() and desk.decide_next() == "waiting" and post(edit desk) == 0
  })

  expect Payments.post.calls.map(call => call.args.refund.cents) == [200, 200, 20]
}

test "after a restart, the saved appeals share one decision, and a new appeal has its own" {
  runs.keeping(() => {
    var desk = Desk.new(0s)
    for id in [AppealId("1"), "2"] { _ = file_trip(edit desk, id) }
    restart(edit desk, _ => :rejected)
    _ = desk.file(car_appeal("3", [segment("a", 10)]), _ => :upheld)

    while desk.decide_next() is not none {}
    expect desk.status("1") == :closed(:rejected) and desk.status("2") == :closed(:rejected)
    expect desk.status("3") is some(:owed(_)) and Images.check never called
  })
}

test "resuming doesn't copy what the decision captures for each waiting appeal" {
  // The desk takes a few megabytes. A copy of the verdicts for each appeal would take about 300.
  upheld = tasks.isolated(limits: tasks.Limits { memory: 32 << 20 }, () => runs.keeping(() => {
    ids = List.filled_by(2_000, at => AppealId("{at}"))
    var desk = Desk.new(0s)
    for id in ids {
      _ = desk.file(car_appeal(id, [segment("a", 10)]), _ => :rejected)
    }

    verdicts = Map.of(ids, id => (id, Verdict.upheld))
    restart(edit desk, filed => verdicts.get(filed.id) else :inconclusive)
    desk.decide_next() == "0" and desk.status("0") is some(:owed(_))
  }))

  expect upheld
}

test "an empty desk, and a window that never ends, survive a restart" {
  runs.keeping(() => {
    forever = Duration.from_ms(Int.max_value())
    var desk = Desk.resume(Desk.new(0s).save(), forever, check_images)
    due = file_trip(edit desk, "1")

    desk = Desk.resume(desk.save(), 0s, check_images)
    expect desk.next_due() == due and desk.decide_next() is none
  })
}

test "saved bytes that are cut short are refused" {
  runs.keeping(() => {
    var desk = Desk.new(0s)
    uphold(edit desk, ["1"])
    saved = desk.save()
    for size in 0..saved.size {
      expect Desk.resume(saved[..size], 0s, check_images) fails Unreadable {}
    }
  })
}

test "a save in which any one bit has changed is refused" {
  runs.keeping(() => {
    saved = busy_desk().save()
    for bit in 0..saved.size * 8 {
      expect Desk.resume(with_bit_changed(saved, bit), 0s, check_images) fails Unreadable {}
    }
  })
}

test "what each release saved can still be resumed" {
  runs.keeping(() => {
    saved = each(bare, with_checksum, with_reviews, with_clearing, with_telling)
    var desk = Desk.resume(saved, 0s, _ => :upheld)
    expect desk.save() == with_telling
    expect desk.status("paid") is some(:paid(_)) and desk.status("closed") == :closed(:rejected)
    expect desk.wait_until_due() and desk.decide_next() == "waiting" and post(edit desk) == 0
    expect Payments.post.calls.map(call => call.args.refund.cents) == [200, 253]

    // Those that were already decided count as told, even the one that was still owed.
    var told = List<AppealId>()
    desk.tell_drivers(given => told.push(given.appeal))
    expect told == ["waiting"]
  })
}

test "a desk with an appeal in every state is saved again byte for byte" {
  runs.keeping(() => {
    var desk = Desk.resume(every_state, 0s, check_images)
    expect desk.save() == every_state

    expect desk.status("waiting") == :waiting and desk.status("closed") == :closed(:rejected)
    expect desk.status("owed") is some(:owed(_)) and desk.status("paid") is some(:paid(_))
    expect desk.status("cleared") is none
    expect file_trip(edit desk, "cleared") fails :already_filed

    var told = List<AppealId>()
    desk.tell_drivers(given => told.push(given.appeal))
    expect told == ["owed", "closed"]
  })
}
