
// The rest isn't from README.md. It lets a script choose the appeals, and what their decisions do.

fn number(name: Literal) -> Int { Env.get(name)?.to_int() else 0 }

fn appeal_count() -> Int { Env.get("APPEALS")?.to_int() else 2 }

fn numbered(appeal: Appeal, n: Int) -> Appeal {
  Appeal { ..appeal, id: AppealId("A-{n}"), trip: appeals.TripId("T-{n}") }
}

// Holds that many kilobytes at once, and returns a sum that needs all of them.
fn load(kilobytes: Int) -> Int {
  var pieces = List<List<u8>>()
  for _ in 0..kilobytes { pieces.push(List.filled(1_024, u8(1))) }
  pieces.sum(piece => Int(piece[0]))
}

fn check_images(appeal: Appeal) -> Verdict {
  Log.line("checking {appeal.id}")
  kilobytes = if appeal.id == "A-1" and number("RUNS_AWAY") > 0 { 1 << 30 } else { number("LOADS") }
  if load(kilobytes) != kilobytes { panic("the image wasn't loaded") }
  if appeal.id == "A-1" and number("PANICS") > 0 { panic("the image is damaged") }

  busy_until = Clock.monotonic() + 1s * number("COMPUTES")
  while Clock.monotonic() < busy_until {}

  if number("WAITS") == 0 { return find_classes(appeal) }
  if tasks.sleep(1s * number("WAITS")) is :woke { find_classes(appeal) } else { :inconclusive }
}
