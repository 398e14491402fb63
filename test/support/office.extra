
// The rest isn't from README.md. It lets a script choose the appeals, and what their decisions do.

fn number(name: Literal) -> Int { Env.get(name)?.to_int() else 0 }

fn appeal_count() -> Int { Env.get("APPEALS")?.to_int() else 2 }

fn numbered(appeal: Appeal, n: Int) -> Appeal {
  Appeal { ..appeal, id: AppealId("A-{n}"), trip: appeals.TripId("T-{n}") }
}

fn check_images(appeal: Appeal) -> Verdict {
  Log.line("checking {appeal.id}")
  if appeal.id == "A-1" and number("PANICS") > 0 { panic("the image is damaged") }

  busy_until = Clock.monotonic() + 1s * number("COMPUTES")
  while Clock.monotonic() < busy_until {}

  if number("WAITS") == 0 { return find_classes(appeal) }
  if tasks.sleep(1s * number("WAITS")) is :woke { find_classes(appeal) } else { :inconclusive }
}
