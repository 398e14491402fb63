
// The rest isn't from README.md. It lets a script choose the appeals, and what their decisions do.

fn number(name: Literal) -> Int { Env.get(name)?.to_int() else 0 }

fn appeal_count() -> Int { Env.get("APPEALS")?.to_int() else 2 }

fn numbered(appeal: Appeal, n: Int) -> Appeal {
  Appeal { ..appeal, id: appeals.AppealId("A-{n}"), trip: appeals.TripId("T-{n}") }
}

type Way = pieces | block | growing | child_tasks | threads | frozen

fn kilobyte() -> List<u8> { List.filled(1_024, u8(1)) }

// Holds that many kilobytes at once, and counts them in a way that needs each one.
fn load(kilobytes: Size, way: Way) -> Int {
  halves = [kilobytes / 2, kilobytes - kilobytes / 2]
  var held = List<List<u8>>(), shared = List<Frozen<List<u8>>>(), bytes = List<u8>()
  match way {
    :pieces => for _ in 0..kilobytes { held.push(kilobyte()) }
    :block => bytes.grow_by(kilobytes * 1_024, 1)
    :growing => for _ in 0..kilobytes { bytes.extend(kilobyte()) }
    :frozen => for _ in 0..kilobytes { shared.push(Frozen.of(kilobyte())) }
    :child_tasks => return tasks.map(halves, half => load(half, :pieces)).sum()
    :threads => return cores.map(halves, half => load(half, :pieces)).sum()
  }

  held.sum(piece => Int(piece[0]))
    + shared.sum(piece => Int(piece[0]))
    + bytes.chunks(1_024).map(piece => Int(piece[0])).sum()
}

fn kilobytes_for(id: Text) -> Size {
  if id == "A-1" and number("RUNS_AWAY") > 0 { return 1 << 30 }
  if id.ends_with(Env.get("IF_ID_ENDS") else "") { number("LOADS") } else { 0 }
}

fn check_images(appeal: Appeal) -> Verdict {
  Log.line("checking {appeal.id}")
  kilobytes = kilobytes_for(Text(appeal.id))
  way = Way.from_name(Env.get("WAY") else "pieces") else panic("there's no such way")
  if kilobytes > 0 and load(kilobytes, way) != kilobytes { panic("the image wasn't loaded") }
  if appeal.id == "A-1" and number("PANICS") > 0 { panic("the image is damaged") }

  busy_until = Clock.monotonic() + 1s * number("COMPUTES")
  while Clock.monotonic() < busy_until {}

  if number("WAITS") == 0 { return find_classes(appeal) }
  if tasks.sleep(1s * number("WAITS")) is :woke { find_classes(appeal) } else { :inconclusive }
}

shared port Steps = StepCounter { next }
type StepCounter { count: Int = 0 }
default Steps = StepCounter {}

fn StepCounter.next(edit self) -> Int {
  @count += 1
  @count
}

// There's one on each side of a save, and one before each statement and payment.
fn step() -> Text {
  if Steps.next() == number("CRASHES_AT") { panic("it crashed") }
  ""
}

fn store(desk: Desk) {
  _ = step()
  write_save(desk)
  _ = step()
  if number("CRASHES_ONCE_DECIDED") > 0 and desk.next_due() is none { panic("it crashed") }
}
