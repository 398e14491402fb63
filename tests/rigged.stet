// The program that the scripts in test/ run. It wraps the demo's own code, and lets the environment
// choose the appeals, what their decisions do and where it crashes.

import appeals { Appeal, AppealId, Decision, Desk, Payments, Refund, Statement, TripId, Verdict }
import cores
import net
import runs
import tasks
import ../demo/findings { Reviews }
import ../demo/main as demo
import ../demo/office { Settings }

fn number(name: Literal) -> Int { Env.get(name)?.to_int() else 0 }

fn new_appeals() -> List<Appeal> {
  appeal = demo.new_appeal()
  List.filled_by(Env.get("APPEALS")?.to_int() else 2, at => {
    Appeal { ..appeal, id: AppealId("A-{at + 1}"), trip: TripId("T-{at + 1}") }
  })
}

type Way = pieces | block | growing | child_tasks | threads | frozen

fn kilobyte() -> List<u8> { List.filled(1_024, u8(1)) }

fn load_pieces(kilobytes: Size) -> Int {
  var held = List<List<u8>>()
  for _ in 0..kilobytes { held.push(kilobyte()) }
  held.sum(piece => Int(piece[0]))
}

// Holds that many kilobytes at once, and counts them in a way that needs each one.
fn load(kilobytes: Size, way: Way) -> Int {
  halves = [kilobytes / 2, kilobytes - kilobytes / 2]
  var shared = List<Frozen<List<u8>>>(), bytes = List<u8>()
  match way {
    :pieces => return load_pieces(kilobytes)
    :block => bytes.grow_by(kilobytes * 1_024, 1)
    :growing => for _ in 0..kilobytes { bytes.extend(kilobyte()) }
    :frozen => for _ in 0..kilobytes { shared.push(Frozen.of(kilobyte())) }
    :child_tasks => return tasks.map(halves, load_pieces).sum()
    :threads => return cores.map(halves, load_pieces).sum()
  }

  shared.sum(piece => Int(piece[0])) + bytes.chunks(1_024).map(piece => Int(piece[0])).sum()
}

fn kilobytes_for(id: Text) -> Size {
  if id == "A-1" and number("RUNS_AWAY") > 0 { return 1 << 30 }
  if id.ends_with(Env.get("IF_ID_ENDS") else "") { number("LOADS") } else { 0 }
}

fn check_images(appeal: Appeal) -> Verdict {
  Log.line("checking {appeal.id}")
  kilobytes = kilobytes_for(Text(appeal.id))
  way = Way.from_name(Env.get("WAY") else "pieces") else panic("there's no such way")
  if kilobytes > 0 and load(kilobytes, way) != kilobytes { panic("the image wasn't loaded") }
  if appeal.id == "A-1" and number("PANICS") > 0 { panic("the image is damaged") }

  busy_until = Clock.monotonic() + 1s * number("COMPUTES")
  while Clock.monotonic() < busy_until {}

  if number("WAITS") > 0 and tasks.sleep(1s * number("WAITS")) is not :woke { return :inconclusive }
  demo.check_images(appeal)
}

fn check_table(appeal: Appeal) -> Verdict {
  Log.line("checking {appeal.id}")
  findings.look_up(appeal)
}

shared port Steps = StepCounter { step }
type StepCounter { count: Int = 0 }
default Steps = StepCounter {}

// There's one on each side of a save, and one before each statement and payment.
fn StepCounter.step(edit self) {
  @count += 1
  if @count == number("CRASHES_AT") { panic("it crashed") }
}

fn store(desk: Desk) {
  Steps.step()
  office.save_desk(desk)
  Steps.step()
  if number("CRASHES_ONCE_DECIDED") > 0 and desk.next_due() is none { panic("it crashed") }
}

type CrashingBank {}

CrashingBank is Payments {
  fn post(self, host: net.Host, refund: Refund) -> Payments.post {
    Steps.step()
    Payments.post(host, refund)
  }
}

fn tell(statement: Statement) {
  Steps.step()
  demo.print_statement(statement)
}

fn handle_appeals(take decision: Decision) {
  settings = Settings {
    window: 1s * number("WINDOW"),
    keep_for: Settings {}.keep_for - 24h * number("DAYS_LATER"),
  }

  office.handle_appeals(new_appeals(), decision, tell, settings, store)
}

fn main() -> u8 {
  office.start(() => with Payments = demo.Bank {}, Payments = CrashingBank {} {
    if number("HAS_TABLE") > 0 {
      with Reviews = findings.load() { runs.keeping(() => handle_appeals(check_table)) }
    } else {
      runs.keeping(() => handle_appeals(check_images))
    }
  })
}
