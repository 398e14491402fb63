// Runs a desk that is saved in desk.bytes, so that it can be stopped or crash at any point.

import appeals { Appeal, Decision, Desk, Payments, Statement, Window }
import io
import sockets
import tasks

pub data Settings {
  window: Window = 1s,
  keep_for: Duration = 24h * 90,  // How long a finished appeal stays, from the end of its window.
}

// Reads the command line, and then runs `work` until it ends or a signal cancels it.
pub fn start<E>(work: fn() fails E) -> u8 {
  match Env.args() {
    [] => {}
    [flag] if flag == "--new" => save_new_desk()
    else => return io.report(2, "the only option is --new, which begins a new desk")
  }

  // A shorter grace period could end the program before it has saved.
  _ = sockets.until_signal([:term, :int], grace: forever, work)
  0
}

// Files the new appeals, and carries on until no appeal is waiting and no refund is owed.
pub fn handle_appeals<E>(
  new_appeals: [Appeal],
  take decision: Decision,
  tell: fn(Statement) fails E,
  settings: Settings = Settings {},
  store: fn(Desk) fails io.Error = save_desk,
) {
  var desk = Desk.resume(io.read("desk.bytes"), settings.window, decision)
  for appeal in new_appeals {
    _ = desk.file(appeal, decision) catch refusal { Console.print("refused: {refusal}") }
  }

  store(desk)

  loop {
    desk.tell_drivers(tell)  // This has to come before clearing.
    still_owed = desk.post_refunds(refund => Payments.post("pay.example", refund))
    cleared = desk.clear_finished(ended_before: Clock.now() - settings.keep_for)
    if cleared > 0 { Log.line("cleared {cleared} old appeals") }
    store(desk)  // Save what was told and paid before the wait,

    has_work = if still_owed > 0 { tasks.sleep(1m) is :woke } else { desk.wait_until_due() }
    if not has_work { break }

    decide_due(edit desk)
    store(desk)  // and each decision before the driver is told or its money moves.
  }
}

// Only `--new` calls this. A desk that began whenever its save was out of reach would pay again.
fn save_new_desk() {
  io.update("desk.bytes", saved => {
    if saved is not none { fail io.error("desk.bytes", :exists) }
    Desk.new(0s).save()  // A save doesn't hold the window.
  })
}

// A decision that isn't saved runs again, and `as_cleanup` only works until 5 s after a shutdown.
pub fn save_desk(desk: Desk) {
  tasks.uncanceled(forever, () => io.save("desk.bytes", desk.save()))
}

// A shutdown waits for the decision that is running, which has a minute in all. No other starts,
// since the sleep notices a signal. A sleep of 0s can miss one, and so can `tasks.yield_now`.
fn decide_due(edit desk: Desk) {
  while tasks.sleep(1us) is :woke {
    if tasks.uncanceled(1m, () => desk.decide_next()) is none { break }
  }
}
