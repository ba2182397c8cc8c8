// Moves the simulated time on.
import tasks
import ./refusal { Refusal }
import ./simulator { hour }

// Goes an hour at a time, so that skipping a month doesn't hold up the other clients.
pub fn advance(seconds: Size) {
  for done in 0..seconds by hour {
    if not tasks.yield_now() { fail Refusal.stopping }
    simulator.change(state => state.advance(min(seconds - done, hour)))
  }
}

// Adds a simulated second for each real one, until the server stops.
pub fn follow_real_time() {
  start = Clock.monotonic()
  var added = 0
  while tasks.sleep(start + 1s * (added + 1) - Clock.monotonic()) is :woke {
    due = (Clock.monotonic() - start).seconds()  // More than one more, if the process was held up.
    advance(due - added) catch _ { return }      // It only fails when the server is stopping.
    added = due
  }
}
