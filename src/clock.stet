// Moves the simulated time on.
import tasks
import ./refusal { Refusal }
import ./simulator { hour }

// Goes an hour at a time, so that skipping a month doesn't hold up the other clients.
pub fn advance(seconds: Size) {
  for done in 0..seconds by hour {
    if not tasks.yield_now() { fail Refusal.stopping }
    simulator.change(state => state.advance(min(seconds - done, hour)))
  }
}
