// Moves the simulated time on.
import shared_state
import tasks
import ./refusal { Refusal }
import ./simulator { Shared, hour }

// Goes an hour at a time, so that skipping a month doesn't hold up the other clients.
pub fn advance(seconds: Size) {
  for done in 0..seconds by hour {
    if not tasks.yield_now() { fail Refusal.stopping }
    shared_state.change(Shared, (state, _) => state.advance(min(seconds - done, hour)))
  }
}
