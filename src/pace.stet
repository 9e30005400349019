// Moves the farm's clock along with real time.
import shared_state
import tasks
import ./farm { Shared }
import ./units { hour }

// Seconds on the farm for each real second. At 0, only ADVANCE moves the clock.
pub type Speed = Int where 0 <= it <= hour

// Runs until it's canceled.
pub fn keep(speed: Speed) {
  started = Clock.monotonic()
  var done = 0
  while tasks.sleep(100ms) is :woke {
    owed = (Clock.monotonic() - started).ms() * speed / 1_000 - done

    // After the process has been suspended, it catches up in steps so that clients get their turns.
    step = min(owed, hour)
    if step > 0 { shared_state.change(Shared, (farm, _) => farm.advance(step)) }
    done += step
  }
}
