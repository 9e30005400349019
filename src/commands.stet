// The requests that change the farm.
import ./farm { Farm }
import ./protocol { Command, Rejection }

// Returns the reply.
pub fn run(edit farm: Farm, command: Command) -> Text {
  match command {
    :set(id, setting) => {
      if not farm.stall.cows.has(id) { fail Rejection.missing }
      farm.stall.apply(id, setting)
      "OK"
    }
    :advance(seconds) => {
      farm.advance(seconds)
      "OK time={farm.now}"
    }
  }
}
