// The requests that change the farm.
import ./farm { Farm }
import ./protocol { Command, Rejection }

// Returns the reply.
pub fn run(edit farm: Farm, command: Command) -> Text {
  match command {
    :set(id, setting) => {
      edit cow = farm.cows.get(id) else fail Rejection.missing
      cow.apply(setting)
      "OK"
    }
    :advance(seconds) => {
      farm.advance(seconds)
      "OK time={farm.now}"
    }
  }
}
