// The requests that change the farm.
import ./farm { Farm }
import ./protocol { Command, Rejection }
import ./units { CowId }

// Returns the reply.
pub fn run(edit farm: Farm, command: Command) -> Text {
  match command {
    :set(id, setting) => {
      check_in_herd(farm, id)
      farm.stall.apply(id, setting)
      "OK"
    }
    :fetch(id) => {
      check_in_herd(farm, id)
      farm.herd.fetch(id, farm.now)
      "OK"
    }
    :set_health(id, quarter, health) => {
      check_in_herd(farm, id)
      farm.herd.set_health(id, quarter, health)
      "OK"
    }
    :advance(seconds) => {
      farm.advance(seconds)
      "OK time={farm.now}"
    }
  }
}

fn check_in_herd(farm: Farm, id: CowId) {
  if not farm.stall.cows.has(id) { fail Rejection.missing }
}
