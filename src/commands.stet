// The requests that change the farm.
import ./farm { Farm }
import ./herd { health_as_set }
import ./protocol { Command, Rejection }
import ./stall { is_on_hold }
import ./units { CowId, Quarter }

// Returns the reply.
pub fn run(edit farm: Farm, command: Command) -> Text {
  // A setting for a cow of the herd is never refused.
  claim if command is :set(id, _) { succeeds == (old farm).stall.cows.has(id) }

  // A hold reaches the stall, and no other command begins or ends one.
  claim every id: CowId {
    is_on_hold(farm.stall.cows, id)
      == if succeeds and command is :set(named, :hold(is_on)) and named == id {
        is_on
      } else {
        is_on_hold((old farm).stall.cows, id)
      }
  }

  // A quarter has the health that it was last set to, whatever other commands are run.
  claim every id: CowId, quarter: Quarter {
    health_as_set(farm.herd.animals, id, quarter)
      == if succeeds
          and command is :set_health(cow, teat, health)
          and cow == id
          and teat == quarter {
            health
          } else {
            health_as_set((old farm).herd.animals, id, quarter)
          }
  }

  match command {
    :set(id, setting) => {
      check_in_herd(farm, id)
      farm.apply(id, setting)
      "OK"
    }
    :fetch(id) => {
      check_in_herd(farm, id)
      farm.herd.fetch(id, farm.now)
      "OK"
    }
    :set_health(id, quarter, health) => {
      check_in_herd(farm, id)
      farm.herd.set_health(id, quarter, health)
      "OK"
    }
    :set_capacity(capacity) => {
      if not farm.set_capacity(capacity) { fail Rejection.bad }
      "OK"
    }
    :collect => {
      load = farm.collect() else fail Rejection.empty
      "OK load={load.number} yield={load.grams}"
    }
    :advance(seconds) => {
      farm.advance(seconds)
      "OK time={farm.now}"
    }
  }
}

fn check_in_herd(farm: Farm, id: CowId) {
  if not farm.stall.cows.has(id) { fail Rejection.missing }
}
