// The whole simulation, which all connections share. A change runs on a draft, so if it fails, the
// farm stays as it was.
import random
import shared_state { SharedState }
import ./animal { Animal }
import ./cow { Cow }
import ./stall { Stall }
import ./units { CowId, Seconds, Time }

pub type HerdSize = Int where 1 <= it <= 1_000

pub shared port Shared = SharedState<Farm>

pub type Farm { pub readonly now: Time = 0, pub stall: Stall }

pub fn Farm.new(size: HerdSize, seed: Int) -> Farm {
  var rng = random.new(seed), cows = Map<CowId, Cow>()
  for number in 1..=size {
    animal = Animal.new(edit rng)
    cows[CowId(number)] = Cow(animal.history(), animal.filled_at)
  }

  Farm { stall: Stall(cows) }
}

pub fn share(take farm: Farm) -> SharedState<Farm> { shared_state.new(farm) }

pub fn Farm.advance(edit self, seconds: Seconds) { @now += seconds }
