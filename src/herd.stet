// The made-up animals, and the order in which they come to the stall.
import random { Rng }
import ./animal { Animal, Health }
import ./cup { Action, Signal }
import ./units { CowId, Quarter, Time }

pub type HerdSize = Int where 1 <= it <= 1_000

// All of the simulation's chance comes from `rng`, so a seed always gives the same run.
pub type Herd { pub readonly animals: Map<CowId, Animal>, rng: Rng }

pub fn Herd.new(size: HerdSize, seed: Int) -> Herd {
  var rng = random.new(seed), animals = Map<CowId, Animal>()
  for number in 1..=size { animals[CowId(number)] = Animal.new(edit rng) }
  Herd { animals, rng }
}

pub fn Herd.queue_size(self, now: Time) -> Size {
  @animals.count((_, animal) => animal.arrives_at <= now)
}

// Returns the cow who has been at the gate longest, who then leaves the queue.
pub fn Herd.next_at_gate(edit self, now: Time) -> CowId? {
  var first: CowId? = none, earliest = now + 1
  for id, animal in @animals {
    if animal.arrives_at < earliest {
      first = id
      earliest = animal.arrives_at
    }
  }

  id = try first
  edit animal = @animals.get(id) else panic("she was just found")
  animal.plan_next_visit(now, edit @rng)
  id
}

pub fn Herd.fetch(edit self, id: CowId, now: Time) {
  edit animal = @animals.get(id) else panic("the cow isn't in the herd")
  animal.fetch(now)
}

pub fn Herd.set_health(edit self, id: CowId, quarter: Quarter, health: Health) {
  edit animal = @animals.get(id) else panic("the cow isn't in the herd")
  animal.set_health(quarter, health)
}

pub fn Herd.begin_milking(edit self, id: CowId, now: Time) {
  edit animal = @animals.get(id) else panic("the cow isn't in the herd")
  animal.begin_milking(now, edit @rng)
}

pub fn Herd.respond(edit self, id: CowId, actions: [Action; 4]) -> [Signal; 4] {
  edit animal = @animals.get(id) else panic("the cow isn't in the herd")
  animal.respond(actions, edit @rng)
}
