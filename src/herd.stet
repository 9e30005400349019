// The made-up animals, and the order in which they come to the stall.
import random { Rng }
import ./animal { Animal, Health }
import ./cup { Action, Signal }
import ./units { CowId, Quarter, Time }

pub type HerdSize = Int where 1 <= it <= 1_000

// All of the simulation's chance comes from `rng`, so a seed always gives the same run.
pub type Herd {
  pub readonly animals: Map<CowId, Animal>,
  rng: Rng,
  fetches: Size = 0,  // How many times a cow has joined the queue by being fetched.
}
  claim every _, animal in @animals { animal.fetch_number <= @fetches }

  // **The queue.** A cow's place only changes when she's fetched or passes the gate.
  claim every pub method except [fetch, next_at_gate] {
    every id: CowId { keeps_place(old @animals, @animals, id) }
  }

  // **Health.** One that a caller has set only changes when it's set again.
  claim every pub method except [set_health] { keeps_set_health(old @animals, @animals) }

// A cow who is waiting is ahead of any who wanders up in a later second.
claim every a: Animal, b: Animal {
  if a.arrives_at < b.arrives_at { a.place() < b.place() }
}

pub spec fn is_waiting(animals: Map<CowId, Animal>, id: CowId, now: Time) -> Bool {
  animals.get(id) is some(animal) and animal.arrives_at <= now
}

pub spec fn is_ahead(animals: Map<CowId, Animal>, id: CowId, other: CowId) -> Bool {
  animals.get(id) is some(a) and animals.get(other) is some(b) and a.place() < b.place()
}

pub spec fn keeps_place(before: Map<CowId, Animal>, after: Map<CowId, Animal>, id: CowId) -> Bool {
  before.get(id)?.place() == after.get(id)?.place()
}

pub spec fn health_as_set(animals: Map<CowId, Animal>, id: CowId, quarter: Quarter) -> Health? {
  if animals.get(id) is some(animal) { animal.health_as_set(quarter) } else { none }
}

pub spec fn keeps_set_health(before: Map<CowId, Animal>, after: Map<CowId, Animal>) -> Bool {
  every id: CowId, quarter: Quarter {
    health_as_set(after, id, quarter) == health_as_set(before, id, quarter)
  }
}

pub fn Herd.new(size: HerdSize, seed: Int) -> Herd {
  var rng = random.new(seed), animals = Map<CowId, Animal>()
  for number in 1..=size { animals[CowId(number)] = Animal.new(edit rng) }
  Herd { animals, rng }
}

pub fn Herd.queue_size(self, now: Time) -> Size {
  @animals.count((_, animal) => animal.arrives_at <= now)
}

// Returns the cow at the front of the queue, who then leaves it. Of cows who wandered up in the
// same second, that's the one with the lowest number.
pub fn Herd.next_at_gate(edit self, now: Time) -> CowId? {
  // Nobody is ahead of the cow who passes, and the gate only stays shut if nobody is waiting.
  claim if result is some(id) {
    is_waiting(old @animals, id, now) and not is_waiting(@animals, id, now)
  }

  claim every other: CowId {
    match result {
      some(id) => not is_ahead(old @animals, other, id)
      none => not is_waiting(old @animals, other, now)
    }
  }

  claim every other: CowId {
    result == other or keeps_place(old @animals, @animals, other)
  }

  var first: CowId? = none, lowest: (Time, Size) = (now + 1, 0)
  for id, animal in @animals {
    invariant lowest == if first is some(found) { @animals[found].place() } else { (now + 1, 0) }
    invariant every other, seen in @animals {
      _rest.has(other) or seen.arrives_at > now or lowest <= seen.place()
    }

    if animal.arrives_at <= now and animal.place() < lowest {
      first = id
      lowest = animal.place()
    }
  }

  id = try first
  edit animal = @animals.get(id) else panic("she was just found")
  animal.plan_next_visit(now, edit @rng)
  id
}

pub fn Herd.fetch(edit self, id: CowId, now: Time) {
  // She joins now, behind everyone who is waiting. If she's waiting already, nothing changes.
  claim if is_waiting(old @animals, id, now) {
    identical(self, old self)
  } else {
    @animals.get(id)?.arrives_at == now and every other: CowId {
      if is_waiting(old @animals, other, now) { is_ahead(@animals, other, id) }
    }
  }

  claim every other: CowId { other == id or keeps_place(old @animals, @animals, other) }

  edit animal = @animals.get(id) else panic("the cow isn't in the herd")
  if animal.arrives_at <= now { return }
  @fetches += 1
  animal.fetch(now, @fetches)
}

pub fn Herd.set_health(edit self, id: CowId, quarter: Quarter, health: Health) {
  edit animal = @animals.get(id) else panic("the cow isn't in the herd")
  animal.set_health(quarter, health)
}

pub fn Herd.begin_milking(edit self, id: CowId, now: Time) {
  edit animal = @animals.get(id) else panic("the cow isn't in the herd")
  animal.begin_milking(now, edit @rng)
}

pub fn Herd.respond(edit self, id: CowId, actions: [Action; 4]) -> [Signal; 4] {
  edit animal = @animals.get(id) else panic("the cow isn't in the herd")
  animal.respond(actions, edit @rng)
}
