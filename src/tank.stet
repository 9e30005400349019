// The main tank, and the loads that it has held.
import ./load { Load }
import ./units { CowId, Grams, minute, Time }

const wash_seconds = 30 * minute
const loads_kept = 1_000

// In grams, or 0 for no limit.
pub type Capacity = Int where it == 0 or 50_000 <= it <= 100_000_000

pub type Tank {
  pub readonly capacity: Capacity = 0,
  pub readonly load: Load = Load(1),        // The one that's being filled.
  pub readonly wash_ends_at: Time? = none,  // None if the tank is ready.

  // The latest, oldest first. Every request that changes the farm copies it, so these are shared.
  collected: Frozen<List<Frozen<Load>>> = Frozen.of([]),
  pub readonly history: ProofOnly<List<Load>> = proof_only([]),  // Even those that were dropped.
}
  // It never holds more than its capacity, and holds nothing while it's being washed.
  claim @capacity == 0 or @load.grams <= @capacity
  claim @wash_ends_at is none or @load.grams == 0
  claim every method except [set_capacity] { @capacity == old @capacity }

  // The latest 1,000 loads are kept just as they were collected.
  claim @load.number == @history.size + 1 and @collected.size == min(@history.size, 1_000)
  claim every i, load in @collected {
    identical(load.value, @history[@history.size - @collected.size + i])
  }

// All the milk of one cow that's in any load, collected or not.
pub spec fn Tank.milk_from(self, id: CowId) -> Int {
  @history.sum(load => load.share_of(id).grams) + @load.share_of(id).grams
}

pub spec fn Tank.can_take(self, grams: Int) -> Bool {
  grams == 0 or (@wash_ends_at is none and (@capacity == 0 or grams <= @capacity - @load.grams))
}

pub fn Tank.new() -> Tank { Tank {} }

fn fits(grams: Grams, capacity: Capacity) -> Bool { capacity == 0 or grams <= capacity }

// Returns false if the tank holds more than that already.
pub fn Tank.set_capacity(edit self, capacity: Capacity) -> Bool {
  claim result == (capacity == 0 or capacity >= @load.grams)
  claim @capacity == if result { capacity } else { old @capacity }

  if not fits(@load.grams, capacity) { return false }
  @capacity = capacity
  true
}

// Takes all of one milking, or returns false and takes none of it. One of 0 grams never waits.
pub fn Tank.fill(edit self, id: CowId, grams: Grams) -> Bool {
  claim result == (old self).can_take(grams)
  claim if result and grams > 0 {
    @load.follows(old @load, id, grams)
  } else {
    identical(self, old self)
  }

  if grams == 0 { return true }
  if @wash_ends_at is not none or not fits(@load.grams + grams, @capacity) { return false }
  @load.add(id, grams)
  true
}

// Hands over the load, and begins the next one and the wash. Returns none if the tank is empty.
pub fn Tank.collect(edit self, now: Time) -> Load? {
  claim match result {
    some(load) => identical(load, old @load)
      and load.grams > 0
      and identical(@history, old @history + [load])
      and @load.shares.is_empty()
      and @wash_ends_at == now + 1_800
    none => old @load.grams == 0 and identical(self, old self)
  }

  if @load.grams == 0 { return none }
  load = replace(edit @load, Load(@load.number + 1))
  @history = proof_only(@history + [load])
  @collected.edit_value(loads => {
    loads.push(Frozen.of(load))
    if loads.size > loads_kept { _ = loads.remove(0) }
  })

  @wash_ends_at = now + wash_seconds
  load
}

// Returns whether a wash ends in this second.
pub fn Tank.finish_wash(edit self, now: Time) -> Bool {
  if @wash_ends_at != now { return false }
  @wash_ends_at = none
  true
}

// Returns the load that's being filled, or a collected one that's still kept.
pub fn Tank.find_load(self, number: Int) -> read Load? {
  claim (result is not none) == (max(1, @load.number - 1_000) <= number <= @load.number)
  claim if result is some(load) {
    identical(load, if number == @load.number { @load } else { @history[number - 1] })
  }

  if number == @load.number { return @load }
  oldest = @load.number - @collected.size
  if oldest <= number < @load.number { @collected[number - oldest].value } else { none }
}
