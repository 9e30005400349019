// The main tank, and the loads that it has held.
import ./load { Load }
import ./units { CowId, Grams }

// In grams, or 0 for no limit.
pub type Capacity = Int where it == 0 or 50_000 <= it <= 100_000_000

pub type Tank {
  pub readonly capacity: Capacity = 0,
  pub readonly load: Load = Load(1),  // The one that's being filled.
}

pub fn Tank.new() -> Tank { Tank {} }

fn fits(grams: Grams, capacity: Capacity) -> Bool { capacity == 0 or grams <= capacity }

// Returns false if the tank holds more than that already.
pub fn Tank.set_capacity(edit self, capacity: Capacity) -> Bool {
  if not fits(@load.grams, capacity) { return false }
  @capacity = capacity
  true
}

// Takes all of one milking, or returns false and takes none of it.
pub fn Tank.fill(edit self, id: CowId, grams: Grams) -> Bool {
  if not fits(@load.grams + grams, @capacity) { return false }
  @load.add(id, grams)
  true
}

pub fn Tank.find_load(self, number: Int) -> read Load? {
  if number == @load.number { @load } else { none }
}
