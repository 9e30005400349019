// The main tank, and the loads that it has held.
import ./load { Load }
import ./units { CowId, Grams }

pub type Tank {
  pub readonly load: Load = Load(1),  // The one that's being filled.
}

pub fn Tank.new() -> Tank { Tank {} }

pub fn Tank.fill(edit self, id: CowId, grams: Grams) { @load.add(id, grams) }

pub fn Tank.find_load(self, number: Int) -> read Load? {
  if number == @load.number { @load } else { none }
}
