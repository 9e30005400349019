// One load of milk for the tanker, and the cows that it came from.
import ./units { CowId, Grams }

// One cow's part of a load.
pub data Share { milkings: Size = 0, grams: Grams = 0 }

pub type Load {
  pub readonly number: Size,
  pub readonly grams: Grams = 0,
  pub readonly shares: Map<CowId, Share> = Map(),
}

pub fn Load.new(number: Size) -> Load { Load { number } }

// Adds one milking.
pub fn Load.add(edit self, id: CowId, grams: Grams) {
  edit share = @shares.get_or_insert(id, Share {})
  share.milkings += 1
  share.grams += grams
  @grams += grams
}
