// One load of milk for the tanker, and the cows that it came from.
import ./units { CowId, Grams }

// One cow's part of a load.
pub data Share { milkings: Size = 0, grams: Grams = 0 }

pub type Load {
  pub readonly number: Size,
  pub readonly grams: Grams = 0,
  pub readonly shares: Map<CowId, Share> = Map(),
}
  // Every gram is under one cow, and no cow is listed who gave none.
  claim @grams == @shares.values().sum(share => share.grams)
  claim every _, share in @shares { share.grams > 0 }

pub spec fn Load.share_of(self, id: CowId) -> Share { @shares.get(id) else Share {} }

// Whether this is an earlier load with one more milking in it.
pub spec fn Load.follows(self, before: Load, id: CowId, grams: Int) -> Bool {
  @number == before.number
    and @grams == before.grams + grams
    and @share_of(id).grams == before.share_of(id).grams + grams
    and @share_of(id).milkings == before.share_of(id).milkings + 1
    and every other: CowId { other == id or @share_of(other) == before.share_of(other) }
}

pub fn Load.new(number: Size) -> Load { Load { number } }

// Adds one milking.
pub fn Load.add(edit self, id: CowId, grams: Grams) {
  require grams > 0
  claim @follows(old self, id, grams)

  edit share = @shares.get_or_insert(id, Share {})
  share.milkings += 1
  share.grams += grams
  @grams += grams
}
