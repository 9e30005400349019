// One made-up animal, as she really is. The robot only learns about her through its sensors.
import arrays
import random { Rng }
import ./cow { QuarterHistory }
import ./units { Grams, hour, Time }

// Each quarter's share of the udder's milk, in percent. The rear quarters give more.
const shares = [21, 21, 29, 29]

type Gland { daily_yield: Grams }

pub type Animal { glands: [Gland; 4], pub readonly milked_at: Time }

pub fn Animal.new(edit rng: Rng) -> Animal {
  daily_yield = rng.between(20_000, 44_000)
  glands = arrays.map(shares, share => Gland {
    daily_yield: daily_yield * (share + rng.between(-2, 2)) / 100,
  })

  Animal { glands, milked_at: -rng.between(0, 9 * hour) }
}

pub fn Animal.history(self) -> [QuarterHistory; 4] {
  arrays.map(@glands, gland => QuarterHistory { daily_yield: gland.daily_yield })
}
