// Where a milking's milk goes. It waits in a jar until the last cup is off, and then goes to one
// destination as a whole. If that's the tank, it may have to wait longer.
import ./units { Grams }

pub type Destination = tank | drain | bucket

// Unusual milk is kept in a bucket for the farmer to look at, unless it may hold a medicine.
pub table destination(is_held: Bool, is_unusual: Bool) -> Destination {
  true  | _     => :drain
  false | true  => :bucket
  false | false => :tank
}

// All the milk that has been sent to each destination.
pub data Totals { tank: Grams = 0, drain: Grams = 0, bucket: Grams = 0 }

pub spec fn Totals.at(self, to: Destination) -> Int {
  match to {
    :tank => @tank
    :drain => @drain
    :bucket => @bucket
  }
}

pub fn Totals.add(edit self, to: Destination, grams: Grams) {
  match to {
    :tank => @tank += grams
    :drain => @drain += grams
    :bucket => @bucket += grams
  }
}
