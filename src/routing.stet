// Where a milking's milk goes. It waits in a jar until the last cup is off, and then goes to one
// destination as a whole.
import ./units { Grams }

pub type Destination = tank | drain

pub fn destination(was_held: Bool) -> Destination {
  if was_held { :drain } else { :tank }
}

// All the milk that has been sent to each destination.
pub data Totals { tank: Grams = 0, drain: Grams = 0 }

pub fn Totals.add(edit self, to: Destination, grams: Grams) {
  match to {
    :tank => @tank += grams
    :drain => @drain += grams
  }
}
