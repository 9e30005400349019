// The requests that only read the farm.
import ./cow { Cow }
import ./farm { Farm }
import ./protocol { Query, Rejection }
import ./units { CowId, Time }

// Returns the reply.
pub fn run(farm: Farm, query: Query) -> Text {
  match query {
    :cow(id) => "OK {cow_line(id, farm.cows.get(id) else fail Rejection.missing, farm.now)}"
  }
}

fn cow_line(id: CowId, cow: Cow, now: Time) -> Text {
  "cow={id} elapsed={cow.elapsed(now)} expected={cow.expected_yield(now)}"
}
