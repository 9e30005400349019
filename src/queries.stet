// The requests that only read the farm.
import ./cow { Cow }
import ./events { yes_or_no }
import ./farm { Farm }
import ./protocol { Query, Rejection }
import ./units { CowId, Time }

// Returns the reply.
pub fn run(farm: Farm, query: Query) -> Text {
  match query {
    :cow(id) => "OK {cow_line(id, farm.stall.cows.get(id) else fail Rejection.missing, farm.now)}"
    :herd => listing(farm.stall.cows.map((id, cow) => cow_line(id, cow, farm.now)))
    :overdue => listing(overdue_lines(farm))
  }
}

fn listing(lines: [Text]) -> Text {
  var reply = "OK {lines.size}"
  for line in lines { reply.add("\n{line}") }
  reply
}

fn cow_line(id: CowId, cow: Cow, now: Time) -> Text {
  standing = cow.standing(now)
  permission = standing.permission
  "cow={id} verdict={standing.verdict().name} elapsed={standing.elapsed}"
    + " expected={standing.expected_yield} incomplete={yes_or_no(standing.is_incomplete)}"
    + " min_interval={permission.min_interval} min_yield={permission.min_yield}"
    + " overdue_after={permission.overdue_after}"
}

// The cow who has waited longest comes first.
fn overdue_lines(farm: Farm) -> List<Text> {
  farm.stall.cows
    .map((id, cow) => (id, cow.standing(farm.now)))
    .filter(((_, standing)) => standing.is_overdue())
    .sorted_by(((_, standing)) => -standing.elapsed)
    .map(((id, standing)) => "cow={id} elapsed={standing.elapsed}")
}
