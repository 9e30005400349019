// The requests that only read the farm.
import ./cow { Cow }
import ./events { yes_or_no }
import ./farm { Farm }
import ./load { Load }
import ./protocol { Query, Rejection }
import ./stall { Phase }
import ./tank { Tank }
import ./units { CowId, Quarter, Time }

const events_per_page = 1_000

// Returns the reply. `run_id` names this start of the server.
pub fn run(farm: Farm, query: Query, run_id: Str) -> Text {
  match query {
    :cow(id) => "OK {cow_line(id, farm.stall.cows.get(id) else fail Rejection.missing, farm.now)}"
    :herd => listing(farm.stall.cows.map((id, cow) => cow_line(id, cow, farm.now)))
    :overdue => listing(overdue_lines(farm))
    :status => "OK {status_line(farm)}"
    :events(after) => listing(event_lines(farm, after))
    :tank => "OK {tank_line(farm.tank)}"
    :load(number) => listing(load_lines(farm.tank.find_load(number) else fail Rejection.missing))
    :run => "OK run={run_id}"
  }
}

fn listing(lines: [Text]) -> Text {
  var reply = "OK {lines.size}"
  for line in lines { reply.add("\n{line}") }
  reply
}

fn cow_line(id: CowId, cow: Cow, now: Time) -> Text {
  standing = cow.standing(now)
  permission = standing.permission
  "cow={id} verdict={standing.verdict().name} elapsed={standing.elapsed}"
    + " expected={standing.expected_yield} incomplete={yes_or_no(standing.is_incomplete)}"
    + " hold={yes_or_no(cow.is_on_hold)} allowance={cow.ration.allowance}"
    + " fed_today={cow.ration.eaten_today(now)}"
    + " min_interval={permission.min_interval} min_yield={permission.min_yield}"
    + " overdue_after={permission.overdue_after} min_portion={cow.ration.min_portion}"
}

// The cow who has waited longest comes first.
fn overdue_lines(farm: Farm) -> List<Text> {
  farm.stall.cows
    .map((id, cow) => (id, cow.standing(farm.now)))
    .filter(((_, standing)) => standing.is_overdue())
    .sorted_by(((_, standing)) => -standing.elapsed)
    .map(((id, standing)) => "cow={id} elapsed={standing.elapsed}")
}

fn status_line(farm: Farm) -> Text {
  stall = farm.stall
  "time={farm.now} last_event={farm.journal.last_id} queue={farm.herd.queue_size(farm.now)}"
    + " tank={stall.totals.tank} drain={stall.totals.drain} bucket={stall.totals.bucket}"
    + " {phase_fields(stall.phase)}"
}

fn phase_fields(phase: Phase) -> Text {
  match phase {
    :idle => "state=idle"
    :releasing(_) => "state=releasing"
    :stopped(jar) => "state=stopped cow={jar.cow} jar={jar.grams}"
    :rinsing(_) => "state=rinsing"
    :milking(visit) => {
      var fields = "state=milking cow={visit.cow}"
      for i, cup in visit.cluster.cups {
        fields.add(" {Quarter.all[i].name}={cup.state.name}:{cup.grams}")
      }

      fields
    }
  }
}

fn event_lines(farm: Farm, after: Int) -> List<Text> {
  // There's no such event yet. This can't be relied on to show a restart, which is RUN's job.
  if after > farm.journal.last_id { fail Rejection.missing }
  farm.journal.after(after, events_per_page)
    .map(entry => "id={entry.id} time={entry.time} {entry.event.line()}")
}

fn tank_line(tank: Tank) -> Text {
  "load={tank.load.number} level={tank.load.grams} capacity={tank.capacity}"
    + " state={if tank.wash_ends_at is none { "ready" } else { "washing" }}"
}

// The cow with the lowest number comes first.
fn load_lines(load: Load) -> List<Text> {
  load.shares.entry_list()
    .sorted_by(entry => Int(entry.key))
    .map(entry => "cow={entry.key} milkings={entry.value.milkings} yield={entry.value.grams}")
}
