// The terms that the stall's claims use. They never run, and they state each rule apart from the
// code that follows it, so that one slip can't change both.
part of stall

// **The stall's state**

pub spec fn is_on_hold(cows: Map<CowId, Cow>, id: CowId) -> Bool {
  cows.get(id) is some(cow) and cow.is_on_hold
}

// The cow whose milk is in the stall.
pub spec fn Phase.milk_owner(self) -> CowId? {
  match self {
    :milking(visit) => visit.cow
    :stopped(jar) => jar.cow
    else => none
  }
}

pub spec fn Phase.is_under_hold(self) -> Bool {
  (self is :milking(visit) and visit.is_under_hold) or (self is :stopped(jar) and jar.is_under_hold)
}

// The milk that's really there.
pub spec fn milk_at(stall: Stall, tank: Tank, account: Account) -> Int {
  match account {
    :total(to) => stall.totals.at(to)
    :jar(id) => if stall.phase is :stopped(jar) and jar.cow == id { jar.grams } else { 0 }
    :loads(id) => tank.milk_from(id)
  }
}

pub spec fn eaten_on(cows: Map<CowId, Cow>, id: CowId, date: Int) -> Int {
  if cows.get(id) is some(cow) { total_on(cow.ration.meals, date) } else { 0 }
}

spec fn allowance_of(cows: Map<CowId, Cow>, id: CowId) -> Int {
  if cows.get(id) is some(cow) { cow.ration.allowance } else { 0 }
}

spec fn min_portion_of(cows: Map<CowId, Cow>, id: CowId) -> Int {
  if cows.get(id) is some(cow) { cow.ration.min_portion } else { 0 }
}

// The visit whose milking has just ended, as it was a second ago.
spec fn ended_visit(before: Phase, after: Phase) -> Visit? {
  if before is :milking(visit) and after is not :milking(_) { visit } else { none }
}

// **Cups**

spec fn Visit.has_cup_left_after(self, signals: [Signal; 4]) -> Bool {
  @cluster.after_sensing(signals).cups.any(cup => cup.state is :waiting | :attaching | :on)
}

// Whether this is an earlier visit, once each cup has taken in its own signal.
spec fn Visit.follows(self, earlier: Visit, signals: [Signal; 4]) -> Bool {
  @cow == earlier.cow
    and @began_at == earlier.began_at
    and identical(@cluster, earlier.cluster.after_sensing(signals))
    and every i in 0..4 {
      @cluster.cups[i].samples == earlier.cluster.cups[i].samples_after(signals[i])
    }
}

// A report has what all of each cup's samples come to, and is complete exactly when all four cups
// are done.
spec fn reports_cups(milking: Milking, visit: Visit, signals: [Signal; 4], cow: Cow) -> Bool {
  milking.cow == visit.cow
    and milking.is_complete
      == visit.cluster.after_sensing(signals).cups.all(cup => cup.state is :done)
    and every i in 0..4 {
      samples = visit.cluster.cups[i].samples_after(signals[i])
      milking.yields[i] == samples.sum(sample => sample.grams)
        and cow.baselines[i].is_right(milking.findings[i], samples)
    }
}

// **Holds**

// A milking is held exactly when it's under a hold, or a quarter with held leftovers gave any milk.
spec fn reports_hold(milking: Milking, visit: Visit, cow: Cow) -> Bool {
  milking.is_held
    == (visit.is_under_hold
      or any i in 0..4 { cow.has_held_leftovers[i] and milking.yields[i] > 0 })
}

// Whether a cow's quarter should have held leftovers after one more second. It gets them when a
// milking under a hold leaves it unfinished, even if the hold only came while the milk was waiting.
// It keeps them until a cup on it is done.
spec fn holds_leftovers(
  id: CowId,
  cow: Cow,
  quarter: Int,
  before: Phase,
  after: Phase,
  signals: [Signal; 4],
) -> Bool {
  if ended_visit(before, after) is some(visit) and visit.cow == id {
    visit.cluster.after_sensing(signals).cups[quarter].state is not :done
      and (visit.is_under_hold or cow.has_held_leftovers[quarter])
  } else if before is :stopped(jar) and jar.cow == id and jar.is_under_hold {
    cow.is_unfinished(quarter)
  } else {
    cow.has_held_leftovers[quarter]
  }
}

// **Routing**

// Held milk is drained, and other unusual milk goes to the bucket. The rest goes to the tank if
// that can take it, and otherwise waits.
spec fn is_routed(milking: Milking, tank: Tank) -> Bool {
  if milking.is_held {
    milking.destination is some(:drain)
  } else if milking.findings.any(finding => finding is not none) {
    milking.destination is some(:bucket)
  } else if tank.can_take(milking.yields.sum()) {
    milking.destination is some(:tank)
  } else {
    milking.destination is none
  }
}

// All of a cow's milk has gone to one place, and a rinse has begun unless that's the tank. With no
// destination, it's all waiting in the jar.
spec fn is_delivered(id: CowId, grams: Int, to: Destination?, before: Stall, after: Stall) -> Bool {
  after.totals.tank == before.totals.tank + (if to is some(:tank) { grams } else { 0 })
    and after.totals.drain == before.totals.drain + (if to is some(:drain) { grams } else { 0 })
    and after.totals.bucket == before.totals.bucket + (if to is some(:bucket) { grams } else { 0 })
    and match to {
      some(:tank) => after.phase is :idle
      some(:drain | :bucket) => after.phase is :rinsing(180)
      none => after.phase is :stopped(jar) and jar.cow == id and jar.grams == grams
    }
}

// **Her record**

// It takes in the milking that's reported, as of the moment that she came in.
spec fn records_report(milking: Milking, began_at: Time, before: Cow, after: Cow) -> Bool {
  after.is_incomplete == not milking.is_complete
    and after.emptied_at == (if milking.is_complete { began_at } else { before.emptied_at })
    and (every i, finding in milking.findings {
      finding is none or after.baselines[i] == before.baselines[i]
    })
    and milking.is_complete == after.forecasts.all(forecast => forecast.left_behind is none)
    and every i, forecast in after.forecasts {
      forecast.follows(
        before.forecasts[i],
        began_at,
        milking.yields[i],
        forecast.left_behind is none,
      )
    }
}

// A quarter is unfinished exactly when its cup failed or timed out, and such a cup never changes
// its daily rate.
spec fn records_unfinished_cups(cluster: Cluster, before: Cow, after: Cow) -> Bool {
  every i, cup in cluster.cups {
    after.is_unfinished(i) == (cup.state is not :done)
      and (cup.state is :done or after.forecasts[i].daily_yield == before.forecasts[i].daily_yield)
  }
}
