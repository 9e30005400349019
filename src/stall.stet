// The robot: it takes one cow at a time, and keeps the records of all of them.
//
// Its most important rule is that held milk goes down the drain. That has four terms:
// - A cow is *on hold* from her HOLD until her UNHOLD.
// - A milking is *under a hold* if she was on hold at any moment from her admission until its milk
//   left the jar.
// - *Held leftovers* are what such a milking's failed or timed-out cups left in her quarters. Each
//   quarter keeps them until a later cup on it is done.
// - A milking is *held* if it's under a hold, or gave any held leftovers.
import ./cluster { Cluster }
import ./cow { Cow, Setting }
import ./cup { Signal }
import ./events { Account, Event, feed_in, milk_in, Milking }
import ./feed { total_on }
import ./routing { Destination, Totals }
import ./tank { Tank }
import ./units { CowId, Grams, map_quarters, minute, Quarter, Seconds, Time }

part stall_spec

// How long a released cow takes to walk through.
const release_seconds = 20

const rinse_seconds = 3 * minute

pub data Visit { cow: CowId, began_at: Time, cluster: Cluster, is_under_hold: Bool }

// All the milk of a milking that has ended.
pub data Jar { cow: CowId, grams: Grams, is_under_hold: Bool }

pub type Phase =
  | idle
  | releasing(seconds_left: Seconds)
  | milking(Visit)
  | stopped(Jar)  // The milk is waiting for the tank.
  | rinsing(seconds_left: Seconds)

pub type Stall {
  pub readonly cows: Map<CowId, Cow>,
  pub readonly phase: Phase = :idle,
  pub readonly totals: Totals = Totals {},
}
  // **Holds.** If a cow is on hold, her milking is under a hold, whether she's being milked or her
  // milk is waiting. Only `apply` can put her on hold, or take her off.
  claim if @phase.milk_owner() is some(id) and is_on_hold(@cows, id) { @phase.is_under_hold() }
  claim every pub method except [apply] {
    every id: CowId { is_on_hold(@cows, id) == is_on_hold(old @cows, id) }
  }

  // A milking stays under a hold until the rinse begins.
  claim every pub method {
    if (old @phase).is_under_hold() { @phase.is_under_hold() or @phase == :rinsing(180) }
  }

  // It only comes under one if its own cow is on hold.
  claim every pub method {
    if (old @phase).milk_owner() is some(id) and @phase.is_under_hold() {
      (old @phase).is_under_hold() or is_on_hold(@cows, id)
    }
  }

  // Held leftovers stay in a quarter whatever is set, even if the hold is lifted.
  claim every pub method except [tick] {
    every id: CowId {
      @cows.get(id)?.has_held_leftovers == (old @cows).get(id)?.has_held_leftovers
    }
  }

  // The tank only gets milk that was never under a hold, and that needs no rinse.
  claim every pub method {
    if @totals.tank != old @totals.tank {
      (old @phase).milk_owner() is not none and not (old @phase).is_under_hold() and @phase is :idle
    }
  }

  // **Rinsing.** Milk that goes anywhere else starts a rinse, and nothing cuts a rinse short.
  // Claims spell out the numbers in the rules, so that a slip in a constant breaks them.
  claim every pub method {
    if @totals.drain != old @totals.drain or @totals.bucket != old @totals.bucket {
      @phase == :rinsing(180)
    }
  }
  claim every pub method except [tick] {
    if old @phase is :rinsing(_) { @phase == old @phase }
  }

  // **Visits.** Only the passing of time changes the cups, or ends a milking.
  claim every pub method except [tick] {
    if old @phase is :milking(visit) {
      @phase is :milking(later)
        and identical(later, Visit { ..visit, is_under_hold: later.is_under_hold })
    }
  }

  // Nor does anything else empty the jar.
  claim every pub method except [tick] {
    if old @phase is :stopped(jar) {
      @phase is :stopped(later) and later.cow == jar.cow and later.grams == jar.grams
    }
  }

  // What's known of a cow's milkings only changes as one of hers ends.
  claim every pub method {
    every id, cow in old @cows {
      (@cows.get(id) is some(later) and later.has_same_past(cow))
        or (old @phase is :milking(visit) and visit.cow == id and @phase is not :milking(_))
    }
  }

  // **Admission.** Only `greet` lets a cow in, and only `apply` changes her permission or block.
  claim every pub method except [greet] { @phase is not :milking(_) or old @phase is :milking(_) }
  claim every pub method except [apply] {
    every id, cow in old @cows {
      @cows.get(id) is some(later) and later.has_same_permission(cow)
    }
  }

  // **Feed.** A cow is only fed as she's greeted, and only `apply` changes her allowance or her
  // minimum portion.
  claim every pub method except [greet] {
    every id: CowId, date: Int { eaten_on(@cows, id, date) == eaten_on(old @cows, id, date) }
  }
  claim every pub method except [apply] {
    every id: CowId { allowance_of(@cows, id) == allowance_of(old @cows, id) }
  }
  claim every pub method except [apply] {
    every id: CowId { min_portion_of(@cows, id) == min_portion_of(old @cows, id) }
  }

pub fn Stall.new(take cows: Map<CowId, Cow>) -> Stall { Stall { cows } }

pub fn Stall.apply(edit self, id: CowId, setting: Setting) {
  claim every other: CowId {
    is_on_hold(@cows, other)
      == if other == id and setting is :hold(is_on) { is_on } else { is_on_hold(old @cows, other) }
  }

  // A minimum portion is set for just that cow, and no other setting changes one.
  claim every other: CowId {
    min_portion_of(@cows, other)
      == if other == id and setting is :min_portion(grams) {
        grams
      } else {
        min_portion_of(old @cows, other)
      }
  }

  // Nor does a minimum make room for itself in anybody's allowance.
  claim every other: CowId {
    allowance_of(@cows, other)
      == if other == id and setting is :allowance(grams) {
        grams
      } else {
        allowance_of(old @cows, other)
      }
  }

  edit cow = @cows.get(id) else panic("the cow isn't in the herd")
  cow.apply(setting)
  if not cow.is_on_hold { return }
  match @phase {
    :milking(visit) if visit.cow == id => @phase = :milking(Visit { ..visit, is_under_hold: true })
    :stopped(jar) if jar.cow == id => @phase = :stopped(Jar { ..jar, is_under_hold: true })
    else => {}
  }
}

// Admits and feeds the cow at the gate, or releases her.
pub fn Stall.greet(edit self, id: CowId, now: Time, edit events: List<Event>) {
  require @phase is :idle

  // She's milked exactly when her own record says that she should be.
  claim (@phase is :milking(visit) and visit.cow == id)
    == ((old @cows).get(id) is some(cow) and cow.standing(now).verdict().admits)

  // Her visit starts now, with empty cups, and is only under a hold if she's on hold.
  claim if @phase is :milking(visit) {
    visit.began_at == now
      and visit.is_under_hold == is_on_hold(@cows, id)
      and visit.cluster.cups.all(cup => cup.samples.is_empty())
  }

  // One event says which it was. An admission's feed keeps her within the day's allowance.
  claim events.size == (old events).size + 1 and (old events).is_prefix_of(events)
  claim match events.last() {
    some(:admitted(cow, _, _, feed)) => cow == id
      and @phase is :milking(_)
      and (feed == 0 or eaten_on(@cows, id, now / 86_400) <= allowance_of(@cows, id))
    some(:released(cow, _)) => cow == id and @phase is :releasing(_)
    else => false
  }

  // It gives her own verdict and expected yield.
  claim (old @cows).get(id) is some(cow) and match events.last() {
    some(:admitted(_, verdict, expected, _)) =>
      verdict == cow.standing(now).verdict() and expected == cow.standing(now).expected_yield
    some(:released(_, verdict)) => verdict == cow.standing(now).verdict()
    else => false
  }

  // Her portion comes from her own allowance, meals and minimum, whatever her verdict.
  claim if events.last() is some(:admitted(_, _, _, feed)) {
    (old @cows).get(id) is some(cow) and feed == cow.ration.portion_at(now)
  }

  // The feed that's reported is all that anybody gets.
  claim every other: CowId, date: Int {
    eaten_on(@cows, other, date) - eaten_on(old @cows, other, date)
      == if date == now / 86_400 and events.last() is some(event) {
        event.feed_for(other)
      } else {
        0
      }
  }

  edit cow = @cows.get(id) else panic("the cow isn't in the herd")
  standing = cow.standing(now)
  verdict = standing.verdict()
  if not verdict.admits {
    events.push(:released(id, verdict))
    @phase = :releasing(release_seconds)
    return
  }

  portion = cow.feed(now)
  events.push(:admitted(id, verdict, standing.expected_yield, portion))
  @phase =
    :milking(Visit { cow: id, began_at: now, cluster: Cluster(), is_under_hold: cow.is_on_hold })
}

// Takes in the second that ends at `now`. The signals only matter during a milking.
pub fn Stall.tick(
  edit self,
  signals: [Signal; 4],
  now: Time,
  edit tank: Tank,
  edit events: List<Event>,
) {
  // **Cups.** A milking goes on until its last cup is off.
  claim if old @phase is :milking(visit) {
    if visit.has_cup_left_after(signals) {
      @phase is :milking(later) and later.follows(visit, signals)
    } else {
      @phase is not :milking(_)
    }
  }

  // **The end of a milking.** Its report is true to her cups, her hold and the tank. Her milk goes
  // where the report says, and her record takes it in.
  claim if ended_visit(old @phase, @phase) is some(visit) {
    events.last() is some(:milked(milking))
      and (old @cows).get(visit.cow) is some(before)
      and @cows.get(visit.cow) is some(after)
      and reports_cups(milking, visit, signals, before)
      and reports_hold(milking, visit, before)
      and is_routed(milking, old tank)
      and is_delivered(milking.cow, milking.yields.sum(), milking.destination, old self, self)
      and records_report(milking, visit.began_at, before, after)
      and records_unfinished_cups(visit.cluster.after_sensing(signals), before, after)
  }

  // **The jar.** Its milk is drained if it's under a hold, and otherwise waits until the tank can
  // take it.
  claim if old @phase is :stopped(jar) {
    to: Destination = if jar.is_under_hold { :drain } else { :tank }
    if jar.is_under_hold or (old tank).can_take(jar.grams) {
      events.last() == :sent(jar.cow, jar.grams, to)
        and is_delivered(jar.cow, jar.grams, to, old self, self)
    } else {
      @phase == old @phase
    }
  }

  // **Held leftovers** come and go by their rule, in every quarter of every cow.
  claim every id, before in old @cows {
    @cows.get(id) is some(after) and every i in 0..4 {
      after.has_held_leftovers[i] == holds_leftovers(id, before, i, old @phase, @phase, signals)
    }
  }

  // **Destinations.** They only gain milk as it leaves the stall.
  claim @totals == old @totals
    or ((old @phase).milk_owner() is not none and @phase.milk_owner() is none)

  // What the tank gains is one milking of the load that's being filled, under the cow who gave it.
  claim if @totals.tank == old @totals.tank {
    identical(tank, old tank)
  } else {
    (old @phase).milk_owner() is some(id)
      and tank.load.follows((old tank).load, id, @totals.tank - old @totals.tank)
  }

  // **Rinsing** counts down by one second, and then the stall is free.
  claim if old @phase is :rinsing(left) {
    @phase == if left > 1 { :rinsing(left - 1) } else { :idle }
  }

  // **Events.** They report just the milk that has moved, and no feed.
  claim every account: Account {
    milk_in(events, account) - milk_in(old events, account)
      == milk_at(self, tank, account) - milk_at(old self, old tank, account)
  }

  claim every id: CowId { feed_in(events, id) == feed_in(old events, id) }

  // They report nobody at the gate, no tanker, and no diverted milk without starting a rinse.
  claim (old events).is_prefix_of(events) and every event in events[(old events).size..] {
    not event.is_passage()
      and event is not :collected(_, _)
      and if event.is_diversion() {
        old @phase is :milking(_) | :stopped(_) and @phase is :rinsing(180)
      }
  }

  match @phase {
    :idle => {}
    :releasing(left) => @phase = if left > 1 { :releasing(left - 1) } else { :idle }
    :milking(visit) => @milk(visit, signals, now, edit tank, edit events)
    :stopped(jar) => @retry_jar(jar, edit tank, edit events)
    :rinsing(left) => @rinse(left, edit events)
  }
}

fn Stall.milk(
  edit self,
  before: Visit,
  signals: [Signal; 4],
  now: Time,
  edit tank: Tank,
  edit events: List<Event>,
) {
  proved require before.is_under_hold or not is_on_hold(@cows, before.cow)

  visit = Visit { ..before, cluster: sense(before, signals, edit events) }
  if visit.cluster.has_ended() {
    events.push(:milked(@end_milking(visit, now, edit tank)))
  } else {
    @phase = :milking(visit)
  }
}

// Returns the cluster one second later, and reports what happened to its cups.
fn sense(visit: Visit, signals: [Signal; 4], edit events: List<Event>) -> Cluster {
  claim every account: Account { milk_in(events, account) == milk_in(old events, account) }
  claim every id: CowId { feed_in(events, id) == feed_in(old events, id) }
  claim (old events).is_prefix_of(events) and every event in events[(old events).size..] {
    event is :mishap(_, _, _, _) | :cup_ended(_, _, _, _)
  }

  var cluster = visit.cluster
  for i, mishap in cluster.sense(signals) {
    (quarter, cup) = (Quarter.all[i], cluster.cups[i])
    if mishap is some(what) { events.push(:mishap(visit.cow, quarter, what, cup.attempts)) }
    if cup.state.has_ended and not visit.cluster.cups[i].state.has_ended {
      events.push(:cup_ended(visit.cow, quarter, cup.state, cup.grams))
    }
  }

  cluster
}

// Brings her record up to date, routes her milk, and returns the report.
fn Stall.end_milking(edit self, visit: Visit, now: Time, edit tank: Tank) -> Milking {
  proved require visit.is_under_hold or not is_on_hold(@cows, visit.cow)

  // The milk is judged by her record as it was before this milking.
  edit cow = @cows.get(visit.cow) else panic("only a cow of the herd is admitted")
  findings = cow.findings(visit.cluster)
  is_held = visit.is_under_hold or cow.gave_held_leftovers(visit.cluster)

  cow.record_milking(visit.began_at, visit.cluster)
  if visit.is_under_hold { cow.hold_leftovers() }

  jar = Jar { cow: visit.cow, grams: visit.cluster.grams(), is_under_hold: visit.is_under_hold }
  to = routing.destination(is_held, is_unusual: findings.any(finding => finding is not none))
  is_sent = @send(jar, to, edit tank)
  Milking {
    cow: visit.cow,
    yields: map_quarters(visit.cluster.cups, cup => cup.grams),
    duration: now - visit.began_at,
    is_complete: visit.cluster.is_complete(),
    is_held,
    findings,
    destination: if is_sent { to } else { none },
  }
}

// Only milk for the tank waits, so nothing but a hold that has come since can divert it.
fn Stall.retry_jar(edit self, jar: Jar, edit tank: Tank, edit events: List<Event>) {
  proved require jar.is_under_hold or not is_on_hold(@cows, jar.cow)

  if jar.is_under_hold {
    edit cow = @cows.get(jar.cow) else panic("only a cow of the herd is admitted")
    cow.hold_leftovers()
  }

  to: Destination = if jar.is_under_hold { :drain } else { :tank }
  if @send(jar, to, edit tank) { events.push(:sent(jar.cow, jar.grams, to)) }
}

// Empties the jar. If its milk is for the tank, and that can't take it, this stops the stall
// instead and returns false.
fn Stall.send(edit self, jar: Jar, to: Destination, edit tank: Tank) -> Bool {
  proved require jar.is_under_hold or not is_on_hold(@cows, jar.cow)
  proved require to is :drain or not jar.is_under_hold

  if to is :tank and not tank.fill(jar.cow, jar.grams) {
    @phase = :stopped(jar)
    return false
  }

  @totals.add(to, jar.grams)
  @phase = if to is :tank { :idle } else { :rinsing(rinse_seconds) }
  true
}

fn Stall.rinse(edit self, seconds_left: Seconds, edit events: List<Event>) {
  if seconds_left > 1 {
    @phase = :rinsing(seconds_left - 1)
  } else {
    events.push(:rinsed)
    @phase = :idle
  }
}
