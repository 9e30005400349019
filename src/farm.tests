// An auditor who holds the whole farm to the rules in README.md and NOTES.md. It sees what a client
// sees, and the daily yields that the robot is given at the start. It uses none of the robot's
// code.
import random { Rng }
import ./helpers { events_after, field, number, send, send_all }
import ./units { CowId }

const teats: [Str; 4] = ["lf", "rf", "lr", "rr"]
const admitting_verdicts: [Str; 3] = ["due", "incomplete", "overdue"]
const releasing_verdicts: [Str; 3] = ["blocked", "too_soon", "low_yield"]

// The milk that one quarter should be thought to hold.
type Estimate { per_day: Int, since: Int, left: Int = 0, was_emptied: Bool = true }

fn Estimate.at(self, time: Int) -> Int {
  min(@per_day, @left + (time - @since) * @per_day / 86_400)
}

fn Estimate.after_cup(self, began_at: Int, cup: Str) -> Estimate {
  (grams, interval) = (number(cup, "yield"), began_at - @since)
  if field(cup, "result") != "done" {
    left = max(0, @at(began_at) - grams)
    return Estimate { per_day: @per_day, since: began_at, left, was_emptied: false }
  }

  var per_day = @per_day
  if @was_emptied and interval >= 14_400 {
    measured = if interval > 86_400 { grams } else { grams * 86_400 / interval }
    per_day += (measured - per_day).floor_div(4)
  }

  Estimate { per_day, since: began_at }
}

// Names the cases that a cup met, if it came more than a day after the one before.
fn Estimate.cases(self, after: Estimate, cup: Str) -> List<Text> {
  if after.since - @since <= 86_400 { return [] }
  var cases: List<Text> = ["{field(cup, "result")} after a day"]
  if after.per_day > @per_day { cases.push("rise after a day") }
  if after.per_day < @per_day { cases.push("fall after a day") }
  cases
}

// What the requests and the events imply about one cow.
type Record {
  emptied_at: Int,
  estimates: List<Estimate>,
  min_interval: Int = 21_600,
  min_yield: Int = 8_000,
  overdue_after: Int = 43_200,
  allowance: Int = 6_000,
  min_portion: Int = 0,
  fed_by_date: Map<Int, Int> = Map(),
  is_blocked: Bool = false,
  is_on_hold: Bool = false,
  is_incomplete: Bool = false,
  held_leftovers: Set<Text> = Set(),              // The teats that have some.
  was_overdue: Bool = false,                      // At the last whole minute.
  healths: List<Text> = List.filled(4, "unset"),  // One that's unset may get a trouble by chance.
}

fn Record.expected(self, time: Int) -> Int { @estimates.sum(estimate => estimate.at(time)) }

fn Record.is_overdue(self, time: Int) -> Bool {
  not @is_blocked and time >= @emptied_at + @overdue_after
}

fn Record.verdict(self, time: Int) -> Str {
  if @is_blocked { return "blocked" }
  if @is_incomplete { return "incomplete" }
  if @is_overdue(time) { return "overdue" }
  if time < @emptied_at + @min_interval { return "too_soon" }
  if @expected(time) >= @min_yield { "due" } else { "low_yield" }
}

fn Record.fed_on_day_of(self, time: Int) -> Int { @fed_by_date.get(time / 86_400) else 0 }

fn Record.usual_portion(self, time: Int) -> Int {
  second = min(time % 86_400, 57_600)
  available = @allowance * (57_600 + 2 * second) / (3 * 57_600)
  (available - @fed_on_day_of(time)).clamp(0, 4_000)
}

// Returns her portion, and the name of the rule that decides it.
fn Record.portion(self, time: Int) -> (Int, Text) {
  (usual, left) = (@usual_portion(time), @allowance - @fed_on_day_of(time))
  if usual >= @min_portion {
    return (usual, if @min_portion == 0 { "no minimum" } else { "usual" })
  }

  if left >= @min_portion { return (@min_portion, "minimum") }
  if left >= 0 { (left, "rest of allowance") } else { (0, "overspent") }
}

type OpenVisit {
  cow: Int,
  began_at: Int,
  is_under_hold: Bool,
  healths: List<List<Text>>,  // Each that a quarter has been given during the visit.
  cups: List<Text> = [],
}

fn OpenVisit.is_complete(self) -> Bool { @cups.all(cup => field(cup, "result") == "done") }

// Checks a `milked` event against the admission and the four `cup` events that came before it.
fn OpenVisit.check_report(self, line: Str) {
  expect number(line, "cow") == @cow
  expect @cups.map(cup => field(cup, "teat")).sorted() == ["lf", "lr", "rf", "rr"]
  expect @cups.all(cup => number(line, field(cup, "teat")) == number(cup, "yield"))
  expect number(line, "yield") == @cups.sum(cup => number(cup, "yield"))
  expect number(line, "duration") == number(line, "time") - @began_at
  expect (field(line, "complete") == "no") == not @is_complete()
}

// Why the tank can't take a milking.
type Obstacle = washing | full

// What bears on where a milking should go as it ends.
type Routing {
  is_under_hold: Bool,
  has_held_leftovers: Bool,  // She came in with some, whether or not she gave any.
  is_held: Bool,
  is_unusual: Bool,
  obstacle: Obstacle?,
}

fn Routing.destination(self) -> Str {
  if @is_held { return "drain" }
  if @is_unusual { return "bucket" }
  if @obstacle is none { "tank" } else { "jar" }
}

// Names the rare cases that this milking met.
fn Routing.cases(self) -> List<Text> {
  var cases = List<Text>()
  if @obstacle is some(obstacle) { cases.push("{@destination()} while {obstacle.name}") }
  if @has_held_leftovers and not @is_under_hold {
    cases.push("leftovers and {@destination()}")
    if @is_held and @is_unusual { cases.push("unusual leftovers") }
    if @is_held and @obstacle is not none { cases.push("leftovers with no room") }
  }

  cases
}

// Milk that's in the jar, and that was still there at the end of the second `seen_at`.
type WaitingMilk {
  cow: Int,
  grams: Int,
  seen_at: Int,
  cups: List<Text>,
  is_under_hold: Bool = false,
}

// What the requests and the events imply about the tank.
type Dairy {
  capacity: Int = 0,
  loads: List<List<(Int, Int)>> = [[]],  // The cow and the grams of each milking.
  washed_at: Int? = none,
  jar: WaitingMilk? = none,
}

fn Dairy.level(self) -> Int { @loads[@loads.size - 1].sum(((_, grams)) => grams) }

fn Dairy.has_room(self, grams: Int) -> Bool { @capacity == 0 or @level() + grams <= @capacity }

fn Dairy.obstacle(self, grams: Int) -> Obstacle? {
  if grams == 0 { return none }
  if @washed_at is not none { :washing } else if @has_room(grams) { none } else { :full }
}

// When the jar's milk should be sent, if no request comes first.
fn Dairy.jar_due(self) -> Int? {
  jar = try @jar
  next = jar.seen_at + 1
  if jar.is_under_hold { next } else if @has_room(jar.grams) { @washed_at else next } else { none }
}

// Checks that no wash should have ended, and no milk left the jar, by the end of a second.
fn Dairy.check_wait(edit self, until: Int) {
  expect [@washed_at, @jar_due()].all(due => due is not some(time) or time > until)
  if edit @jar is some(jar) { jar.seen_at = until }
}

fn Dairy.pour(edit self, cow: Int, grams: Int) {
  expect @obstacle(grams) is none
  if grams > 0 { @loads[@loads.size - 1].push((cow, grams)) }
}

fn Dairy.listing(self, load: Int) -> Text {
  if not 1 <= load <= @loads.size { return "ERR missing" }
  milkings = @loads[load - 1]
  cows = Set.of(milkings.map(((cow, _)) => cow)).keys().sorted()
  var reply = "OK {cows.size}"
  for cow in cows {
    hers = milkings.filter(((other, _)) => other == cow)
    reply.add("\ncow={cow} milkings={hers.size} yield={hers.sum(((_, grams)) => grams)}")
  }

  reply
}

type Auditor {
  records: Map<Int, Record> = Map(),
  visit: OpenVisit? = none,
  dirty_since: Int? = none,
  delivered: Map<Text, Int> = Map(),
  dairy: Dairy = Dairy {},
  collection_owed: Text? = none,
  milked: Int = 0,
  seen: Int = 0,
  watched_to: Int = 0,  // The last whole minute whose alerts have been worked out.
  alerts_owed: Set<Text> = Set(),
  met: Set<Text> = Set(),  // The cases that have been checked, so that none goes untried.
}

fn Auditor.new(edit farm: Farm) -> Auditor {
  var auditor = Auditor {}
  for line in send(edit farm, "HERD").lines()[1..] {
    (cow, emptied_at) = (number(line, "cow"), -number(line, "elapsed"))
    estimates = farm.herd.animals[CowId(cow)].history()
      .map(quarter => Estimate { per_day: quarter.daily_yield, since: emptied_at })
    auditor.records[cow] = Record { emptied_at, estimates }
  }

  auditor
}

fn Auditor.catch_up(edit self, edit farm: Farm) {
  for line in events_after(edit farm, @seen) {
    @seen += 1
    expect number(line, "id") == @seen

    // A second's alerts come after whatever the stall did in it.
    (time, event) = (number(line, "time"), field(line, "event"))
    @watch(if event == "overdue" { time } else { time - 1 })

    // The end of a wash comes before all of that.
    expect (event == "washed") == (@dairy.washed_at is some(end) and time >= end)
    match event[..] {
      "admitted" => @check_admission(line)
      "released" => @check_passage(line, releasing_verdicts)
      "cup" => @note_cup(line)
      "milked" => @check_milking(line)
      "sent" => @check_sending(line)
      "collected" => expect @collection_owed.take() == line.trim_prefix("id={@seen} ")
      "washed" => {
        @dairy.check_wait(time - 1)
        expect @dairy.washed_at.take() == time
      }
      "rinsed" => expect @dirty_since.take() == time - 180
      "overdue" => @check_alert(line)
      else => {}
    }
  }

  status = send(edit farm, "STATUS")
  for place in ["tank", "drain", "bucket"] {
    expect number(status, place) == (@delivered.get(place) else 0)
  }

  now = number(status, "time")
  @watch(now)
  expect @alerts_owed.is_empty()
  @check_overdue_list(edit farm, now)
  @check_dairy(edit farm, status)
}

fn Auditor.check_dairy(edit self, edit farm: Farm, status: Str) {
  expect @collection_owed is none
  @dairy.check_wait(number(status, "time"))
  expect (field(status, "state") == "stopped") == (@dairy.jar is not none)
  if @dairy.jar is some(jar) {
    expect status.ends_with(" state=stopped cow={jar.cow} jar={jar.grams}")
  }

  expect @milked == @delivered.values().sum() + (@dairy.jar?.grams else 0)
  expect send(edit farm, "TANK")
    == "OK load={@dairy.loads.size} level={@dairy.level()} capacity={@dairy.capacity}"
      + " state={if @dairy.washed_at is none { "ready" } else { "washing" }}"
}

// Works out the alerts of each whole minute up to a time.
fn Auditor.watch(edit self, until: Int) {
  while @watched_to + 60 <= until {
    @watched_to += 60
    time = @watched_to
    for cow, edit record in @records {
      if record.is_overdue(time) and not record.was_overdue {
        @alerts_owed.add("time={time} event=overdue cow={cow} elapsed={time - record.emptied_at}")
      }

      record.was_overdue = record.is_overdue(time)
    }
  }
}

fn Auditor.check_alert(edit self, line: Str) {
  alert = line.trim_prefix("id={@seen} ")
  expect @alerts_owed.has(alert)
  @alerts_owed.swap_remove(alert)
  if not @met.add("alert for {field(line, "cow")}") { @met.add("second alert") }
}

fn Auditor.check_overdue_list(self, edit farm: Farm, now: Int) {
  overdue = @records.filter_map((cow, record) => if record.is_overdue(now) {
    "cow={cow} elapsed={now - record.emptied_at}"
  } else {
    none
  })

  reply = send(edit farm, "OVERDUE")
  lines = reply.lines()
  expect lines[0] == "OK {overdue.size}"
  expect lines[1..].sorted().join("\n") == overdue.sorted().join("\n")
  expect lines[1..].map(line => -number(line, "elapsed")).is_sorted()
}

fn Auditor.check_cow(self, edit farm: Farm, cow: Int) {
  (record, time) = (@records[cow], number(send(edit farm, "STATUS"), "time"))
  expect send(edit farm, "COW {cow}")
    == "OK cow={cow} verdict={record.verdict(time)} elapsed={time - record.emptied_at}"
      + " expected={record.expected(time)} incomplete={if record.is_incomplete { "yes" } else { "no" }}"
      + " hold={if record.is_on_hold { "yes" } else { "no" }} allowance={record.allowance}"
      + " fed_today={record.fed_on_day_of(time)} min_interval={record.min_interval}"
      + " min_yield={record.min_yield} overdue_after={record.overdue_after}"
      + " min_portion={record.min_portion}"
}

// Checks an `admitted` or a `released` event, which may only give one of these verdicts.
fn Auditor.check_passage(edit self, line: Str, verdicts: [Str]) {
  expect @visit is none and @dirty_since is none and @dairy.jar is none
  verdict = field(line, "verdict")
  expect verdict == @records[number(line, "cow")].verdict(number(line, "time"))
  expect verdicts.has(verdict)
  @met.add(verdict)
}

fn Auditor.check_admission(edit self, line: Str) {
  @check_passage(line, admitting_verdicts)
  (cow, time, feed) = (number(line, "cow"), number(line, "time"), number(line, "feed"))
  edit record = @records.get(cow) else panic("no such cow")
  expect number(line, "expected") == record.expected(time)

  (portion, rule) = record.portion(time)
  expect feed == portion and feed >= record.usual_portion(time)
  @met.add(rule)
  edit fed = record.fed_by_date.get_or_insert(time / 86_400, 0)
  fed += feed
  expect feed == 0 or fed <= record.allowance
  @visit = OpenVisit {
    cow,
    began_at: time,
    is_under_hold: record.is_on_hold,
    healths: record.healths.map(health => [health]),
  }
}

fn Auditor.note_cup(edit self, line: Str) {
  edit visit = @visit else panic("a cup ended with no cow in the stall")
  expect number(line, "cow") == visit.cow
  visit.cups.push(line)
}

fn Auditor.check_milking(edit self, line: Str) {
  visit = @visit.take() else panic("a milking ended with no cow in the stall")
  visit.check_report(line)
  for i, teat in teats { @check_finding(line, teat, visit.healths[i]) }
  routing = @routing(line, visit)
  expect (field(line, "hold") == "yes") == routing.is_held
  expect field(line, "to") == routing.destination()
  @met.extend(routing.cases())

  @milked += number(line, "yield")
  @deliver(line, visit.cups)
  @note_held_leftovers(visit.cups, visit.is_under_hold)
  @update_record(visit)
}

fn Auditor.check_finding(edit self, line: Str, teat: Str, healths: [Text]) {
  unusual = field(line, "unusual")
  finding = unusual.split(',').first_where(part => part.starts_with(teat)) else "none"
  if number(line, teat) == 0 or healths.all(health => health is "healthy" | "awkward") {
    expect finding == "none"
  } else if healths.all(health => health is "mastitis" | "bleeding") {
    expect healths.any(
      health => finding == "{teat}:{if health == "bleeding" { "blood" } else { "conductivity" }}"
    )
    @met.add(finding)
  }
}

fn Auditor.routing(self, line: Str, visit: OpenVisit) -> Routing {
  leftovers = @records[visit.cow].held_leftovers.keys()
  Routing {
    is_under_hold: visit.is_under_hold,
    has_held_leftovers: not leftovers.is_empty(),
    is_held: visit.is_under_hold or leftovers.any(teat => number(line, teat) > 0),
    is_unusual: field(line, "unusual") != "no",
    obstacle: @dairy.obstacle(number(line, "yield")),
  }
}

// Takes a visit's milking into the cow's record, and learns her yields from it.
fn Auditor.update_record(edit self, visit: OpenVisit) {
  edit record = @records.get(visit.cow) else panic("no such cow")
  record.is_incomplete = not visit.is_complete()
  if visit.is_complete() { record.emptied_at = visit.began_at }
  for cup in visit.cups {
    edit estimate = record.estimates[teats.find(field(cup, "teat")) else panic("no such teat")]
    after = estimate.after_cup(visit.began_at, cup)
    @met.extend(estimate.cases(after, cup))
    estimate = after
  }
}

fn Auditor.check_sending(edit self, line: Str) {
  expect @dairy.jar_due() == number(line, "time")
  jar = @dairy.jar.take() else panic("milk was sent from an empty jar")
  to: Str = if jar.is_under_hold { "drain" } else { "tank" }
  expect line.ends_with(" event=sent cow={jar.cow} yield={jar.grams} to={to}")
  @met.add("sent to {to}")
  @deliver(line, jar.cups)
  @note_held_leftovers(jar.cups, jar.is_under_hold)
}

// Takes in how a milking's cups ended, and whether it was under a hold.
fn Auditor.note_held_leftovers(edit self, cups: [Text], is_under_hold: Bool) {
  for cup in cups {
    edit record = @records.get(number(cup, "cow")) else panic("no such cow")
    if field(cup, "result") == "done" {
      record.held_leftovers.swap_remove(field(cup, "teat"))
    } else if is_under_hold {
      record.held_leftovers.add(field(cup, "teat"))
    }
  }
}

// Puts the milk of a `milked` or `sent` event where it says.
fn Auditor.deliver(edit self, line: Str, cups: [Text]) {
  (cow, grams, time) = (number(line, "cow"), number(line, "yield"), number(line, "time"))
  to = field(line, "to")
  if to == "jar" {
    @dairy.jar = WaitingMilk { cow, grams, seen_at: time, cups }
    return
  }

  @delivered.get_or_insert(to, 0) += grams
  if to == "tank" { @dairy.pour(cow, grams) } else { @dirty_since = time }
}

// Sends a random request about one cow, and notes what it means. A permission's times are multiples
// of `permit_step`.
fn Auditor.meddle_with_cow(edit self, edit farm: Farm, edit rng: Rng, permit_step: Int = 3_600) {
  cow = rng.between(1, @records.size)
  edit record = @records.get(cow) else panic("no such cow")
  request: Text = match rng.below(7) {
    0 => {
      record.is_on_hold = rng.chance(0.3)
      "{if record.is_on_hold { "HOLD" } else { "UNHOLD" }} {cow}"
    }
    1 => {
      record.is_blocked = rng.chance(0.2)
      "{if record.is_blocked { "BLOCK" } else { "UNBLOCK" }} {cow}"
    }
    2 => {
      record.min_interval = permit_step * rng.below(5)
      record.min_yield = 2_000 * rng.below(5)
      record.overdue_after = record.min_interval + permit_step * rng.below(5)
      "PERMIT {cow} {record.min_interval} {record.min_yield} {record.overdue_after}"
    }
    3 => {
      record.allowance = rng.below(9_000)
      "FEED {cow} {record.allowance}"
    }
    4 => {
      record.min_portion = [0, 4_000, rng.below(300), rng.below(4_000)][rng.below(4)]
      "PORTION {cow} {record.min_portion}"
    }
    5 => {
      // Most are cures, or she would seldom have four healthy quarters.
      health = if rng.chance(0.2) {
        ["awkward", "mastitis", "bleeding"][rng.below(3)]
      } else {
        "healthy"
      }

      quarter = rng.below(4)
      record.healths[quarter] = health
      "HEALTH {cow} {teats[quarter]} {health}"
    }
    else => "FETCH {cow}"
  }

  send_all(edit farm, [request])
  if edit @visit is some(visit) and visit.cow == cow {
    visit.is_under_hold = visit.is_under_hold or record.is_on_hold
    for i, health in record.healths { visit.healths[i].push_unique(health) }
  }

  if edit @dairy.jar is some(jar) and jar.cow == cow {
    jar.is_under_hold = jar.is_under_hold or record.is_on_hold
  }
}

// Sends a random request about the tank or its loads, and checks the reply.
fn Auditor.meddle_with_tank(edit self, edit farm: Farm, edit rng: Rng) {
  (now, level) = (number(send(edit farm, "STATUS"), "time"), @dairy.level())
  match rng.below(10) {
    0 if level == 0 => expect send(edit farm, "COLLECT") == "ERR empty"
    0 => {
      fields = "load={@dairy.loads.size} yield={level}"
      expect send(edit farm, "COLLECT") == "OK {fields}"
      @collection_owed = "time={now} event=collected {fields}"
      @dairy.loads.push([])
      @dairy.washed_at = now + 1_800
    }
    1 | 2 => {
      // Most are within a gram of the level, or of what the jar's milk needs.
      needed = level + (@dairy.jar?.grams else 0)
      capacity = max([0, 50_000, level, needed][rng.below(4)] + rng.between(-1, 1), 0)
      is_valid = capacity == 0 or capacity >= max(level, 50_000)
      expect send(edit farm, "CAPACITY {capacity}") == if is_valid { "OK" } else { "ERR bad" }
      if is_valid { @dairy.capacity = capacity }
    }
    3 => if edit @dairy.jar is some(jar) and rng.chance(0.3) {
      send_all(edit farm, ["HOLD {jar.cow}", "UNHOLD {jar.cow}"])
      jar.is_under_hold = true
      @records[jar.cow].is_on_hold = false
    }
    else => {
      load = rng.between(0, @dairy.loads.size + 1)
      expect send(edit farm, "LOAD {load}") == @dairy.listing(load)
    }
  }
}

// Each round has a random request about a cow, another about the tank, and a random wait.
fn audit(size: HerdSize, seed: Int, rounds: Int) -> Auditor {
  var farm = Farm(size, seed), rng = random.stream(seed, 1)
  var auditor = Auditor(edit farm)
  for _ in 0..rounds {
    auditor.meddle_with_cow(edit farm, edit rng)
    auditor.meddle_with_tank(edit farm, edit rng)
    send_all(edit farm, ["ADVANCE {rng.below([2, 200, 2_000][rng.below(3)])}"])
    auditor.catch_up(edit farm)
    auditor.check_cow(edit farm, rng.between(1, size))
  }

  auditor
}

test "the rules hold for a small herd whose settings change all the time" {
  auditor = audit(each(1, 3), each(0..6), 1_500)
  expect ["tank", "drain", "bucket"].all(place => auditor.delivered.has(place))
  expect auditor.met.has("second alert")
  expect admitting_verdicts.all(verdict => auditor.met.has(verdict))
  expect releasing_verdicts.all(verdict => auditor.met.has(verdict))
}

// With no settings changed, cows come at their own pace, and the robot learns their yields.
test "the rules hold for a herd that's left alone" {
  var farm = Farm(20, each(1, 2))
  var auditor = Auditor(edit farm)
  for _ in 0..20 {
    send_all(edit farm, ["ADVANCE 43210"])
    auditor.catch_up(edit farm)
    for cow in 1..=20 { auditor.check_cow(edit farm, cow) }
  }

  expect ["due", "too_soon", "low_yield"].all(verdict => auditor.met.has(verdict))
}

test "the rules hold for cows whose permissions and blocks keep them waiting for days" {
  seed = each(0..3)
  var farm = Farm(4, seed), rng = random.stream(seed, 1)
  var auditor = Auditor(edit farm)
  for _ in 0..100 {
    for _ in 0..4 {
      auditor.meddle_with_cow(edit farm, edit rng, permit_step: 43_200)
    }

    send_all(edit farm, ["ADVANCE {rng.below(86_401)}"])
    auditor.catch_up(edit farm)
    for cow in 1..=4 { auditor.check_cow(edit farm, cow) }
  }

  expect ["rise", "fall", "failed"].all(case => auditor.met.has("{case} after a day"))
}

test "the rules hold for cows whom a crowded stall keeps waiting for over a day" {
  var farm = Farm(200, 1)
  var auditor = Auditor(edit farm)
  for _ in 0..4 {
    send_all(edit farm, ["ADVANCE 86400"])
    auditor.catch_up(edit farm)
  }

  for cow in 1..=200 { auditor.check_cow(edit farm, cow) }
  expect ["fall", "timed_out"].all(case => auditor.met.has("{case} after a day"))
}

test "the rules hold for any seed" (seed: Int) { _ = audit(2, seed, 60) }

test "the rules hold while the tank fills up, is collected and is washed" {
  auditor = audit(each(20, 60), each(0..3), 3_500)
  for case in ["jar while full", "jar while washing", "sent to tank", "sent to drain"] {
    expect auditor.met.has(case)
  }

  expect auditor.met.has("drain while washing") and auditor.met.has("bucket while washing")
}

test "the rules hold while cows have held leftovers in their udders" {
  size = each(3, 20)
  var met = Set<Text>()
  for seed in 0..3 { met.add_all(audit(size, seed, 7_000).met) }
  for to in ["drain", "tank", "bucket", "jar"] { expect met.has("leftovers and {to}") }
  expect met.has("unusual leftovers") and met.has("leftovers with no room")
}

test "the rules hold while minimum portions and allowances change" {
  auditor = audit(each(1, 3, 20), each(0..3), 3_000)
  for rule in ["no minimum", "usual", "minimum", "rest of allowance", "overspent"] {
    expect auditor.met.has(rule)
  }
}

test "the rules hold for a herd that keeps the stall busy" {
  auditor = audit(120, 1, 7_000)
  for teat in teats {
    expect auditor.met.has("{teat}:blood") and auditor.met.has("{teat}:conductivity")
  }
}
