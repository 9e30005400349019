import ./cluster { Cluster }
import ./farm { Farm }
import ./helpers {
  events_after, events_named, field, number, pass_days, send, send_all, set_udder_health,
}
import ./units { CowId }

fn calm_animal(edit rng: Rng) -> Animal {
  Animal { ..Animal.new(edit rng), filled_at: 0, miss_chance: 0.0, kick_chance: 0.0 }
}

fn Animal.stored(self) -> Int { @glands.sum(gland => gland.milk) }

fn Animal.milk_out(edit self, edit rng: Rng) -> Cluster {
  var cluster = Cluster()
  while not cluster.has_ended() { _ = cluster.sense(@respond(cluster.actions(), edit rng)) }
  cluster
}

// After eight hours she has about a third of a day's milk, and gives it all from every teat that a
// cup can reach.
fn check_calm_milking(seed: Int) -> Cluster {
  var rng = random.new(seed)
  var animal = calm_animal(edit rng)
  animal.begin_milking(8 * hour, edit rng)
  stored = animal.stored()
  cluster = animal.milk_out(edit rng)

  expect cluster.grams() + animal.stored() == stored
  for i, gland in animal.glands {
    cup = cluster.cups[i]
    expect cup.state == if gland.health is :awkward { :failed } else { :done }
    expect if gland.health is :awkward { cup.grams == 0 } else { gland.milk < 25 }

    daily_yield = gland.daily_yield * (if gland.health is :mastitis { 65 } else { 100 }) / 100
    expect 30 <= 100 * (cup.grams + gland.milk) / daily_yield <= 36
  }

  cluster
}

test "a calm cow gives the milk that she has made" (seed: Int) { _ = check_calm_milking(seed) }

test "a calm cow may get an awkward teat by chance, and is then milked incompletely" {
  expect not check_calm_milking(6_553_629).is_complete()
}

test "milk that the robot misses stays in her udder, up to a day's worth" (seed: Int) {
  var rng = random.new(seed)
  var animal = Animal { ..calm_animal(edit rng), miss_chance: 1.0 }
  animal.begin_milking(8 * hour, edit rng)
  stored = animal.stored()
  expect animal.milk_out(edit rng).grams() == 0

  animal.begin_milking(9 * hour, edit rng)
  expect animal.stored() > stored
  animal.begin_milking(99 * day, edit rng)
  expect animal.glands.all(gland => gland.milk == gland.daily_yield)
}

test "troubles come and go by themselves" {
  var rng = random.new(1), seen = List<Health>()
  var animal = Animal.new(edit rng)
  for milking in 1..9_000 {
    animal.begin_milking(milking * 8 * hour, edit rng)
    seen.push(animal.glands[0].health)
  }

  expect Health.all.all(health => seen.has(health))
  expect seen.count(health => health is :healthy) > 8_700
}

// **The tracer**

// Follows a medicine through a farm's only cow. It goes by the milk that's really in her udder, and
// not by how the robot says that its cups ended.
type Tracer {
  is_in_quarter: [Bool; 4] = [false; 4],
  is_in_jar: Bool = false,      // This milking has drawn on such a quarter.
  is_under_hold: Bool = false,  // She has been on hold during this milking.
  traced: Size = 0,             // How many milkings had the medicine in them after a hold was over.
}

fn stored_in(farm: Farm) -> [Grams; 4] {
  map_quarters(farm.herd.animals[CowId(1)].glands, gland => gland.milk)
}

fn is_handling_milk(farm: Farm) -> Bool { farm.stall.phase is :milking(_) | :stopped(_) }

fn Tracer.note_hold(edit self, farm: Farm) {
  if is_handling_milk(farm) and farm.stall.cows[CowId(1)].is_on_hold { @is_under_hold = true }
}

fn Tracer.advance(edit self, edit farm: Farm, seconds: Seconds) {
  for _ in 0..seconds {
    (before, in_tank, had_milk) = (stored_in(farm), farm.stall.totals.tank, is_handling_milk(farm))
    farm.advance(1)
    @note_hold(farm)
    after = stored_in(farm)
    for i in 0..4 {
      if @is_in_quarter[i] and after[i] < before[i] { @is_in_jar = true }
    }

    if @is_in_jar { expect farm.stall.totals.tank == in_tank }
    if is_handling_milk(farm) or not had_milk { continue }

    // Even a quarter that has been milked out keeps a few grams.
    for i in 0..4 {
      @is_in_quarter[i] = (@is_in_quarter[i] or @is_under_hold) and after[i] > 15
    }

    if @is_in_jar and not @is_under_hold { @traced += 1 }
    @is_in_jar = false
    @is_under_hold = false
  }
}

test "milk that a milking under a hold left in her udder never reaches the tank" {
  seed = each(0..12)
  var farm = Farm(1, seed), rng = random.stream(seed, 1), tracer = Tracer {}
  for _ in 0..4_000 {
    teat = Quarter.all[rng.below(4)].name
    request: Text = match rng.below(20) {
      0 | 1 => "HOLD 1"
      2..=6 => "UNHOLD 1"
      7 => "HEALTH 1 {teat} awkward"
      8..=12 => "HEALTH 1 {teat} healthy"
      13 => "COLLECT"  // The wash makes milk wait in the jar.
      else => "FETCH 1"
    }

    reply = send(edit farm, request)
    expect reply.starts_with("OK") or (request == "COLLECT" and reply == "ERR empty")
    tracer.note_hold(farm)

    // A full udder can make cups time out.
    if rng.chance(0.01) {
      send_all(edit farm, ["BLOCK 1"])
      tracer.advance(edit farm, day)
      send_all(edit farm, ["UNBLOCK 1"])
    }

    tracer.advance(edit farm, rng.below(600))
  }

  expect tracer.traced >= 5
}

// **Health, as a client sets it on a whole farm**

// Runs the farm until the next milking has ended, and returns its report.
fn next_milking(edit farm: Farm) -> Text {
  seen = farm.journal.last_id
  while farm.stall.phase is not :milking(_) { farm.advance(1) }
  while farm.stall.phase is :milking(_) { farm.advance(1) }
  events_after(edit farm, seen).last_where(line => field(line, "event") == "milked")
    else panic("the milking wasn't reported")
}

test "a quarter's trouble diverts every milking that has any of its milk, until it's cured" {
  (health, finding) = each(("mastitis", "conductivity"), ("bleeding", "blood"))
  var farm = Farm(1, 1)
  send_all(edit farm, ["HEALTH 1 lr {health}"])
  for _ in 0..12 {
    report = next_milking(edit farm)
    expect report.ends_with(" unusual=lr:{finding} to=bucket") == (number(report, "lr") > 0)
  }

  expect farm.stall.totals.bucket > 50_000
  send_all(edit farm, ["HEALTH 1 lr healthy"])
  cured = next_milking(edit farm)
  expect number(cured, "lr") > 0 and cured.ends_with(" hold=no unusual=no to=tank")
}

// A trouble only comes by chance as she's admitted, so those that are set after that are all she
// has.
test "each mix of troubles in her four quarters is reported exactly, one milking after another" {
  var farm = Farm(1, each(1, 2))
  send_all(edit farm, ["PERMIT 1 0 0 0"])
  teats = ["lf", "rf", "lr", "rr"]
  for mix in 0..256 {
    healths =
      List.filled_by(4, i => ["healthy", "mastitis", "bleeding", "awkward"][(mix >> (2 * i)) % 4])
    send_all(edit farm, ["FETCH 1", "ADVANCE 1"])
    expect farm.stall.phase is :milking(_)
    for i, teat in teats { send_all(edit farm, ["HEALTH 1 {teat} {healths[i]}"]) }

    report = next_milking(edit farm)
    var findings = List<Text>()
    for i, teat in teats {
      if number(report, teat) == 0 { continue }
      if healths[i] == "mastitis" { findings.push("{teat}:conductivity") }
      if healths[i] == "bleeding" { findings.push("{teat}:blood") }
    }

    expect report.ends_with(
      if findings.is_empty() {
        " unusual=no to=tank"
      } else {
        " unusual={findings.join(",")} to=bucket"
      }
    )
    send_all(edit farm, ["ADVANCE 600"])
  }

  expect farm.stall.totals.tank > 0 and farm.stall.totals.bucket > 0
}

test "an awkward teat is never milked" {
  var farm = Farm(1, 1)
  send_all(edit farm, ["HEALTH 1 rf awkward"])
  for _ in 0..12 {
    report = next_milking(edit farm)
    expect number(report, "rf") == 0 and field(report, "complete") == "no"
  }
}

test "a cow who is set healthy stays well however often she's milked, until HEALTH says otherwise" {
  var farm = Farm(1, each(1..=5))
  set_udder_health(edit farm, "healthy")
  send_all(edit farm, ["PERMIT 1 0 0 43200"])
  for _ in 0..4_320 { send_all(edit farm, ["FETCH 1", "ADVANCE 600"]) }
  milkings = events_named(edit farm, "milked")
  expect milkings.size >= 4_320
  for report in milkings { expect field(report, "unusual") == "no" }
  expect number(send(edit farm, "STATUS"), "bucket") == 0

  while farm.stall.phase is :milking(_) { farm.advance(1) }
  send_all(edit farm, ["HEALTH 1 rf bleeding"])
  for _ in 0..50 {
    send_all(edit farm, ["ADVANCE 600", "FETCH 1"])
    report = next_milking(edit farm)
    expect report.ends_with(" unusual=rf:blood to=bucket") == (number(report, "rf") > 0)
  }
}

test "setting a quarter healthy changes nothing in a run until it prevents an illness" {
  var farm = Farm(1, 1), plain = Farm(1, 1)
  set_udder_health(edit farm, "healthy")
  pass_days(edit farm, 3)
  pass_days(edit plain, 3)
  expect events_after(edit farm, 0) == events_after(edit plain, 0)
}

test "a quarter that no HEALTH has named still gets troubles by chance" {
  var findings = Set<Text>()
  for seed in 1..=5 {
    var farm = Farm(1, seed)
    for teat in ["lf", "rf", "lr"] { send_all(edit farm, ["HEALTH 1 {teat} healthy"]) }
    send_all(edit farm, ["PERMIT 1 0 0 43200"])
    for _ in 0..4_320 { send_all(edit farm, ["FETCH 1", "ADVANCE 600"]) }
    for report in events_named(edit farm, "milked") { findings.add(field(report, "unusual")) }
  }

  expect findings.keys().sorted() == ["no", "rr:blood", "rr:conductivity"]
}
