import ./helpers {
  event_at, events_after, events_named, field, number, pass_days, send, send_all, set_udder_health,
}

test "a rejected request is told why, and changes nothing" {
  var farm = Farm(3, 1)
  send_all(edit farm, ["PORTION 3 4000"])  // So that a rejection that clears it would show.
  before = send(edit farm, "HERD")
  for (line, rejection) in [
    ("", "unknown"),
    ("cow 1", "unknown"),
    ("COW", "args"),
    ("HERD 1", "args"),
    ("PERMIT 1 0 0", "args"),
    ("COW daisy", "bad"),
    ("COW +1", "bad"),
    ("COW 99999999999999999999", "bad"),
    ("PERMIT 1 -1 0 10", "bad"),
    ("PERMIT 1 11 0 10", "bad"),
    ("FEED 1 100001", "bad"),
    ("PORTION 3", "args"),
    ("PORTION 3 500 1", "args"),
    ("PORTION 3 4001", "bad"),
    ("PORTION 3 -1", "bad"),
    ("PORTION 3 x", "bad"),
    ("PORTION 4 500", "missing"),
    ("HEALTH 1 fifth healthy", "bad"),
    ("HEALTH 1 lf sad", "bad"),
    ("HEALTH 4 lf healthy", "missing"),
    ("ADVANCE 86401", "bad"),
    ("COW 0", "missing"),
    ("BLOCK 4", "missing"),
    ("FETCH 4", "missing"),
    ("EVENTS 1", "missing"),
    ("CAPACITY", "args"),
    ("CAPACITY 49999", "bad"),
    ("CAPACITY 100000001", "bad"),
    ("CAPACITY -0", "bad"),
    ("COLLECT 1", "args"),
    ("COLLECT", "empty"),
    ("TANK 1", "args"),
    ("LOAD", "args"),
    ("LOAD 1 1", "args"),
    ("LOAD x", "bad"),
    ("LOAD -1", "bad"),
    ("LOAD 0", "missing"),
    ("LOAD 2", "missing"),
  ] {
    expect send(edit farm, line) == "ERR {rejection}"
  }

  expect send(edit farm, "HERD") == before
}

test "of a request's two faults, args comes before bad, and bad before missing" {
  var farm = Farm(1, 1)
  expect send(edit farm, "FEED x") == "ERR args"
  expect send(edit farm, "FEED 2 100001") == "ERR bad"
  expect send(edit farm, "FEED 2 100000") == "ERR missing"
}

test "leading zeros, extra spaces and tabs don't change a request" {
  var farm = Farm(1, 1)
  reply = send(edit farm, each("COW 001", "  COW   1  ", "COW\t1"))
  expect reply.starts_with("OK cow=1 ") and reply == send(edit farm, "COW 1")
}

test "a permission is set for one cow, and decides her verdict" {
  var farm = Farm(2, 1)
  other = send(edit farm, "COW 2")
  for (request, verdict) in [
    ("PERMIT 1 90000 0 99000", "too_soon"),
    ("PERMIT 1 0 90000 99000", "low_yield"),
    ("PERMIT 1 0 0 0", "overdue"),
    ("PERMIT 1 1 2 99000", "due"),
    ("BLOCK 1", "blocked"),
    ("UNBLOCK 1", "due"),
  ] {
    expect send(edit farm, request) == "OK"
    expect field(send(edit farm, "COW 1"), "verdict") == verdict
  }

  expect send(edit farm, "COW 1").contains(" min_interval=1 min_yield=2 overdue_after=99000")
  expect send(edit farm, "COW 2") == other
}

test "ADVANCE moves the clock" {
  var farm = Farm(1, 1)
  send_all(edit farm, ["BLOCK 1"])
  elapsed = number(send(edit farm, "COW 1"), "elapsed")
  expect send(edit farm, "ADVANCE 86400") == "OK time=86400"
  expect send(edit farm, "ADVANCE 0") == "OK time=86400"
  expect number(send(edit farm, "COW 1"), "elapsed") == elapsed + 86_400
}

test "OVERDUE lists the overdue cows, with the longest wait first" {
  var farm = Farm(9, 1)
  expect send(edit farm, "OVERDUE") == "OK 0"
  for cow in 1..=6 { send_all(edit farm, ["PERMIT {cow} 0 0 0"]) }
  send_all(edit farm, ["BLOCK 2"])

  reply = send(edit farm, "OVERDUE")
  lines = reply.lines()
  expect lines[0] == "OK 5"
  expect lines[1..].map(line => number(line, "cow")).sorted() == [1, 3, 4, 5, 6]
  expect lines[1..].map(line => -number(line, "elapsed")).is_sorted()
}

test "STATUS shows each cup while a cow is milked" {
  var farm = Farm(1, 1)
  expect send(edit farm, "STATUS")
    == "OK time=0 last_event=0 queue=0 tank=0 drain=0 bucket=0 state=idle"
  while farm.stall.phase is not :milking(_) { farm.advance(1) }
  farm.advance(5)
  expect send(edit farm, "STATUS")
    .ends_with(" state=milking cow=1 lf=attaching:0 rf=waiting:0 lr=waiting:0 rr=waiting:0")
}

test "cows wander in by themselves, and are milked two or three times a day" {
  var farm = Farm(50, each(1, 2))
  send_all(edit farm, ["ADVANCE 86400", "ADVANCE 86400"])
  events = events_after(edit farm, 0)
  milkings = events.filter(line => field(line, "event") == "milked")
  expect 2 * 100 <= milkings.size <= 3 * 100
  expect Set.of(milkings.map(line => number(line, "cow"))).size == 50
  expect events.any(line => field(line, "event") == "released")
  expect send(edit farm, "EVENTS 0").starts_with("OK 1000\n")
}

test "a seed gives the same run, however the time is cut up" {
  var at_once = Farm(9, 7), in_steps = Farm(9, 7), other = Farm(9, 8)
  send_all(edit at_once, ["ADVANCE 30000"])
  send_all(edit other, ["ADVANCE 30000"])
  for _ in 0..100 {
    send_all(edit in_steps, ["ADVANCE 1", "STATUS", "ADVANCE 299"])
  }

  expect events_after(edit in_steps, 0) == events_after(edit at_once, 0)
  expect events_after(edit other, 0) != events_after(edit at_once, 0)
}

test "HOLD keeps a cow's milk out of the tank until UNHOLD" {
  var farm = Farm(1, 1)
  send_all(edit farm, ["HOLD 1", "PERMIT 1 0 0 0", "BLOCK 1", "UNBLOCK 1", "ADVANCE 86400"])
  expect field(send(edit farm, "COW 1"), "hold") == "yes"
  status = send(edit farm, "STATUS")
  expect number(status, "tank") == 0 and number(status, "drain") > 10_000

  send_all(edit farm, ["UNHOLD 1", "ADVANCE 86400"])
  expect number(send(edit farm, "STATUS"), "tank") > 10_000
}

test "FEED sets the allowance that a cow's visits share" {
  var farm = Farm(1, 1)
  send_all(edit farm, ["FEED 1 2500", "PERMIT 1 0 0 0", "ADVANCE 86399"])
  expect send(edit farm, "COW 1").contains(" allowance=2500 fed_today=2500 ")
  admissions = events_named(edit farm, "admitted")
  expect admissions.size > 2 and admissions.sum(line => number(line, "feed")) == 2_500
}

// Runs the farm until the next milking has ended, and returns its report.
fn next_milking(edit farm: Farm) -> Text {
  seen = farm.journal.last_id
  while farm.stall.phase is not :milking(_) { farm.advance(1) }
  while farm.stall.phase is :milking(_) { farm.advance(1) }
  events_after(edit farm, seen).last_where(line => field(line, "event") == "milked")
    else panic("the milking wasn't reported")
}

test "a quarter's trouble diverts every milking that has any of its milk, until it's cured" {
  (health, finding) = each(("mastitis", "conductivity"), ("bleeding", "blood"))
  var farm = Farm(1, 1)
  send_all(edit farm, ["HEALTH 1 lr {health}"])
  for _ in 0..12 {
    report = next_milking(edit farm)
    expect report.ends_with(" unusual=lr:{finding} to=bucket") == (number(report, "lr") > 0)
  }

  expect farm.stall.totals.bucket > 50_000
  send_all(edit farm, ["HEALTH 1 lr healthy"])
  cured = next_milking(edit farm)
  expect number(cured, "lr") > 0 and cured.ends_with(" hold=no unusual=no to=tank")
}

// A trouble only comes by chance as she's admitted, so those that are set after that are all she
// has.
test "each mix of troubles in her four quarters is reported exactly, one milking after another" {
  var farm = Farm(1, each(1, 2))
  send_all(edit farm, ["PERMIT 1 0 0 0"])
  teats = ["lf", "rf", "lr", "rr"]
  for mix in 0..256 {
    healths =
      List.filled_by(4, i => ["healthy", "mastitis", "bleeding", "awkward"][(mix >> (2 * i)) % 4])
    send_all(edit farm, ["FETCH 1", "ADVANCE 1"])
    expect farm.stall.phase is :milking(_)
    for i, teat in teats { send_all(edit farm, ["HEALTH 1 {teat} {healths[i]}"]) }

    report = next_milking(edit farm)
    var findings = List<Text>()
    for i, teat in teats {
      if number(report, teat) == 0 { continue }
      if healths[i] == "mastitis" { findings.push("{teat}:conductivity") }
      if healths[i] == "bleeding" { findings.push("{teat}:blood") }
    }

    expect report.ends_with(
      if findings.is_empty() {
        " unusual=no to=tank"
      } else {
        " unusual={findings.join(",")} to=bucket"
      }
    )
    send_all(edit farm, ["ADVANCE 600"])
  }

  expect farm.stall.totals.tank > 0 and farm.stall.totals.bucket > 0
}

test "an awkward teat is never milked" {
  var farm = Farm(1, 1)
  send_all(edit farm, ["HEALTH 1 rf awkward"])
  for _ in 0..12 {
    report = next_milking(edit farm)
    expect number(report, "rf") == 0 and field(report, "complete") == "no"
  }
}

// In so large a herd the cows come in full, and some kick late in a long milking.
test "no milking outlasts a cup's fifteen minutes, twelve attempts and two kicks" {
  var farm = Farm(300, 1)
  send_all(edit farm, ["ADVANCE 86400", "ADVANCE 86400"])
  durations = events_named(edit farm, "milked").map(line => number(line, "duration"))
  longest = durations.max() else panic("no cow was milked")
  expect 900 < longest <= 900 + 12 * 10 + 2
}

test "a cow is reported once each time she becomes overdue" {
  var farm = Farm(1, 1)
  send_all(edit farm, ["HEALTH 1 lf awkward", "ADVANCE 86400", "ADVANCE 86400"])
  alerts = events_named(edit farm, "overdue")
  expect alerts.size == 1 and 43_200 <= number(alerts[0], "elapsed") < 43_260
  expect send(edit farm, "OVERDUE").starts_with("OK 1\ncow=1 ")

  send_all(edit farm, ["HEALTH 1 lf healthy", "FETCH 1", "ADVANCE 7200"])
  expect send(edit farm, "OVERDUE") == "OK 0"
  send_all(edit farm, ["HEALTH 1 lf awkward", "ADVANCE 86400"])
  expect events_named(edit farm, "overdue").size == 2
}

test "an alert goes by what's true at each whole minute, and OVERDUE by what's true now" {
  var farm = Farm(1, 1)
  send_all(edit farm, ["PERMIT 1 0 0 0", "ADVANCE 59"])
  expect send(edit farm, "OVERDUE") == "OK 1\ncow=1 elapsed=15979"
  send_all(edit farm, ["PERMIT 1 21600 8000 43200", "ADVANCE 1"])
  expect send(edit farm, "EVENTS 0") == "OK 0"

  send_all(edit farm, ["PERMIT 1 0 0 0", "ADVANCE 60"])
  expect events_after(edit farm, 0) == ["id=1 time=120 event=overdue cow=1 elapsed=16040"]
  send_all(edit farm, ["BLOCK 1", "UNBLOCK 1", "ADVANCE 60"])
  expect send(edit farm, "EVENTS 1") == "OK 0"
  send_all(edit farm, ["BLOCK 1", "ADVANCE 60", "UNBLOCK 1", "ADVANCE 60"])
  expect events_after(edit farm, 1) == ["id=2 time=300 event=overdue cow=1 elapsed=16220"]
}

test "fetched cows come to the gate in the order that they were fetched" {
  var farm = Farm(3, 1)
  send_all(edit farm, ["BLOCK 1", "BLOCK 2", "BLOCK 3", "FETCH 2", "ADVANCE 1"])
  send_all(edit farm, ["FETCH 3", "ADVANCE 1", "FETCH 1", "ADVANCE 1", "FETCH 3"])
  expect send(edit farm, "STATUS").contains(" queue=2 ")
  send_all(edit farm, ["ADVANCE 60"])
  expect events_named(edit farm, "released").map(line => number(line, "cow")) == [2, 3, 1]
}

// Five blocked cows, so that each visit is one `released` event.
fn blocked_farm() -> Farm {
  var farm = Farm(5, 1)
  for cow in 1..=5 { send_all(edit farm, ["BLOCK {cow}"]) }
  farm
}

// Returns the cow and the time of each of the last events, which must all be releases.
fn last_releases(edit farm: Farm, count: Size) -> List<(Int, Int)> {
  events = events_after(edit farm, farm.journal.last_id - count)
  expect events.all(line => field(line, "event") == "released")
  events.map(line => (number(line, "cow"), number(line, "time")))
}

test "cows who are fetched in the same second keep their order" {
  var farm = blocked_farm()
  send_all(edit farm, ["FETCH 5", "FETCH 3", "FETCH 1", "ADVANCE 60"])
  expect last_releases(edit farm, 3) == [(5, 1), (3, 22), (1, 43)]
}

test "fetching a cow who is already in the queue changes nothing" {
  var farm = blocked_farm(), fetched_once = blocked_farm()
  send_all(edit farm, ["FETCH 5", "FETCH 3", "FETCH 5", "FETCH 1", "FETCH 3"])
  expect send(edit farm, "STATUS").contains(" queue=3 ")
  send_all(edit farm, ["ADVANCE 60"])
  expect last_releases(edit farm, 3) == [(5, 1), (3, 22), (1, 43)]

  send_all(edit fetched_once, ["FETCH 5", "FETCH 3", "FETCH 1", "ADVANCE 60"])
  expect events_after(edit farm, 0) == events_after(edit fetched_once, 0)
}

test "cows who are fetched while the stall is busy keep their order" {
  var farm = blocked_farm()
  send_all(edit farm, ["FETCH 2", "ADVANCE 5", "FETCH 4", "FETCH 1", "ADVANCE 1", "FETCH 3"])
  send_all(edit farm, ["ADVANCE 60"])
  expect last_releases(edit farm, 4) == [(2, 1), (4, 22), (1, 43), (3, 64)]
}

test "fetching the cow who is in the stall queues her again, at the back" {
  var farm = blocked_farm()
  send_all(edit farm, ["FETCH 2", "ADVANCE 5", "FETCH 4", "FETCH 2"])
  status = send(edit farm, "STATUS")
  expect number(status, "queue") == 2 and field(status, "state") == "releasing"
  send_all(edit farm, ["ADVANCE 60"])
  expect last_releases(edit farm, 3) == [(2, 1), (4, 22), (2, 43)]
}

test "a fetched cow is behind one who wandered up in the same second" {
  var farm = Farm(50, 1)
  send_all(edit farm, ["BLOCK 2", "BLOCK 3", "BLOCK 47", "ADVANCE 440", "FETCH 2", "ADVANCE 10"])
  expect send(edit farm, "STATUS").contains(" queue=1 ")  // Cow 47 has just wandered up.
  send_all(edit farm, ["FETCH 3", "ADVANCE 40"])
  expect last_releases(edit farm, 3) == [(2, 441), (47, 462), (3, 483)]
}

test "a fetched cow is ahead of one who wanders up a second later" {
  var farm = Farm(50, 1)
  send_all(edit farm, ["BLOCK 2", "BLOCK 49", "BLOCK 47", "ADVANCE 440", "FETCH 2", "ADVANCE 9"])
  send_all(edit farm, ["FETCH 49", "ADVANCE 41"])
  expect last_releases(edit farm, 3) == [(2, 441), (49, 462), (47, 483)]
}

test "a seed and the same fetches give the same run, however the time is cut up" {
  var at_once = Farm(9, 7), in_steps = Farm(9, 7)
  for round in 0..20 {
    for cow in [9 - round % 9, 5, 1 + round % 4] {
      send_all(edit at_once, ["FETCH {cow}"])
      send_all(edit in_steps, ["FETCH {cow}", "STATUS", "ADVANCE 0"])
    }

    send_all(edit at_once, ["ADVANCE 900"])
    send_all(edit in_steps, ["ADVANCE 1", "ADVANCE 899"])
  }

  expect events_after(edit in_steps, 0) == events_after(edit at_once, 0)
}

// Users keep runs by their seeds. This test and the next fail if a change shifts what a seed does.
test "a herd that's left alone for a day ends with the status that's recorded for its seed" {
  var farm = Farm(50, 1)
  send_all(edit farm, ["ADVANCE 86400"])
  expect send(edit farm, "STATUS")
    == "OK time=86400 last_event=1147 queue=0 tank=1536683 drain=0 bucket=16185"
      + " state=milking cow=1 lf=on:1207 rf=on:943 lr=on:926 rr=on:727"
}

test "a herd that's left alone for a month ends with the totals that are recorded for its seed" {
  var farm = Farm(50, 1)
  pass_days(edit farm, 30)
  expect send(edit farm, "STATUS")
    == "OK time=2592000 last_event=35284 queue=0 tank=45479359 drain=0 bucket=1217994 state=idle"

  expect send(edit farm, "TANK") == "OK load=1 level=45479359 capacity=0 state=ready"
  shares = send(edit farm, "LOAD 1").lines()[1..].map(line => number(line, "yield"))
  expect shares.size == 50 and shares.sum() == 45_479_359
}

test "a cow who is fetched all day long gets no more than her allowance" {
  var farm = Farm(1, 1)
  send_all(edit farm, ["PERMIT 1 0 0 0"])
  for _ in 0..1_439 { send_all(edit farm, ["FETCH 1", "ADVANCE 60"]) }
  admissions = events_named(edit farm, "admitted")
  expect admissions.size > 300 and admissions.sum(line => number(line, "feed")) == 6_000
}

// One cow, who has just been cured of a week's mastitis.
fn farm_after_illness() -> Farm {
  var farm = Farm(1, 1)
  set_udder_health(edit farm, "mastitis")
  pass_days(edit farm, 7)
  set_udder_health(edit farm, "healthy")
  farm
}

// Runs the farm, and returns the time, the verdict and the expected yield of each admission.
fn admissions_over(edit farm: Farm, days: Int) -> List<(Int, Text, Int)> {
  seen = farm.journal.last_id
  pass_days(edit farm, days)
  events_after(edit farm, seen)
    .filter(line => field(line, "event") == "admitted")
    .map(line => (number(line, "time"), field(line, "verdict"), number(line, "expected")))
}

test "a cured cow who is milked once a day is expected to give more" {
  var farm = farm_after_illness()
  send_all(edit farm, ["PERMIT 1 86400 0 129600"])
  admissions = admissions_over(edit farm, 30).map(((time, _, expected)) => (time, expected))
  expect admissions[..4]
    == [(683_279, 24_021), (773_188, 27_125), (860_646, 29_363), (950_413, 31_132)]
  expect admissions.last() == (3_132_869, 36_188)
}

test "a cured cow stops being turned away with a full udder" {
  var farm = farm_after_illness()
  send_all(edit farm, ["PERMIT 1 21600 27375 129600"])
  expect admissions_over(edit farm, 4)
    == [(727_647, "overdue", 24_021), (859_134, "overdue", 27_125), (942_165, "due", 28_302)]
}

test "a sick cow who is milked once a day is expected to give less" {
  var farm = Farm(1, 1)
  send_all(edit farm, ["PERMIT 1 86400 0 129600"])
  set_udder_health(edit farm, "mastitis")
  admissions = admissions_over(edit farm, 20).map(((time, _, expected)) => (time, expected))
  expect admissions[..3] == [(71_822, 36_500), (166_447, 33_322), (254_298, 31_875)]
  expect admissions.last() == (1_693_384, 24_610)
}

test "PORTION sets one cow's minimum, which is the last field of her line" {
  var farm = Farm(50, 1)
  expect send(edit farm, "COW 7").ends_with(" overdue_after=43200 min_portion=0")
  expect send(edit farm, "PORTION 7 4000") == "OK"
  expect send(edit farm, "COW 7").ends_with(" min_portion=4000")
  herd = send(edit farm, "HERD")
  expect herd.lines().size == 51
  for line in herd.lines()[1..] {
    expect line.ends_with(" min_portion={if number(line, "cow") == 7 { 4_000 } else { 0 }}")
  }
}

// Returns the time and the feed of each admission after a time.
fn meals_after(edit farm: Farm, time: Int) -> List<(Int, Int)> {
  events_named(edit farm, "admitted")
    .filter(line => number(line, "time") > time)
    .map(line => (number(line, "time"), number(line, "feed")))
}

fn release_times(edit farm: Farm) -> List<Int> {
  events_named(edit farm, "released").map(line => number(line, "time"))
}

fn fed_today(edit farm: Farm) -> Int { number(send(edit farm, "COW 1"), "fed_today") }

test "a cow who returns early gets her minimum, and that much less at her next visit" {
  var farm = Farm(1, 1)
  send_all(edit farm, ["ADVANCE 86400", "PORTION 1 1000", "ADVANCE 35000"])
  expect meals_after(edit farm, 86_400) == [(87_075, 2_046), (92_579, 1_000), (120_961, 1_354)]
  expect events_named(edit farm, "admitted")
    .any(line => number(line, "time") == 92_579 and field(line, "verdict") == "incomplete")
  expect fed_today(edit farm) == 4_400
}

test "a minimum waits for an admission, and lasts until it's changed" {
  var farm = Farm(1, 1)
  send_all(edit farm, ["PORTION 1 3500", "ADVANCE 14800"])
  expect release_times(edit farm) == [383, 5_639]
  expect meals_after(edit farm, 0) == [(14_701, 3_500)]
  expect fed_today(edit farm) == 3_500

  send_all(edit farm, ["PORTION 1 0", "ADVANCE 50000"])
  expect meals_after(edit farm, 14_800) == [(39_070, 1_213), (63_673, 1_287)]
}

test "a minimum gives nothing to a cow who is already in the stall, or who is released" {
  var farm = Farm(1, 1)
  send_all(edit farm, ["ADVANCE 14800"])
  expect send(edit farm, "STATUS").contains(" state=milking cow=1 ")
  expect fed_today(edit farm) == 3_020

  send_all(edit farm, ["PORTION 1 4000", "ADVANCE 20000"])
  expect release_times(edit farm).filter(time => time > 14_800) == [21_447, 34_391]
  expect fed_today(edit farm) == 3_020
}

test "a held cow gets the larger of her portion and her minimum, and stays on hold" {
  (minimum, feed) = each((3_021, 3_021), (3_019, 3_020))
  var farm = Farm(1, 1)
  send_all(edit farm, ["HOLD 1", "PORTION 1 {minimum}", "ADVANCE 15046"])
  expect meals_after(edit farm, 0) == [(14_701, feed)]
  expect send(edit farm, "STATUS").contains(" tank=0 drain=12229 bucket=0 ")
}

test "a minimum runs ahead of the day's release, which then has to catch up" {
  var farm = Farm(1, 1)
  send_all(edit farm, ["ADVANCE 86400", "PORTION 1 4000", "ADVANCE 700"])
  expect meals_after(edit farm, 86_400) == [(87_075, 4_000)]

  send_all(edit farm, ["PORTION 1 0", "ADVANCE 34000"])
  expect meals_after(edit farm, 87_100) == [(92_579, 0), (120_961, 400)]
  expect fed_today(edit farm) == 4_400
}

test "a minimum never takes a cow past her allowance, which FEED can raise" {
  (allowance, second, third) = each((6_000, 2_000, 0), (12_000, 4_000, 4_000))
  var farm = Farm(1, 1)
  send_all(edit farm, ["PORTION 1 4000", "FEED 1 {allowance}", "ADVANCE 86399"])
  expect meals_after(edit farm, 0) == [(14_701, 4_000), (39_070, second), (63_673, third)]
  expect fed_today(edit farm) == allowance
}

test "one cow's minimum changes nothing in a run but her own feed" {
  var farm = Farm(50, 1), plain = Farm(50, 1)
  send_all(edit farm, ["PORTION 7 4000"])
  pass_days(edit farm, 3)
  pass_days(edit plain, 3)
  (events, plain_events) = (events_after(edit farm, 0), events_after(edit plain, 0))
  expect events.size == plain_events.size and events != plain_events
  for i, line in events {
    if line == plain_events[i] { continue }
    expect line.contains(" event=admitted cow=7 ")
    expect line.cut_text(" feed=").0 == plain_events[i].cut_text(" feed=").0
  }
}

// One cow, no longer on hold, whose left rear cup failed in a milking that was drained for a hold.
fn farm_after_failed_cup() -> Farm {
  var farm = Farm(1, 1)
  send_all(edit farm, ["HOLD 1", "HEALTH 1 lr awkward", "ADVANCE 15100", "UNHOLD 1"])
  report = event_at(edit farm, 15_056, "milked")
  expect number(report, "yield") == 8_644 and field(report, "to") == "drain"
  farm
}

test "milk that a failed cup left during a hold is drained, and her next milking isn't" {
  var farm = farm_after_failed_cup()
  send_all(edit farm, ["HEALTH 1 lr healthy", "FETCH 1", "ADVANCE 800"])
  report = event_at(edit farm, 15_550, "milked")
  expect number(report, "yield") == 3_822 and number(report, "lr") == 3_655
  expect report.ends_with(" complete=yes hold=yes unusual=no to=drain")
  expect events_named(edit farm, "rinsed").map(line => number(line, "time")) == [15_236, 15_730]
  expect send(edit farm, "LOAD 1") == "OK 0"
  expect field(send(edit farm, "COW 1"), "hold") == "no"

  send_all(edit farm, ["ADVANCE 30000"])
  next = event_at(edit farm, 43_938, "milked")
  expect number(next, "yield") == 11_384 and next.ends_with(" hold=no unusual=no to=tank")
}

test "a quarter that gives nothing keeps its held milk, and doesn't waste the other three" {
  var farm = farm_after_failed_cup()
  send_all(edit farm, ["FETCH 1", "ADVANCE 800"])
  report = event_at(edit farm, 15_341, "milked")
  expect number(report, "yield") == 167 and number(report, "lr") == 0
  expect report.ends_with(" hold=no unusual=no to=tank")

  send_all(edit farm, ["HEALTH 1 lr healthy", "FETCH 1", "ADVANCE 800"])
  next = event_at(edit farm, 16_219, "milked")
  expect number(next, "yield") == 3_939 and next.ends_with(" hold=yes unusual=no to=drain")
  expect send(edit farm, "STATUS").contains(" tank=167 drain=12583 ")
}

test "a milking that's only drained for one quarter's held milk leaves none in another" {
  var farm = farm_after_failed_cup()
  send_all(edit farm, ["HEALTH 1 lr healthy", "HEALTH 1 lf awkward", "FETCH 1", "ADVANCE 800"])
  report = event_at(edit farm, 15_570, "milked")
  expect number(report, "yield") == 3_774 and number(report, "lf") == 0
  expect report.ends_with(" hold=yes unusual=no to=drain")

  send_all(edit farm, ["HEALTH 1 lf healthy", "FETCH 1", "ADVANCE 800"])
  next = event_at(edit farm, 15_980, "milked")
  expect number(next, "yield") == 342 and number(next, "lf") == 107
  expect next.ends_with(" hold=no unusual=no to=tank")
}

test "a hold on milk that's waiting in the jar also holds what that milking left behind" {
  var farm = Farm(1, 1)
  send_all(edit farm, ["HEALTH 1 lr awkward", "ADVANCE 15100", "COLLECT", "FETCH 1", "ADVANCE 300"])
  expect send(edit farm, "STATUS").ends_with(" state=stopped cow=1 jar=125")

  send_all(edit farm, ["HOLD 1", "ADVANCE 1", "UNHOLD 1"])
  send_all(edit farm, ["HEALTH 1 lr healthy", "FETCH 1", "ADVANCE 800"])
  expect events_named(edit farm, "sent")[0]
    .ends_with(" time=15401 event=sent cow=1 yield=125 to=drain")
  report = event_at(edit farm, 15_887, "milked")
  expect number(report, "yield") == 3_828 and report.ends_with(" hold=yes unusual=no to=drain")
  expect send(edit farm, "STATUS").ends_with(" tank=8644 drain=3953 bucket=0 state=idle")
}

test "milk that timed-out cups left during a hold is drained" {
  var farm = Farm(1, 10)
  send_all(edit farm, ["HOLD 1", "BLOCK 1", "ADVANCE 86400"])
  send_all(edit farm, ["UNBLOCK 1", "FETCH 1", "ADVANCE 1000"])
  timeouts = events_named(edit farm, "cup").filter(line => field(line, "result") == "timed_out")
  expect timeouts.map(line => field(line, "teat")) == ["lr", "rr"]

  send_all(edit farm, ["UNHOLD 1", "FETCH 1", "ADVANCE 800"])
  report = event_at(edit farm, 87_614, "milked")
  expect number(report, "yield") == 578 and report.ends_with(" hold=yes unusual=no to=drain")
  expect send(edit farm, "STATUS").contains(" tank=0 drain=43417 ")
}

test "a hold that's set and lifted between two milkings drains nothing, even after a failed cup" {
  var farm = Farm(1, 1)
  send_all(edit farm, ["HEALTH 1 lr awkward", "ADVANCE 15100", "HOLD 1", "ADVANCE 10", "UNHOLD 1"])
  send_all(edit farm, ["HEALTH 1 lr healthy", "FETCH 1", "ADVANCE 800"])
  expect send(edit farm, "STATUS").contains(" tank=12409 drain=0 ")
}

test "a block doesn't stop a milking, and a hold doesn't recall milk that has been sent" {
  var farm = Farm(1, 1)
  send_all(edit farm, ["ADVANCE 14800"])
  expect field(send(edit farm, "STATUS"), "state") == "milking"
  send_all(edit farm, ["BLOCK 1", "FETCH 1", "ADVANCE 300"])
  report = event_at(edit farm, 15_046, "milked")
  expect number(report, "yield") == 12_229
  expect report.ends_with(" complete=yes hold=no unusual=no to=tank")
  expect events_named(edit farm, "released")
    .any(line => line.ends_with(" time=15047 event=released cow=1 verdict=blocked"))

  send_all(edit farm, ["HOLD 1", "ADVANCE 1"])
  expect send(edit farm, "STATUS").contains(" tank=12229 drain=0 ")
  expect send(edit farm, "LOAD 1") == "OK 1\ncow=1 milkings=1 yield=12229"
}

test "unusual milk is drained if it has held leftovers in it, and then goes to the bucket" {
  var farm = farm_after_failed_cup()
  send_all(edit farm, ["HEALTH 1 lr bleeding", "FETCH 1", "ADVANCE 800"])
  report = event_at(edit farm, 15_550, "milked")
  expect number(report, "yield") == 3_822
  expect report.ends_with(" hold=yes unusual=lr:blood to=drain")

  send_all(edit farm, ["ADVANCE 30000"])
  next = event_at(edit farm, 38_823, "milked")
  expect number(next, "yield") == 10_224 and next.ends_with(" hold=no unusual=lr:blood to=bucket")
  expect send(edit farm, "STATUS").contains(" tank=0 drain=12466 bucket=10224 ")
}

test "a hold that comes during the rinse is too late for that milking and for what it left" {
  var farm = Farm(1, 1)
  send_all(edit farm, ["HEALTH 1 lr awkward", "HEALTH 1 lf bleeding", "ADVANCE 15100"])
  expect send(edit farm, "STATUS").ends_with(" bucket=8644 state=rinsing")

  send_all(edit farm, ["HOLD 1", "ADVANCE 1", "UNHOLD 1"])
  send_all(edit farm, ["HEALTH 1 lr healthy", "HEALTH 1 lf healthy", "FETCH 1", "ADVANCE 800"])
  report = event_at(edit farm, 15_560, "milked")
  expect number(report, "yield") == 3_818 and number(report, "lr") == 3_654
  expect report.ends_with(" hold=no unusual=no to=tank")
}

test "a cow who is set healthy stays well however often she's milked, until HEALTH says otherwise" {
  var farm = Farm(1, each(1..=5))
  set_udder_health(edit farm, "healthy")
  send_all(edit farm, ["PERMIT 1 0 0 43200"])
  for _ in 0..4_320 { send_all(edit farm, ["FETCH 1", "ADVANCE 600"]) }
  milkings = events_named(edit farm, "milked")
  expect milkings.size >= 4_320
  for report in milkings { expect field(report, "unusual") == "no" }
  expect number(send(edit farm, "STATUS"), "bucket") == 0

  while farm.stall.phase is :milking(_) { farm.advance(1) }
  send_all(edit farm, ["HEALTH 1 rf bleeding"])
  for _ in 0..50 {
    send_all(edit farm, ["ADVANCE 600", "FETCH 1"])
    report = next_milking(edit farm)
    expect report.ends_with(" unusual=rf:blood to=bucket") == (number(report, "rf") > 0)
  }
}

test "setting a quarter healthy changes nothing in a run until it prevents an illness" {
  var farm = Farm(1, 1), plain = Farm(1, 1)
  set_udder_health(edit farm, "healthy")
  pass_days(edit farm, 3)
  pass_days(edit plain, 3)
  expect events_after(edit farm, 0) == events_after(edit plain, 0)
}

test "a quarter that no HEALTH has named still gets troubles by chance" {
  var findings = Set<Text>()
  for seed in 1..=5 {
    var farm = Farm(1, seed)
    for teat in ["lf", "rf", "lr"] { send_all(edit farm, ["HEALTH 1 {teat} healthy"]) }
    send_all(edit farm, ["PERMIT 1 0 0 43200"])
    for _ in 0..4_320 { send_all(edit farm, ["FETCH 1", "ADVANCE 600"]) }
    for report in events_named(edit farm, "milked") { findings.add(field(report, "unusual")) }
  }

  expect findings.keys().sorted() == ["no", "rr:blood", "rr:conductivity"]
}
