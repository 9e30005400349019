import ./helpers {
  event_at, events_after, events_named, field, number, pass_days, send, send_all, set_udder_health,
}

test "a rejected request is told why, and changes nothing" {
  var farm = Farm(3, 1)
  send_all(edit farm, ["PORTION 3 4000"])  // So that a rejection that clears it would show.
  before = send(edit farm, "HERD")
  for (line, rejection) in [
    ("", "unknown"),
    ("cow 1", "unknown"),
    ("COW", "args"),
    ("HERD 1", "args"),
    ("PERMIT 1 0 0", "args"),
    ("COW daisy", "bad"),
    ("COW +1", "bad"),
    ("COW 99999999999999999999", "bad"),
    ("PERMIT 1 -1 0 10", "bad"),
    ("PERMIT 1 11 0 10", "bad"),
    ("FEED 1 100001", "bad"),
    ("PORTION 3", "args"),
    ("PORTION 3 500 1", "args"),
    ("PORTION 3 4001", "bad"),
    ("PORTION 3 -1", "bad"),
    ("PORTION 3 x", "bad"),
    ("PORTION 4 500", "missing"),
    ("HEALTH 1 fifth healthy", "bad"),
    ("HEALTH 1 lf sad", "bad"),
    ("HEALTH 4 lf healthy", "missing"),
    ("ADVANCE 86401", "bad"),
    ("COW 0", "missing"),
    ("BLOCK 4", "missing"),
    ("FETCH 4", "missing"),
    ("EVENTS 1", "missing"),
    ("CAPACITY", "args"),
    ("CAPACITY 49999", "bad"),
    ("CAPACITY 100000001", "bad"),
    ("CAPACITY -0", "bad"),
    ("COLLECT 1", "args"),
    ("COLLECT", "empty"),
    ("TANK 1", "args"),
    ("LOAD", "args"),
    ("LOAD 1 1", "args"),
    ("LOAD x", "bad"),
    ("LOAD -1", "bad"),
    ("LOAD 0", "missing"),
    ("LOAD 2", "missing"),
  ] {
    expect send(edit farm, line) == "ERR {rejection}"
  }

  expect send(edit farm, "HERD") == before
}

test "of a request's two faults, args comes before bad, and bad before missing" {
  var farm = Farm(1, 1)
  expect send(edit farm, "FEED x") == "ERR args"
  expect send(edit farm, "FEED 2 100001") == "ERR bad"
  expect send(edit farm, "FEED 2 100000") == "ERR missing"
}

test "leading zeros, extra spaces and tabs don't change a request" {
  var farm = Farm(1, 1)
  reply = send(edit farm, each("COW 001", "  COW   1  ", "COW\t1"))
  expect reply.starts_with("OK cow=1 ") and reply == send(edit farm, "COW 1")
}

test "a permission is set for one cow, and decides her verdict" {
  var farm = Farm(2, 1)
  other = send(edit farm, "COW 2")
  for (request, verdict) in [
    ("PERMIT 1 90000 0 99000", "too_soon"),
    ("PERMIT 1 0 90000 99000", "low_yield"),
    ("PERMIT 1 0 0 0", "overdue"),
    ("PERMIT 1 1 2 99000", "due"),
    ("BLOCK 1", "blocked"),
    ("UNBLOCK 1", "due"),
  ] {
    expect send(edit farm, request) == "OK"
    expect field(send(edit farm, "COW 1"), "verdict") == verdict
  }

  expect send(edit farm, "COW 1").contains(" min_interval=1 min_yield=2 overdue_after=99000")
  expect send(edit farm, "COW 2") == other
}

test "ADVANCE moves the clock" {
  var farm = Farm(1, 1)
  send_all(edit farm, ["BLOCK 1"])
  elapsed = number(send(edit farm, "COW 1"), "elapsed")
  expect send(edit farm, "ADVANCE 86400") == "OK time=86400"
  expect send(edit farm, "ADVANCE 0") == "OK time=86400"
  expect number(send(edit farm, "COW 1"), "elapsed") == elapsed + 86_400
}

test "OVERDUE lists the overdue cows, with the longest wait first" {
  var farm = Farm(9, 1)
  expect send(edit farm, "OVERDUE") == "OK 0"
  for cow in 1..=6 { send_all(edit farm, ["PERMIT {cow} 0 0 0"]) }
  send_all(edit farm, ["BLOCK 2"])

  reply = send(edit farm, "OVERDUE")
  lines = reply.lines()
  expect lines[0] == "OK 5"
  expect lines[1..].map(line => number(line, "cow")).sorted() == [1, 3, 4, 5, 6]
  expect lines[1..].map(line => -number(line, "elapsed")).is_sorted()
}

test "STATUS shows each cup while a cow is milked" {
  var farm = Farm(1, 1)
  expect send(edit farm, "STATUS")
    == "OK time=0 last_event=0 queue=0 tank=0 drain=0 bucket=0 state=idle"
  while farm.stall.phase is not :milking(_) { farm.advance(1) }
  farm.advance(5)
  expect send(edit farm, "STATUS")
    .ends_with(" state=milking cow=1 lf=attaching:0 rf=waiting:0 lr=waiting:0 rr=waiting:0")
}

test "cows wander in by themselves, and are milked two or three times a day" {
  var farm = Farm(50, each(1, 2))
  send_all(edit farm, ["ADVANCE 86400", "ADVANCE 86400"])
  events = events_after(edit farm, 0)
  milkings = events.filter(line => field(line, "event") == "milked")
  expect 2 * 100 <= milkings.size <= 3 * 100
  expect Set.of(milkings.map(line => number(line, "cow"))).size == 50
  expect events.any(line => field(line, "event") == "released")
  expect send(edit farm, "EVENTS 0").starts_with("OK 1000\n")
}

test "a seed gives the same run, however the time is cut up" {
  var at_once = Farm(9, 7), in_steps = Farm(9, 7), other = Farm(9, 8)
  send_all(edit at_once, ["ADVANCE 30000"])
  send_all(edit other, ["ADVANCE 30000"])
  for _ in 0..100 {
    send_all(edit in_steps, ["ADVANCE 1", "STATUS", "ADVANCE 299"])
  }

  expect events_after(edit in_steps, 0) == events_after(edit at_once, 0)
  expect events_after(edit other, 0) != events_after(edit at_once, 0)
}

test "FEED sets the allowance that a cow's visits share" {
  var farm = Farm(1, 1)
  send_all(edit farm, ["FEED 1 2500", "PERMIT 1 0 0 0", "ADVANCE 86399"])
  expect send(edit farm, "COW 1").contains(" allowance=2500 fed_today=2500 ")
  admissions = events_named(edit farm, "admitted")
  expect admissions.size > 2 and admissions.sum(line => number(line, "feed")) == 2_500
}

// In so large a herd the cows come in full, and some kick late in a long milking.
test "no milking outlasts a cup's fifteen minutes, twelve attempts and two kicks" {
  var farm = Farm(300, 1)
  send_all(edit farm, ["ADVANCE 86400", "ADVANCE 86400"])
  durations = events_named(edit farm, "milked").map(line => number(line, "duration"))
  longest = durations.max() else panic("no cow was milked")
  expect 900 < longest <= 900 + 12 * 10 + 2
}

test "a cow is reported once each time she becomes overdue" {
  var farm = Farm(1, 1)
  send_all(edit farm, ["HEALTH 1 lf awkward", "ADVANCE 86400", "ADVANCE 86400"])
  alerts = events_named(edit farm, "overdue")
  expect alerts.size == 1 and 43_200 <= number(alerts[0], "elapsed") < 43_260
  expect send(edit farm, "OVERDUE").starts_with("OK 1\ncow=1 ")

  send_all(edit farm, ["HEALTH 1 lf healthy", "FETCH 1", "ADVANCE 7200"])
  expect send(edit farm, "OVERDUE") == "OK 0"
  send_all(edit farm, ["HEALTH 1 lf awkward", "ADVANCE 86400"])
  expect events_named(edit farm, "overdue").size == 2
}

test "an alert goes by what's true at each whole minute, and OVERDUE by what's true now" {
  var farm = Farm(1, 1)
  send_all(edit farm, ["PERMIT 1 0 0 0", "ADVANCE 59"])
  expect send(edit farm, "OVERDUE") == "OK 1\ncow=1 elapsed=15979"
  send_all(edit farm, ["PERMIT 1 21600 8000 43200", "ADVANCE 1"])
  expect send(edit farm, "EVENTS 0") == "OK 0"

  send_all(edit farm, ["PERMIT 1 0 0 0", "ADVANCE 60"])
  expect events_after(edit farm, 0) == ["id=1 time=120 event=overdue cow=1 elapsed=16040"]
  send_all(edit farm, ["BLOCK 1", "UNBLOCK 1", "ADVANCE 60"])
  expect send(edit farm, "EVENTS 1") == "OK 0"
  send_all(edit farm, ["BLOCK 1", "ADVANCE 60", "UNBLOCK 1", "ADVANCE 60"])
  expect events_after(edit farm, 1) == ["id=2 time=300 event=overdue cow=1 elapsed=16220"]
}

test "fetched cows come to the gate in the order that they were fetched" {
  var farm = Farm(3, 1)
  send_all(edit farm, ["BLOCK 1", "BLOCK 2", "BLOCK 3", "FETCH 2", "ADVANCE 1"])
  send_all(edit farm, ["FETCH 3", "ADVANCE 1", "FETCH 1", "ADVANCE 1", "FETCH 3"])
  expect send(edit farm, "STATUS").contains(" queue=2 ")
  send_all(edit farm, ["ADVANCE 60"])
  expect events_named(edit farm, "released").map(line => number(line, "cow")) == [2, 3, 1]
}

// Five blocked cows, so that each visit is one `released` event.
fn blocked_farm() -> Farm {
  var farm = Farm(5, 1)
  for cow in 1..=5 { send_all(edit farm, ["BLOCK {cow}"]) }
  farm
}

// Returns the cow and the time of each of the last events, which must all be releases.
fn last_releases(edit farm: Farm, count: Size) -> List<(Int, Int)> {
  events = events_after(edit farm, farm.journal.last_id - count)
  expect events.all(line => field(line, "event") == "released")
  events.map(line => (number(line, "cow"), number(line, "time")))
}

test "cows who are fetched in the same second keep their order" {
  var farm = blocked_farm()
  send_all(edit farm, ["FETCH 5", "FETCH 3", "FETCH 1", "ADVANCE 60"])
  expect last_releases(edit farm, 3) == [(5, 1), (3, 22), (1, 43)]
}

test "fetching a cow who is already in the queue changes nothing" {
  var farm = blocked_farm(), fetched_once = blocked_farm()
  send_all(edit farm, ["FETCH 5", "FETCH 3", "FETCH 5", "FETCH 1", "FETCH 3"])
  expect send(edit farm, "STATUS").contains(" queue=3 ")
  send_all(edit farm, ["ADVANCE 60"])
  expect last_releases(edit farm, 3) == [(5, 1), (3, 22), (1, 43)]

  send_all(edit fetched_once, ["FETCH 5", "FETCH 3", "FETCH 1", "ADVANCE 60"])
  expect events_after(edit farm, 0) == events_after(edit fetched_once, 0)
}

test "cows who are fetched while the stall is busy keep their order" {
  var farm = blocked_farm()
  send_all(edit farm, ["FETCH 2", "ADVANCE 5", "FETCH 4", "FETCH 1", "ADVANCE 1", "FETCH 3"])
  send_all(edit farm, ["ADVANCE 60"])
  expect last_releases(edit farm, 4) == [(2, 1), (4, 22), (1, 43), (3, 64)]
}

test "fetching the cow who is in the stall queues her again, at the back" {
  var farm = blocked_farm()
  send_all(edit farm, ["FETCH 2", "ADVANCE 5", "FETCH 4", "FETCH 2"])
  status = send(edit farm, "STATUS")
  expect number(status, "queue") == 2 and field(status, "state") == "releasing"
  send_all(edit farm, ["ADVANCE 60"])
  expect last_releases(edit farm, 3) == [(2, 1), (4, 22), (2, 43)]
}

test "a fetched cow is behind one who wandered up in the same second" {
  var farm = Farm(50, 1)
  send_all(edit farm, ["BLOCK 2", "BLOCK 3", "BLOCK 47", "ADVANCE 440", "FETCH 2", "ADVANCE 10"])
  expect send(edit farm, "STATUS").contains(" queue=1 ")  // Cow 47 has just wandered up.
  send_all(edit farm, ["FETCH 3", "ADVANCE 40"])
  expect last_releases(edit farm, 3) == [(2, 441), (47, 462), (3, 483)]
}

test "a fetched cow is ahead of one who wanders up a second later" {
  var farm = Farm(50, 1)
  send_all(edit farm, ["BLOCK 2", "BLOCK 49", "BLOCK 47", "ADVANCE 440", "FETCH 2", "ADVANCE 9"])
  send_all(edit farm, ["FETCH 49", "ADVANCE 41"])
  expect last_releases(edit farm, 3) == [(2, 441), (49, 462), (47, 483)]
}

test "a seed and the same fetches give the same run, however the time is cut up" {
  var at_once = Farm(9, 7), in_steps = Farm(9, 7)
  for round in 0..20 {
    for cow in [9 - round % 9, 5, 1 + round % 4] {
      send_all(edit at_once, ["FETCH {cow}"])
      send_all(edit in_steps, ["FETCH {cow}", "STATUS", "ADVANCE 0"])
    }

    send_all(edit at_once, ["ADVANCE 900"])
    send_all(edit in_steps, ["ADVANCE 1", "ADVANCE 899"])
  }

  expect events_after(edit in_steps, 0) == events_after(edit at_once, 0)
}

// Users keep runs by their seeds. This test and the next fail if a change shifts what a seed does.
test "a herd that's left alone for a day ends with the status that's recorded for its seed" {
  var farm = Farm(50, 1)
  send_all(edit farm, ["ADVANCE 86400"])
  expect send(edit farm, "STATUS")
    == "OK time=86400 last_event=1147 queue=0 tank=1536683 drain=0 bucket=16185"
      + " state=milking cow=1 lf=on:1207 rf=on:943 lr=on:926 rr=on:727"
}

test "a herd that's left alone for a month ends with the totals that are recorded for its seed" {
  var farm = Farm(50, 1)
  pass_days(edit farm, 30)
  expect send(edit farm, "STATUS")
    == "OK time=2592000 last_event=35284 queue=0 tank=45479359 drain=0 bucket=1217994 state=idle"

  expect send(edit farm, "TANK") == "OK load=1 level=45479359 capacity=0 state=ready"
  shares = send(edit farm, "LOAD 1").lines()[1..].map(line => number(line, "yield"))
  expect shares.size == 50 and shares.sum() == 45_479_359
}

test "a cow who is fetched all day long gets no more than her allowance" {
  var farm = Farm(1, 1)
  send_all(edit farm, ["PERMIT 1 0 0 0"])
  for _ in 0..1_439 { send_all(edit farm, ["FETCH 1", "ADVANCE 60"]) }
  admissions = events_named(edit farm, "admitted")
  expect admissions.size > 300 and admissions.sum(line => number(line, "feed")) == 6_000
}

// One cow, who has just been cured of a week's mastitis.
fn farm_after_illness() -> Farm {
  var farm = Farm(1, 1)
  set_udder_health(edit farm, "mastitis")
  pass_days(edit farm, 7)
  set_udder_health(edit farm, "healthy")
  farm
}

// Runs the farm, and returns the time, the verdict and the expected yield of each admission.
fn admissions_over(edit farm: Farm, days: Int) -> List<(Int, Text, Int)> {
  seen = farm.journal.last_id
  pass_days(edit farm, days)
  events_after(edit farm, seen)
    .filter(line => field(line, "event") == "admitted")
    .map(line => (number(line, "time"), field(line, "verdict"), number(line, "expected")))
}

test "a cured cow who is milked once a day is expected to give more" {
  var farm = farm_after_illness()
  send_all(edit farm, ["PERMIT 1 86400 0 129600"])
  admissions = admissions_over(edit farm, 30).map(((time, _, expected)) => (time, expected))
  expect admissions[..4]
    == [(683_279, 24_021), (773_188, 27_125), (860_646, 29_363), (950_413, 31_132)]
  expect admissions.last() == (3_132_869, 36_188)
}

test "a cured cow stops being turned away with a full udder" {
  var farm = farm_after_illness()
  send_all(edit farm, ["PERMIT 1 21600 27375 129600"])
  expect admissions_over(edit farm, 4)
    == [(727_647, "overdue", 24_021), (859_134, "overdue", 27_125), (942_165, "due", 28_302)]
}

test "a sick cow who is milked once a day is expected to give less" {
  var farm = Farm(1, 1)
  send_all(edit farm, ["PERMIT 1 86400 0 129600"])
  set_udder_health(edit farm, "mastitis")
  admissions = admissions_over(edit farm, 20).map(((time, _, expected)) => (time, expected))
  expect admissions[..3] == [(71_822, 36_500), (166_447, 33_322), (254_298, 31_875)]
  expect admissions.last() == (1_693_384, 24_610)
}

test "PORTION sets one cow's minimum, which is the last field of her line" {
  var farm = Farm(50, 1)
  expect send(edit farm, "COW 7").ends_with(" overdue_after=43200 min_portion=0")
  expect send(edit farm, "PORTION 7 4000") == "OK"
  expect send(edit farm, "COW 7").ends_with(" min_portion=4000")
  herd = send(edit farm, "HERD")
  expect herd.lines().size == 51
  for line in herd.lines()[1..] {
    expect line.ends_with(" min_portion={if number(line, "cow") == 7 { 4_000 } else { 0 }}")
  }
}

// Returns the time and the feed of each admission after a time.
fn meals_after(edit farm: Farm, time: Int) -> List<(Int, Int)> {
  events_named(edit farm, "admitted")
    .filter(line => number(line, "time") > time)
    .map(line => (number(line, "time"), number(line, "feed")))
}

fn release_times(edit farm: Farm) -> List<Int> {
  events_named(edit farm, "released").map(line => number(line, "time"))
}

fn fed_today(edit farm: Farm) -> Int { number(send(edit farm, "COW 1"), "fed_today") }

test "a cow who returns early gets her minimum, and that much less at her next visit" {
  var farm = Farm(1, 1)
  send_all(edit farm, ["ADVANCE 86400", "PORTION 1 1000", "ADVANCE 35000"])
  expect meals_after(edit farm, 86_400) == [(87_075, 2_046), (92_579, 1_000), (120_961, 1_354)]
  expect events_named(edit farm, "admitted")
    .any(line => number(line, "time") == 92_579 and field(line, "verdict") == "incomplete")
  expect fed_today(edit farm) == 4_400
}

test "a minimum waits for an admission, and lasts until it's changed" {
  var farm = Farm(1, 1)
  send_all(edit farm, ["PORTION 1 3500", "ADVANCE 14800"])
  expect release_times(edit farm) == [383, 5_639]
  expect meals_after(edit farm, 0) == [(14_701, 3_500)]
  expect fed_today(edit farm) == 3_500

  send_all(edit farm, ["PORTION 1 0", "ADVANCE 50000"])
  expect meals_after(edit farm, 14_800) == [(39_070, 1_213), (63_673, 1_287)]
}

test "a minimum gives nothing to a cow who is already in the stall, or who is released" {
  var farm = Farm(1, 1)
  send_all(edit farm, ["ADVANCE 14800"])
  expect send(edit farm, "STATUS").contains(" state=milking cow=1 ")
  expect fed_today(edit farm) == 3_020

  send_all(edit farm, ["PORTION 1 4000", "ADVANCE 20000"])
  expect release_times(edit farm).filter(time => time > 14_800) == [21_447, 34_391]
  expect fed_today(edit farm) == 3_020
}

test "a held cow gets the larger of her portion and her minimum, and stays on hold" {
  (minimum, feed) = each((3_021, 3_021), (3_019, 3_020))
  var farm = Farm(1, 1)
  send_all(edit farm, ["HOLD 1", "PORTION 1 {minimum}", "ADVANCE 15046"])
  expect meals_after(edit farm, 0) == [(14_701, feed)]
  expect send(edit farm, "STATUS").contains(" tank=0 drain=12229 bucket=0 ")
}

test "a minimum runs ahead of the day's release, which then has to catch up" {
  var farm = Farm(1, 1)
  send_all(edit farm, ["ADVANCE 86400", "PORTION 1 4000", "ADVANCE 700"])
  expect meals_after(edit farm, 86_400) == [(87_075, 4_000)]

  send_all(edit farm, ["PORTION 1 0", "ADVANCE 34000"])
  expect meals_after(edit farm, 87_100) == [(92_579, 0), (120_961, 400)]
  expect fed_today(edit farm) == 4_400
}

test "a minimum never takes a cow past her allowance, which FEED can raise" {
  (allowance, second, third) = each((6_000, 2_000, 0), (12_000, 4_000, 4_000))
  var farm = Farm(1, 1)
  send_all(edit farm, ["PORTION 1 4000", "FEED 1 {allowance}", "ADVANCE 86399"])
  expect meals_after(edit farm, 0) == [(14_701, 4_000), (39_070, second), (63_673, third)]
  expect fed_today(edit farm) == allowance
}

test "one cow's minimum changes nothing in a run but her own feed" {
  var farm = Farm(50, 1), plain = Farm(50, 1)
  send_all(edit farm, ["PORTION 7 4000"])
  pass_days(edit farm, 3)
  pass_days(edit plain, 3)
  (events, plain_events) = (events_after(edit farm, 0), events_after(edit plain, 0))
  expect events.size == plain_events.size and events != plain_events
  for i, line in events {
    if line == plain_events[i] { continue }
    expect line.contains(" event=admitted cow=7 ")
    expect line.cut_text(" feed=").0 == plain_events[i].cut_text(" feed=").0
  }
}
