import ./helpers {
  event_at, events_after, events_named, field, number, pass_days, send, send_all, set_udder_health,
}

test "a rejected request is told why, and changes nothing" {
  var farm = Farm(3, 1)
  send_all(edit farm, ["PORTION 3 4000"])  // So that a rejection that clears it would show.
  before = send(edit farm, "HERD")
  for (line, rejection) in [
    ("", "unknown"),
    ("cow 1", "unknown"),
    ("COW", "args"),
    ("HERD 1", "args"),
    ("PERMIT 1 0 0", "args"),
    ("COW daisy", "bad"),
    ("COW +1", "bad"),
    ("COW 99999999999999999999", "bad"),
    ("PERMIT 1 -1 0 10", "bad"),
    ("PERMIT 1 11 0 10", "bad"),
    ("FEED 1 100001", "bad"),
    ("PORTION 3", "args"),
    ("PORTION 3 500 1", "args"),
    ("PORTION 3 4001", "bad"),
    ("PORTION 3 -1", "bad"),
    ("PORTION 3 x", "bad"),
    ("PORTION 4 500", "missing"),
    ("HEALTH 1 fifth healthy", "bad"),
    ("HEALTH 1 lf sad", "bad"),
    ("HEALTH 4 lf healthy", "missing"),
    ("ADVANCE 86401", "bad"),
    ("COW 0", "missing"),
    ("BLOCK 4", "missing"),
    ("FETCH 4", "missing"),
    ("EVENTS 1", "missing"),
    ("CAPACITY", "args"),
    ("CAPACITY 49999", "bad"),
    ("CAPACITY 100000001", "bad"),
    ("CAPACITY -0", "bad"),
    ("COLLECT 1", "args"),
    ("COLLECT", "empty"),
    ("TANK 1", "args"),
    ("LOAD", "args"),
    ("LOAD 1 1", "args"),
    ("LOAD x", "bad"),
    ("LOAD -1", "bad"),
    ("LOAD 0", "missing"),
    ("LOAD 2", "missing"),
  ] {
    expect send(edit farm, line) == "ERR {rejection}"
  }

  expect send(edit farm, "HERD") == before
}

test "of a request's two faults, args comes before bad, and bad before missing" {
  var farm = Farm(1, 1)
  expect send(edit farm, "FEED x") == "ERR args"
  expect send(edit farm, "FEED 2 100001") == "ERR bad"
  expect send(edit farm, "FEED 2 100000") == "ERR missing"
}

test "leading zeros, extra spaces and tabs don't change a request" {
  var farm = Farm(1, 1)
  reply = send(edit farm, each("COW 001", "  COW   1  ", "COW\t1"))
  expect reply.starts_with("OK cow=1 ") and reply == send(edit farm, "COW 1")
}

test "a permission is set for one cow, and decides her verdict" {
  var farm = Farm(2, 1)
  other = send(edit farm, "COW 2")
  for (request, verdict) in [
    ("PERMIT 1 90000 0 99000", "too_soon"),
    ("PERMIT 1 0 90000 99000", "low_yield"),
    ("PERMIT 1 0 0 0", "overdue"),
    ("PERMIT 1 1 2 99000", "due"),
    ("BLOCK 1", "blocked"),
    ("UNBLOCK 1", "due"),
  ] {
    expect send(edit farm, request) == "OK"
    expect field(send(edit farm, "COW 1"), "verdict") == verdict
  }

  expect send(edit farm, "COW 1").contains(" min_interval=1 min_yield=2 overdue_after=99000")
  expect send(edit farm, "COW 2") == other
}

test "ADVANCE moves the clock" {
  var farm = Farm(1, 1)
  send_all(edit farm, ["BLOCK 1"])
  elapsed = number(send(edit farm, "COW 1"), "elapsed")
  expect send(edit farm, "ADVANCE 86400") == "OK time=86400"
  expect send(edit farm, "ADVANCE 0") == "OK time=86400"
  expect number(send(edit farm, "COW 1"), "elapsed") == elapsed + 86_400
}

test "OVERDUE lists the overdue cows, with the longest wait first" {
  var farm = Farm(9, 1)
  expect send(edit farm, "OVERDUE") == "OK 0"
  for cow in 1..=6 { send_all(edit farm, ["PERMIT {cow} 0 0 0"]) }
  send_all(edit farm, ["BLOCK 2"])

  reply = send(edit farm, "OVERDUE")
  lines = reply.lines()
  expect lines[0] == "OK 5"
  expect lines[1..].map(line => number(line, "cow")).sorted() == [1, 3, 4, 5, 6]
  expect lines[1..].map(line => -number(line, "elapsed")).is_sorted()
}

test "STATUS shows each cup while a cow is milked" {
  var farm = Farm(1, 1)
  expect send(edit farm, "STATUS")
    == "OK time=0 last_event=0 queue=0 tank=0 drain=0 bucket=0 state=idle"
  while farm.stall.phase is not :milking(_) { farm.advance(1) }
  farm.advance(5)
  expect send(edit farm, "STATUS")
    .ends_with(" state=milking cow=1 lf=attaching:0 rf=waiting:0 lr=waiting:0 rr=waiting:0")
}

test "cows wander in by themselves, and are milked two or three times a day" {
  var farm = Farm(50, each(1, 2))
  send_all(edit farm, ["ADVANCE 86400", "ADVANCE 86400"])
  events = events_after(edit farm, 0)
  milkings = events.filter(line => field(line, "event") == "milked")
  expect 2 * 100 <= milkings.size <= 3 * 100
  expect Set.of(milkings.map(line => number(line, "cow"))).size == 50
  expect events.any(line => field(line, "event") == "released")
  expect send(edit farm, "EVENTS 0").starts_with("OK 1000\n")
}

test "a seed gives the same run, however the time is cut up" {
  var at_once = Farm(9, 7), in_steps = Farm(9, 7), other = Farm(9, 8)
  send_all(edit at_once, ["ADVANCE 30000"])
  send_all(edit other, ["ADVANCE 30000"])
  for _ in 0..100 {
    send_all(edit in_steps, ["ADVANCE 1", "STATUS", "ADVANCE 299"])
  }

  expect events_after(edit in_steps, 0) == events_after(edit at_once, 0)
  expect events_after(edit other, 0) != events_after(edit at_once, 0)
}

// In so large a herd the cows come in full, and some kick late in a long milking.
test "no milking outlasts a cup's fifteen minutes, twelve attempts and two kicks" {
  var farm = Farm(300, 1)
  send_all(edit farm, ["ADVANCE 86400", "ADVANCE 86400"])
  durations = events_named(edit farm, "milked").map(line => number(line, "duration"))
  longest = durations.max() else panic("no cow was milked")
  expect 900 < longest <= 900 + 12 * 10 + 2
}

test "a cow is reported once each time she becomes overdue" {
  var farm = Farm(1, 1)
  send_all(edit farm, ["HEALTH 1 lf awkward", "ADVANCE 86400", "ADVANCE 86400"])
  alerts = events_named(edit farm, "overdue")
  expect alerts.size == 1 and 43_200 <= number(alerts[0], "elapsed") < 43_260
  expect send(edit farm, "OVERDUE").starts_with("OK 1\ncow=1 ")

  send_all(edit farm, ["HEALTH 1 lf healthy", "FETCH 1", "ADVANCE 7200"])
  expect send(edit farm, "OVERDUE") == "OK 0"
  send_all(edit farm, ["HEALTH 1 lf awkward", "ADVANCE 86400"])
  expect events_named(edit farm, "overdue").size == 2
}

test "an alert goes by what's true at each whole minute, and OVERDUE by what's true now" {
  var farm = Farm(1, 1)
  send_all(edit farm, ["PERMIT 1 0 0 0", "ADVANCE 59"])
  expect send(edit farm, "OVERDUE") == "OK 1\ncow=1 elapsed=15979"
  send_all(edit farm, ["PERMIT 1 21600 8000 43200", "ADVANCE 1"])
  expect send(edit farm, "EVENTS 0") == "OK 0"

  send_all(edit farm, ["PERMIT 1 0 0 0", "ADVANCE 60"])
  expect events_after(edit farm, 0) == ["id=1 time=120 event=overdue cow=1 elapsed=16040"]
  send_all(edit farm, ["BLOCK 1", "UNBLOCK 1", "ADVANCE 60"])
  expect send(edit farm, "EVENTS 1") == "OK 0"
  send_all(edit farm, ["BLOCK 1", "ADVANCE 60", "UNBLOCK 1", "ADVANCE 60"])
  expect events_after(edit farm, 1) == ["id=2 time=300 event=overdue cow=1 elapsed=16220"]
}

test "fetched cows come to the gate in the order that they were fetched" {
  var farm = Farm(3, 1)
  send_all(edit farm, ["BLOCK 1", "BLOCK 2", "BLOCK 3", "FETCH 2", "ADVANCE 1"])
  send_all(edit farm, ["FETCH 3", "ADVANCE 1", "FETCH 1", "ADVANCE 1", "FETCH 3"])
  expect send(edit farm, "STATUS").contains(" queue=2 ")
  send_all(edit farm, ["ADVANCE 60"])
  expect events_named(edit farm, "released").map(line => number(line, "cow")) == [2, 3, 1]
}

// Five blocked cows, so that each visit is one `released` event.
fn blocked_farm() -> Farm {
  var farm = Farm(5, 1)
  for cow in 1..=5 { send_all(edit farm, ["BLOCK {cow}"]) }
  farm
}

// Returns the cow and the time of each of the last events, which must all be releases.
fn last_releases(edit farm: Farm, count: Size) -> List<(Int, Int)> {
  events = events_after(edit farm, farm.journal.last_id - count)
  expect events.all(line => field(line, "event") == "released")
  events.map(line => (number(line, "cow"), number(line, "time")))
}

test "cows who are fetched in the same second keep their order" {
  var farm = blocked_farm()
  send_all(edit farm, ["FETCH 5", "FETCH 3", "FETCH 1", "ADVANCE 60"])
  expect last_releases(edit farm, 3) == [(5, 1), (3, 22), (1, 43)]
}

test "fetching a cow who is already in the queue changes nothing" {
  var farm = blocked_farm(), fetched_once = blocked_farm()
  send_all(edit farm, ["FETCH 5", "FETCH 3", "FETCH 5", "FETCH 1", "FETCH 3"])
  expect send(edit farm, "STATUS").contains(" queue=3 ")
  send_all(edit farm, ["ADVANCE 60"])
  expect last_releases(edit farm, 3) == [(5, 1), (3, 22), (1, 43)]

  send_all(edit fetched_once, ["FETCH 5", "FETCH 3", "FETCH 1", "ADVANCE 60"])
  expect events_after(edit farm, 0) == events_after(edit fetched_once, 0)
}

test "cows who are fetched while the stall is busy keep their order" {
  var farm = blocked_farm()
  send_all(edit farm, ["FETCH 2", "ADVANCE 5", "FETCH 4", "FETCH 1", "ADVANCE 1", "FETCH 3"])
  send_all(edit farm, ["ADVANCE 60"])
  expect last_releases(edit farm, 4) == [(2, 1), (4, 22), (1, 43), (3, 64)]
}

test "fetching the cow who is in the stall queues her again, at the back" {
  var farm = blocked_farm()
  send_all(edit farm, ["FETCH 2", "ADVANCE 5", "FETCH 4", "FETCH 2"])
  status = send(edit farm, "STATUS")
  expect number(status, "queue") == 2 and field(status, "state") == "releasing"
  send_all(edit farm, ["ADVANCE 60"])
  expect last_releases(edit farm, 3) == [(2, 1), (4, 22), (2, 43)]
}

test "a fetched cow is behind one who wandered up in the same second" {
  var farm = Farm(50, 1)
  send_all(edit farm, ["BLOCK 2", "BLOCK 3", "BLOCK 47", "ADVANCE 440", "FETCH 2", "ADVANCE 10"])
  expect send(edit farm, "STATUS").contains(" queue=1 ")  // Cow 47 has just wandered up.
  send_all(edit farm, ["FETCH 3", "ADVANCE 40"])
  expect last_releases(edit farm, 3) == [(2, 441), (47, 462), (3, 483)]
}

test "a fetched cow is ahead of one who wanders up a second later" {
  var farm = Farm(50, 1)
  send_all(edit farm, ["BLOCK 2", "BLOCK 49", "BLOCK 47", "ADVANCE 440", "FETCH 2", "ADVANCE 9"])
  send_all(edit farm, ["FETCH 49", "ADVANCE 41"])
  expect last_releases(edit farm, 3) == [(2, 441), (49, 462), (47, 483)]
}

test "a seed and the same fetches give the same run, however the time is cut up" {
  var at_once = Farm(9, 7), in_steps = Farm(9, 7)
  for round in 0..20 {
    for cow in [9 - round % 9, 5, 1 + round % 4] {
      send_all(edit at_once, ["FETCH {cow}"])
      send_all(edit in_steps, ["FETCH {cow}", "STATUS", "ADVANCE 0"])
    }

    send_all(edit at_once, ["ADVANCE 900"])
    send_all(edit in_steps, ["ADVANCE 1", "ADVANCE 899"])
  }

  expect events_after(edit in_steps, 0) == events_after(edit at_once, 0)
}

// Users keep runs by their seeds. This test and the next fail if a change shifts what a seed does.
test "a herd that's left alone for a day ends with the status that's recorded for its seed" {
  var farm = Farm(50, 1)
  send_all(edit farm, ["ADVANCE 86400"])
  expect send(edit farm, "STATUS")
    == "OK time=86400 last_event=1147 queue=0 tank=1536683 drain=0 bucket=16185"
      + " state=milking cow=1 lf=on:1207 rf=on:943 lr=on:926 rr=on:727"
}

test "a herd that's left alone for a month ends with the totals that are recorded for its seed" {
  var farm = Farm(50, 1)
  pass_days(edit farm, 30)
  expect send(edit farm, "STATUS")
    == "OK time=2592000 last_event=35284 queue=0 tank=45479359 drain=0 bucket=1217994 state=idle"

  expect send(edit farm, "TANK") == "OK load=1 level=45479359 capacity=0 state=ready"
  shares = send(edit farm, "LOAD 1").lines()[1..].map(line => number(line, "yield"))
  expect shares.size == 50 and shares.sum() == 45_479_359
}
