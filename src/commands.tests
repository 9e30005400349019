// Tests how requests are read and refused, and how the clock and a seed make a run. What each
// setting does is tested with its own topic, and AGENTS.md says where.
import ./helpers { events_after, field, number, pass_days, send, send_all }

// **Reading and refusing requests**

test "a rejected request is told why, and changes nothing" {
  var farm = Farm(3, 1)
  send_all(edit farm, ["PORTION 3 4000"])  // So that a rejection that clears it would show.
  before = send(edit farm, "HERD")
  for (line, rejection) in [
    ("", "unknown"),
    ("cow 1", "unknown"),
    ("COW", "args"),
    ("HERD 1", "args"),
    ("PERMIT 1 0 0", "args"),
    ("COW daisy", "bad"),
    ("COW +1", "bad"),
    ("COW 99999999999999999999", "bad"),
    ("PERMIT 1 -1 0 10", "bad"),
    ("PERMIT 1 11 0 10", "bad"),
    ("FEED 1 100001", "bad"),
    ("PORTION 3", "args"),
    ("PORTION 3 500 1", "args"),
    ("PORTION 3 4001", "bad"),
    ("PORTION 3 -1", "bad"),
    ("PORTION 3 x", "bad"),
    ("PORTION 4 500", "missing"),
    ("HEALTH 1 fifth healthy", "bad"),
    ("HEALTH 1 lf sad", "bad"),
    ("HEALTH 4 lf healthy", "missing"),
    ("ADVANCE 86401", "bad"),
    ("COW 0", "missing"),
    ("BLOCK 4", "missing"),
    ("FETCH 4", "missing"),
    ("EVENTS 1", "missing"),
    ("CAPACITY", "args"),
    ("CAPACITY 49999", "bad"),
    ("CAPACITY 100000001", "bad"),
    ("CAPACITY -0", "bad"),
    ("COLLECT 1", "args"),
    ("COLLECT", "empty"),
    ("TANK 1", "args"),
    ("LOAD", "args"),
    ("LOAD 1 1", "args"),
    ("LOAD x", "bad"),
    ("LOAD -1", "bad"),
    ("LOAD 0", "missing"),
    ("LOAD 2", "missing"),
  ] {
    expect send(edit farm, line) == "ERR {rejection}"
  }

  expect send(edit farm, "HERD") == before
}

test "of a request's two faults, args comes before bad, and bad before missing" {
  var farm = Farm(1, 1)
  expect send(edit farm, "FEED x") == "ERR args"
  expect send(edit farm, "FEED 2 100001") == "ERR bad"
  expect send(edit farm, "FEED 2 100000") == "ERR missing"
}

test "leading zeros, extra spaces and tabs don't change a request" {
  var farm = Farm(1, 1)
  reply = send(edit farm, each("COW 001", "  COW   1  ", "COW\t1"))
  expect reply.starts_with("OK cow=1 ") and reply == send(edit farm, "COW 1")
}

test "the extremes of every number are either refused or safe to run with" {
  var farm = Farm(1, each(Int.min_value(), Int.max_value()))
  n = each("0", "100000", "72057594037927936", "9223372036854775807", "9223372036854775808", "-1")
  for request in [
    "COW {n}",
    "EVENTS {n}",
    "FEED 1 {n}",
    "PORTION 1 {n}",
    "PERMIT 1 {n} {n} {n}",
    "PERMIT 1 0 0 {n}",
    "ADVANCE {n}",
    "CAPACITY {n}",
    "LOAD {n}",
  ] {
    reply = send(edit farm, request)
    expect reply.starts_with("OK") or reply is "ERR bad" | "ERR missing"
    send_all(edit farm, ["ADVANCE 30000", "HERD", "OVERDUE"])
  }
}

// **The clock and the seed**

test "ADVANCE moves the clock" {
  var farm = Farm(1, 1)
  send_all(edit farm, ["BLOCK 1"])
  elapsed = number(send(edit farm, "COW 1"), "elapsed")
  expect send(edit farm, "ADVANCE 86400") == "OK time=86400"
  expect send(edit farm, "ADVANCE 0") == "OK time=86400"
  expect number(send(edit farm, "COW 1"), "elapsed") == elapsed + 86_400
}

test "the session in README.md runs as shown" {
  var farm = Farm(50, 1), session = List<Text>()
  for request in [
    "PERMIT 7 0 0 43200",
    "FETCH 7",
    "ADVANCE 120",
    "STATUS",
    "ADVANCE 60",
    "EVENTS 0",
    "LOAD 1",
  ] {
    session.push("> {request}\n{send(edit farm, request)}")
  }

  expect session.join("\n") == """
    > PERMIT 7 0 0 43200
    OK
    > FETCH 7
    OK
    > ADVANCE 120
    OK time=120
    > STATUS
    OK time=120 last_event=4 queue=0 tank=0 drain=0 bucket=0 state=milking cow=7 lf=done:528 rf=done:554 lr=on:660 rr=on:643
    > ADVANCE 60
    OK time=180
    > EVENTS 0
    OK 7
    id=1 time=1 event=admitted cow=7 verdict=due expected=2543 feed=2000
    id=2 time=31 event=missed cow=7 teat=lr attempt=1
    id=3 time=99 event=cup cow=7 teat=lf result=done yield=528
    id=4 time=114 event=cup cow=7 teat=rf result=done yield=554
    id=5 time=145 event=cup cow=7 teat=lr result=done yield=702
    id=6 time=162 event=cup cow=7 teat=rr result=done yield=752
    id=7 time=162 event=milked cow=7 yield=2536 lf=528 rf=554 lr=702 rr=752 duration=161 complete=yes hold=no unusual=no to=tank
    > LOAD 1
    OK 1
    cow=7 milkings=1 yield=2536
    """
}

test "cows wander in by themselves, and are milked two or three times a day" {
  var farm = Farm(50, each(1, 2))
  send_all(edit farm, ["ADVANCE 86400", "ADVANCE 86400"])
  events = events_after(edit farm, 0)
  milkings = events.filter(line => field(line, "event") == "milked")
  expect 2 * 100 <= milkings.size <= 3 * 100
  expect Set.of(milkings.map(line => number(line, "cow"))).size == 50
  expect events.any(line => field(line, "event") == "released")
  expect send(edit farm, "EVENTS 0").starts_with("OK 1000\n")
}

test "a seed gives the same run, however the time is cut up" {
  var at_once = Farm(9, 7), in_steps = Farm(9, 7), other = Farm(9, 8)
  send_all(edit at_once, ["ADVANCE 30000"])
  send_all(edit other, ["ADVANCE 30000"])
  for _ in 0..100 {
    send_all(edit in_steps, ["ADVANCE 1", "STATUS", "ADVANCE 299"])
  }

  expect events_after(edit in_steps, 0) == events_after(edit at_once, 0)
  expect events_after(edit other, 0) != events_after(edit at_once, 0)
}

test "a seed and the same fetches give the same run, however the time is cut up" {
  var at_once = Farm(9, 7), in_steps = Farm(9, 7)
  for round in 0..20 {
    for cow in [9 - round % 9, 5, 1 + round % 4] {
      send_all(edit at_once, ["FETCH {cow}"])
      send_all(edit in_steps, ["FETCH {cow}", "STATUS", "ADVANCE 0"])
    }

    send_all(edit at_once, ["ADVANCE 900"])
    send_all(edit in_steps, ["ADVANCE 1", "ADVANCE 899"])
  }

  expect events_after(edit in_steps, 0) == events_after(edit at_once, 0)
}

// Users keep runs by their seeds. This test and the next fail if a change shifts what a seed does.
test "a herd that's left alone for a day ends with the status that's recorded for its seed" {
  var farm = Farm(50, 1)
  send_all(edit farm, ["ADVANCE 86400"])
  expect send(edit farm, "STATUS")
    == "OK time=86400 last_event=1147 queue=0 tank=1536683 drain=0 bucket=16185"
      + " state=milking cow=1 lf=on:1207 rf=on:943 lr=on:926 rr=on:727"
}

test "a herd that's left alone for a month ends with the totals that are recorded for its seed" {
  var farm = Farm(50, 1)
  pass_days(edit farm, 30)
  expect send(edit farm, "STATUS")
    == "OK time=2592000 last_event=35284 queue=0 tank=45479359 drain=0 bucket=1217994 state=idle"

  expect send(edit farm, "TANK") == "OK load=1 level=45479359 capacity=0 state=ready"
  shares = send(edit farm, "LOAD 1").lines()[1..].map(line => number(line, "yield"))
  expect shares.size == 50 and shares.sum() == 45_479_359
}
