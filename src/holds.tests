// These tests use holds as a client does, on a whole farm. The top of stall.stet defines the terms.
import ./farm { Farm }
import ./helpers { event_at, events_named, field, number, send, send_all }

test "HOLD keeps a cow's milk out of the tank until UNHOLD" {
  var farm = Farm(1, 1)
  send_all(edit farm, ["HOLD 1", "PERMIT 1 0 0 0", "BLOCK 1", "UNBLOCK 1", "ADVANCE 86400"])
  expect field(send(edit farm, "COW 1"), "hold") == "yes"
  status = send(edit farm, "STATUS")
  expect number(status, "tank") == 0 and number(status, "drain") > 10_000

  send_all(edit farm, ["UNHOLD 1", "ADVANCE 86400"])
  expect number(send(edit farm, "STATUS"), "tank") > 10_000
}

test "a block doesn't stop a milking, and a hold doesn't recall milk that has been sent" {
  var farm = Farm(1, 1)
  send_all(edit farm, ["ADVANCE 14800"])
  expect field(send(edit farm, "STATUS"), "state") == "milking"
  send_all(edit farm, ["BLOCK 1", "FETCH 1", "ADVANCE 300"])
  report = event_at(edit farm, 15_046, "milked")
  expect number(report, "yield") == 12_229
  expect report.ends_with(" complete=yes hold=no unusual=no to=tank")
  expect events_named(edit farm, "released")
    .any(line => line.ends_with(" time=15047 event=released cow=1 verdict=blocked"))

  send_all(edit farm, ["HOLD 1", "ADVANCE 1"])
  expect send(edit farm, "STATUS").contains(" tank=12229 drain=0 ")
  expect send(edit farm, "LOAD 1") == "OK 1\ncow=1 milkings=1 yield=12229"
}

// One cow, no longer on hold, whose left rear cup failed in a milking that was drained for a hold.
fn farm_after_failed_cup() -> Farm {
  var farm = Farm(1, 1)
  send_all(edit farm, ["HOLD 1", "HEALTH 1 lr awkward", "ADVANCE 15100", "UNHOLD 1"])
  report = event_at(edit farm, 15_056, "milked")
  expect number(report, "yield") == 8_644 and field(report, "to") == "drain"
  farm
}

test "milk that a failed cup left during a hold is drained, and her next milking isn't" {
  var farm = farm_after_failed_cup()
  send_all(edit farm, ["HEALTH 1 lr healthy", "FETCH 1", "ADVANCE 800"])
  report = event_at(edit farm, 15_550, "milked")
  expect number(report, "yield") == 3_822 and number(report, "lr") == 3_655
  expect report.ends_with(" complete=yes hold=yes unusual=no to=drain")
  expect events_named(edit farm, "rinsed").map(line => number(line, "time")) == [15_236, 15_730]
  expect send(edit farm, "LOAD 1") == "OK 0"
  expect field(send(edit farm, "COW 1"), "hold") == "no"

  send_all(edit farm, ["ADVANCE 30000"])
  next = event_at(edit farm, 43_938, "milked")
  expect number(next, "yield") == 11_384 and next.ends_with(" hold=no unusual=no to=tank")
}

test "a quarter that gives nothing keeps its held leftovers, and doesn't waste the other three" {
  var farm = farm_after_failed_cup()
  send_all(edit farm, ["FETCH 1", "ADVANCE 800"])
  report = event_at(edit farm, 15_341, "milked")
  expect number(report, "yield") == 167 and number(report, "lr") == 0
  expect report.ends_with(" hold=no unusual=no to=tank")

  send_all(edit farm, ["HEALTH 1 lr healthy", "FETCH 1", "ADVANCE 800"])
  next = event_at(edit farm, 16_219, "milked")
  expect number(next, "yield") == 3_939 and next.ends_with(" hold=yes unusual=no to=drain")
  expect send(edit farm, "STATUS").contains(" tank=167 drain=12583 ")
}

test "a milking that's only drained for one quarter's held leftovers leaves none in another" {
  var farm = farm_after_failed_cup()
  send_all(edit farm, ["HEALTH 1 lr healthy", "HEALTH 1 lf awkward", "FETCH 1", "ADVANCE 800"])
  report = event_at(edit farm, 15_570, "milked")
  expect number(report, "yield") == 3_774 and number(report, "lf") == 0
  expect report.ends_with(" hold=yes unusual=no to=drain")

  send_all(edit farm, ["HEALTH 1 lf healthy", "FETCH 1", "ADVANCE 800"])
  next = event_at(edit farm, 15_980, "milked")
  expect number(next, "yield") == 342 and number(next, "lf") == 107
  expect next.ends_with(" hold=no unusual=no to=tank")
}

test "unusual milk is drained if it has held leftovers in it, and then goes to the bucket" {
  var farm = farm_after_failed_cup()
  send_all(edit farm, ["HEALTH 1 lr bleeding", "FETCH 1", "ADVANCE 800"])
  report = event_at(edit farm, 15_550, "milked")
  expect number(report, "yield") == 3_822
  expect report.ends_with(" hold=yes unusual=lr:blood to=drain")

  send_all(edit farm, ["ADVANCE 30000"])
  next = event_at(edit farm, 38_823, "milked")
  expect number(next, "yield") == 10_224 and next.ends_with(" hold=no unusual=lr:blood to=bucket")
  expect send(edit farm, "STATUS").contains(" tank=0 drain=12466 bucket=10224 ")
}

test "milk that timed-out cups left during a hold is drained" {
  var farm = Farm(1, 10)
  send_all(edit farm, ["HOLD 1", "BLOCK 1", "ADVANCE 86400"])
  send_all(edit farm, ["UNBLOCK 1", "FETCH 1", "ADVANCE 1000"])
  timeouts = events_named(edit farm, "cup").filter(line => field(line, "result") == "timed_out")
  expect timeouts.map(line => field(line, "teat")) == ["lr", "rr"]

  send_all(edit farm, ["UNHOLD 1", "FETCH 1", "ADVANCE 800"])
  report = event_at(edit farm, 87_614, "milked")
  expect number(report, "yield") == 578 and report.ends_with(" hold=yes unusual=no to=drain")
  expect send(edit farm, "STATUS").contains(" tank=0 drain=43417 ")
}

test "a hold on milk that's waiting in the jar also holds what that milking left behind" {
  var farm = Farm(1, 1)
  send_all(edit farm, ["HEALTH 1 lr awkward", "ADVANCE 15100", "COLLECT", "FETCH 1", "ADVANCE 300"])
  expect send(edit farm, "STATUS").ends_with(" state=stopped cow=1 jar=125")

  send_all(edit farm, ["HOLD 1", "ADVANCE 1", "UNHOLD 1"])
  send_all(edit farm, ["HEALTH 1 lr healthy", "FETCH 1", "ADVANCE 800"])
  expect events_named(edit farm, "sent")[0]
    .ends_with(" time=15401 event=sent cow=1 yield=125 to=drain")
  report = event_at(edit farm, 15_887, "milked")
  expect number(report, "yield") == 3_828 and report.ends_with(" hold=yes unusual=no to=drain")
  expect send(edit farm, "STATUS").ends_with(" tank=8644 drain=3953 bucket=0 state=idle")
}

test "a hold that comes during the rinse is too late for that milking and for what it left" {
  var farm = Farm(1, 1)
  send_all(edit farm, ["HEALTH 1 lr awkward", "HEALTH 1 lf bleeding", "ADVANCE 15100"])
  expect send(edit farm, "STATUS").ends_with(" bucket=8644 state=rinsing")

  send_all(edit farm, ["HOLD 1", "ADVANCE 1", "UNHOLD 1"])
  send_all(edit farm, ["HEALTH 1 lr healthy", "HEALTH 1 lf healthy", "FETCH 1", "ADVANCE 800"])
  report = event_at(edit farm, 15_560, "milked")
  expect number(report, "yield") == 3_818 and number(report, "lr") == 3_654
  expect report.ends_with(" hold=no unusual=no to=tank")
}

test "a hold that's set and lifted between two milkings drains nothing, even after a failed cup" {
  var farm = Farm(1, 1)
  send_all(edit farm, ["HEALTH 1 lr awkward", "ADVANCE 15100", "HOLD 1", "ADVANCE 10", "UNHOLD 1"])
  send_all(edit farm, ["HEALTH 1 lr healthy", "FETCH 1", "ADVANCE 800"])
  expect send(edit farm, "STATUS").contains(" tank=12409 drain=0 ")
}
