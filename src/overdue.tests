// These tests watch for overdue cows as a client does, on a whole farm.
import ./farm { Farm }
import ./helpers { events_after, events_named, number, send, send_all }

test "OVERDUE lists the overdue cows, with the longest wait first" {
  var farm = Farm(9, 1)
  expect send(edit farm, "OVERDUE") == "OK 0"
  for cow in 1..=6 { send_all(edit farm, ["PERMIT {cow} 0 0 0"]) }
  send_all(edit farm, ["BLOCK 2"])

  reply = send(edit farm, "OVERDUE")
  lines = reply.lines()
  expect lines[0] == "OK 5"
  expect lines[1..].map(line => number(line, "cow")).sorted() == [1, 3, 4, 5, 6]
  expect lines[1..].map(line => -number(line, "elapsed")).is_sorted()
}

test "a cow is reported once each time she becomes overdue" {
  var farm = Farm(1, 1)
  send_all(edit farm, ["HEALTH 1 lf awkward", "ADVANCE 86400", "ADVANCE 86400"])
  alerts = events_named(edit farm, "overdue")
  expect alerts.size == 1 and 43_200 <= number(alerts[0], "elapsed") < 43_260
  expect send(edit farm, "OVERDUE").starts_with("OK 1\ncow=1 ")

  send_all(edit farm, ["HEALTH 1 lf healthy", "FETCH 1", "ADVANCE 7200"])
  expect send(edit farm, "OVERDUE") == "OK 0"
  send_all(edit farm, ["HEALTH 1 lf awkward", "ADVANCE 86400"])
  expect events_named(edit farm, "overdue").size == 2
}

test "an alert goes by what's true at each whole minute, and OVERDUE by what's true now" {
  var farm = Farm(1, 1)
  send_all(edit farm, ["PERMIT 1 0 0 0", "ADVANCE 59"])
  expect send(edit farm, "OVERDUE") == "OK 1\ncow=1 elapsed=15979"
  send_all(edit farm, ["PERMIT 1 21600 8000 43200", "ADVANCE 1"])
  expect send(edit farm, "EVENTS 0") == "OK 0"

  send_all(edit farm, ["PERMIT 1 0 0 0", "ADVANCE 60"])
  expect events_after(edit farm, 0) == ["id=1 time=120 event=overdue cow=1 elapsed=16040"]
  send_all(edit farm, ["BLOCK 1", "UNBLOCK 1", "ADVANCE 60"])
  expect send(edit farm, "EVENTS 1") == "OK 0"
  send_all(edit farm, ["BLOCK 1", "ADVANCE 60", "UNBLOCK 1", "ADVANCE 60"])
  expect events_after(edit farm, 1) == ["id=2 time=300 event=overdue cow=1 elapsed=16220"]
}
