// These tests use the tank as a client does, on a whole farm.
import ./farm { Farm }
import ./helpers {
  event_at, events_after, events_named, field, names_at, number, send, send_all, set_udder_health,
}

test "LOAD lists the cows whose milk is in the tank, lowest number first" {
  var farm = Farm(50, 1)
  expect send(edit farm, "TANK") == "OK load=1 level=0 capacity=0 state=ready"
  expect send(edit farm, "LOAD 1") == "OK 0"
  expect send(edit farm, "COLLECT") == "ERR empty"
  send_all(edit farm, ["ADVANCE 5090"])
  expect send(edit farm, "TANK") == "OK load=1 level=48776 capacity=0 state=ready"
  expect send(edit farm, "LOAD 1") == """
    OK 5
    cow=8 milkings=1 yield=9666
    cow=27 milkings=1 yield=9712
    cow=28 milkings=1 yield=8296
    cow=34 milkings=1 yield=8923
    cow=50 milkings=1 yield=12179
    """
  expect send(edit farm, "LOAD 0") == "ERR missing" and send(edit farm, "LOAD 2") == "ERR missing"
}

test "a cow's milkings share one line of a load" {
  var farm = Farm(1, 1)
  send_all(edit farm, ["ADVANCE 86400"])
  expect send(edit farm, "LOAD 1") == "OK 1\ncow=1 milkings=3 yield=32704"
  expect send(edit farm, "COLLECT") == "OK load=1 yield=32704"
  expect send(edit farm, "LOAD 1") == "OK 1\ncow=1 milkings=3 yield=32704"
}

// Six cows have filled the tank exactly, and cow 49's milk has waited since 5970.
fn stopped_farm() -> Farm {
  var farm = Farm(50, 1)
  send_all(edit farm, ["CAPACITY 65227", "ADVANCE 7000"])
  farm
}

const first_six_cows: [Int; 6] = [8, 24, 27, 28, 34, 50]

fn cows_in_load(edit farm: Farm, load: Int) -> List<Int> {
  send(edit farm, "LOAD {load}").lines()[1..].map(line => number(line, "cow"))
}

test "milk that fits exactly goes in, and milk that doesn't stops the stall until there's room" {
  var farm = stopped_farm()
  exact = event_at(edit farm, 5_499, "milked")
  expect exact.contains(" cow=24 yield=16451 ") and exact.ends_with(" to=tank")
  waiting = event_at(edit farm, 5_970, "milked")
  expect number(waiting, "cow") == 49 and waiting.ends_with(" hold=no unusual=no to=jar")
  expect send(edit farm, "STATUS")
    == "OK time=7000 last_event=61 queue=9 tank=65227 drain=0 bucket=0"
      + " state=stopped cow=49 jar=13764"

  expect send(edit farm, "CAPACITY 65226") == "ERR bad"
  send_all(edit farm, ["CAPACITY 78991", "ADVANCE 2"])
  expect events_after(edit farm, 61) == [
    "id=62 time=7001 event=sent cow=49 yield=13764 to=tank",
    "id=63 time=7002 event=released cow=40 verdict=too_soon",
  ]
}

test "a hold sends waiting milk down the drain, even if it's lifted and the tank has room" {
  var farm = stopped_farm()
  send_all(edit farm, ["HOLD 49"])
  if each(true, false) { send_all(edit farm, ["UNHOLD 49"]) }
  if each(true, false) { send_all(edit farm, ["CAPACITY 0"]) }
  send_all(edit farm, ["ADVANCE 182"])
  expect events_after(edit farm, 61) == [
    "id=62 time=7001 event=sent cow=49 yield=13764 to=drain",
    "id=63 time=7181 event=rinsed",
    "id=64 time=7182 event=released cow=40 verdict=too_soon",
  ]
  expect send(edit farm, "STATUS").contains(" tank=65227 drain=13764 ")
  expect cows_in_load(edit farm, 1) == first_six_cows
}

test "milk goes on waiting for days, while cows queue and become overdue" {
  var farm = stopped_farm()
  send_all(edit farm, ["HOLD 40", "UNHOLD 49", "BLOCK 49", "CAPACITY 0", "CAPACITY 78990"])
  send_all(edit farm, ["ADVANCE 86400", "ADVANCE 86400"])
  expect send(edit farm, "STATUS")
    .ends_with(" queue=50 tank=65227 drain=0 bucket=0 state=stopped cow=49 jar=13764")
  alerts = events_after(edit farm, 61)
  expect alerts.size == 49 and alerts.all(line => line.contains(" event=overdue "))

  send_all(edit farm, ["CAPACITY 100000000", "ADVANCE 2"])
  expect event_at(edit farm, 179_801, "sent").ends_with(" cow=49 yield=13764 to=tank")
  expect event_at(edit farm, 179_802, "admitted").contains(" cow=40 ")
}

test "the tanker empties the tank, and waiting milk begins the next load as the wash ends" {
  var farm = stopped_farm()
  expect send(edit farm, "COLLECT") == "OK load=1 yield=65227"
  expect events_after(edit farm, 61) == ["id=62 time=7000 event=collected load=1 yield=65227"]
  expect send(edit farm, "TANK") == "OK load=2 level=0 capacity=65227 state=washing"

  // A second COLLECT doesn't restart the wash.
  early = each(0, 1_799)
  send_all(edit farm, ["ADVANCE {early}"])
  expect send(edit farm, "COLLECT") == "ERR empty"
  send_all(edit farm, ["ADVANCE {1_801 - early}"])
  expect events_after(edit farm, 62) == [
    "id=63 time=8800 event=washed",
    "id=64 time=8800 event=sent cow=49 yield=13764 to=tank",
    "id=65 time=8801 event=released cow=40 verdict=too_soon",
  ]
  expect number(send(edit farm, "STATUS"), "tank") == 78_991
  expect send(edit farm, "TANK") == "OK load=2 level=13764 capacity=65227 state=ready"
  expect cows_in_load(edit farm, 1) == first_six_cows
  expect send(edit farm, "LOAD 2") == "OK 1\ncow=49 milkings=1 yield=13764"
}

// One cow, whose load is collected at this time. Her next milking is from 39070 to 39377.
fn collected_at(time: Int) -> Farm {
  var farm = Farm(1, 1)
  send_all(edit farm, ["ADVANCE {time}", "COLLECT"])
  farm
}

test "a cow is milked during a wash, and her milk goes in if it ends in the wash's last second" {
  var farm = collected_at(37_577)
  send_all(edit farm, ["ADVANCE 1801"])
  expect names_at(edit farm, 39_070) == ["admitted"]
  expect names_at(edit farm, 39_377) == ["washed", "cup", "milked"]
  milked = event_at(edit farm, 39_377, "milked")
  expect number(milked, "yield") == 9_775 and field(milked, "to") == "tank"
}

test "a milking that ends a second before the wash does waits for that second" {
  var farm = collected_at(37_578)
  send_all(edit farm, ["ADVANCE 1801"])
  expect field(event_at(edit farm, 39_377, "milked"), "to") == "jar"
  expect names_at(edit farm, 39_378) == ["washed", "sent"]
}

test "a cow who is fetched while her own milk waits passes the gate a second after it's sent" {
  var farm = collected_at(37_578)
  send_all(edit farm, ["ADVANCE 1799", "FETCH 1"])
  status = send(edit farm, "STATUS")
  expect number(status, "queue") == 1 and status.ends_with(" state=stopped cow=1 jar=9775")

  send_all(edit farm, ["ADVANCE 2"])
  expect events_after(edit farm, number(status, "last_event")) == [
    "id=21 time=39378 event=washed",
    "id=22 time=39378 event=sent cow=1 yield=9775 to=tank",
    "id=23 time=39379 event=released cow=1 verdict=too_soon",
  ]
}

test "milk for the drain or the bucket doesn't wait for a wash" {
  // A trouble that's set before she's admitted would change the run's chances, and so its times.
  (delay, request, to) = each((0, "HOLD 1", "drain"), (70, "HEALTH 1 lf bleeding", "bucket"))
  var farm = collected_at(39_000)
  send_all(edit farm, ["ADVANCE {delay}", request, "ADVANCE {1_800 - delay}"])
  milked = event_at(edit farm, 39_377, "milked")
  expect number(milked, "yield") == 9_775 and field(milked, "to") == to
  expect names_at(edit farm, 39_557) == ["rinsed"] and names_at(edit farm, 40_800) == ["washed"]
  expect events_named(edit farm, "sent").is_empty()
  expect send(edit farm, "LOAD 2") == "OK 0"
}

test "a milking of 0 grams doesn't wait for a wash, and isn't in the load" {
  var farm = collected_at(39_000)
  set_udder_health(edit farm, "awkward")
  send_all(edit farm, ["ADVANCE 190"])
  milked = event_at(edit farm, 39_190, "milked")
  expect number(milked, "yield") == 0 and field(milked, "to") == "tank"
  expect field(send(edit farm, "STATUS"), "state") == "idle"

  send_all(edit farm, ["ADVANCE 1610"])
  expect events_named(edit farm, "sent").is_empty()
  expect send(edit farm, "LOAD 2") == "OK 0"
}

test "a hold in the wash's last second still sends waiting milk down the drain" {
  var farm = collected_at(37_578)
  send_all(edit farm, ["ADVANCE 1799", "HOLD 1", "UNHOLD 1", "ADVANCE 1"])
  expect names_at(edit farm, 39_378) == ["washed", "sent"]
  expect field(event_at(edit farm, 39_378, "sent"), "to") == "drain"
  expect send(edit farm, "LOAD 2") == "OK 0"
}

test "a cow's record takes in her milking while its milk is still waiting" {
  var farm = collected_at(86_400)
  send_all(edit farm, ["ADVANCE 1000"])
  expect send(edit farm, "STATUS").ends_with(" state=stopped cow=1 jar=6640")
  expect send(edit farm, "COW 1").contains(" verdict=incomplete elapsed=23727 expected=3000 ")
}

test "the latest 1,000 collected loads are kept just as they were collected" {
  set_time_limit(120s)
  var farm = collected_at(86_400)
  send_all(edit farm, ["ADVANCE 1000"])
  var listings: List<Text> = [send(edit farm, "LOAD 1")]
  while listings.size < 1_001 {
    expect send(edit farm, "LOAD 1") == listings[0]
    send_all(edit farm, ["ADVANCE 86400"])
    (load, listing) = (listings.size + 1, send(edit farm, "LOAD {listings.size + 1}"))
    if listing == "OK 0" {
      expect send(edit farm, "COLLECT") == "ERR empty"
    } else {
      expect listing.starts_with("OK 1\ncow=1 ")
      expect send(edit farm, "COLLECT") == "OK load={load} yield={number(listing, "yield")}"
      listings.push(listing)
    }
  }

  expect send(edit farm, "LOAD 1") == "ERR missing"
  for load in 2..=1_001 { expect send(edit farm, "LOAD {load}") == listings[load - 1] }
  expect send(edit farm, "LOAD 1002") == "OK 0" and send(edit farm, "LOAD 1003") == "ERR missing"
}
