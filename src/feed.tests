import ./farm { Farm }
import ./helpers { events_after, events_named, field, number, pass_days, send, send_all }

test "the allowance is spread over the day's visits, and starts again at midnight" {
  var ration = Ration()
  expect ration.serve(2 * hour) == 2_500
  expect ration.serve(2 * hour) == 0
  expect ration.serve(10 * hour) == 2_000
  expect ration.serve(18 * hour) == 1_500
  expect ration.serve(day - 1) == 0
  expect ration.eaten_today(day - 1) == 6_000 and ration.eaten_today(day) == 0
  expect ration.serve(day) == 2_000
}

test "missed feed comes in limited portions, and isn't carried into another day" {
  var ration = Ration()
  expect ration.serve(9 * day + 20 * hour) == 4_000
  expect ration.serve(9 * day + 21 * hour) == 2_000
  expect ration.serve(9 * day + 22 * hour) == 0
}

test "changing the allowance doesn't forget what she has eaten" {
  var ration = Ration()
  expect ration.serve(16 * hour) == 4_000
  ration.set_allowance(each(0, 1_000, 4_000))
  expect ration.serve(17 * hour) == 0
  ration.set_allowance(4_500)
  expect ration.serve(18 * hour) == 500
}

test "a minimum raises a smaller portion, and leaves a larger one alone" {
  (minimum, portion) = each((0, 2_500), (2_499, 2_500), (2_500, 2_500), (2_501, 2_501))
  var ration = Ration()
  ration.set_min_portion(minimum)
  expect ration.serve(2 * hour) == portion and ration.eaten_today(2 * hour) == portion
}

test "what a minimum gives early comes out of her later portions" {
  var ration = Ration()
  ration.set_min_portion(4_000)
  expect ration.serve(0) == 4_000
  ration.set_min_portion(0)
  expect ration.serve(2 * hour) == 0
  expect ration.serve(10 * hour) == 500
  expect ration.serve(16 * hour) == 1_500
}

test "a minimum stops at the day's allowance, and applies again from midnight" {
  midnight = each(0, 1_000_000 * day)
  var ration = Ration()
  ration.set_min_portion(2_500)
  expect ration.serve(midnight) == 2_500
  expect ration.serve(midnight) == 2_500
  expect ration.serve(midnight) == 1_000
  expect ration.serve(midnight + day - 1) == 0
  expect ration.serve(midnight + day) == 2_500
}

test "a minimum above her allowance gives her just the allowance" {
  allowance = each(0, 1, 3_999)
  var ration = Ration()
  ration.set_min_portion(4_000)
  ration.set_allowance(allowance)
  expect ration.serve(0) == allowance
  expect ration.serve(20 * hour) == 0
}

test "a minimum gives nothing while a lowered allowance is overspent" {
  var ration = Ration()
  ration.set_min_portion(3_000)
  expect ration.serve(0) == 3_000
  ration.set_allowance(each(0, 2_999, 3_000))
  expect ration.serve(hour) == 0
  ration.set_allowance(7_000)
  expect ration.serve(hour) == 3_000
}

// **Feed, as a client sees it on a whole farm**

// Returns the time and the feed of each admission after a time.
fn meals_after(edit farm: Farm, time: Int) -> List<(Int, Int)> {
  events_named(edit farm, "admitted")
    .filter(line => number(line, "time") > time)
    .map(line => (number(line, "time"), number(line, "feed")))
}

fn release_times(edit farm: Farm) -> List<Int> {
  events_named(edit farm, "released").map(line => number(line, "time"))
}

fn fed_today(edit farm: Farm) -> Int { number(send(edit farm, "COW 1"), "fed_today") }

test "FEED sets the allowance that a cow's visits share" {
  var farm = Farm(1, 1)
  send_all(edit farm, ["FEED 1 2500", "PERMIT 1 0 0 0", "ADVANCE 86399"])
  expect send(edit farm, "COW 1").contains(" allowance=2500 fed_today=2500 ")
  admissions = events_named(edit farm, "admitted")
  expect admissions.size > 2 and admissions.sum(line => number(line, "feed")) == 2_500
}

test "a cow who is fetched all day long gets no more than her allowance" {
  var farm = Farm(1, 1)
  send_all(edit farm, ["PERMIT 1 0 0 0"])
  for _ in 0..1_439 { send_all(edit farm, ["FETCH 1", "ADVANCE 60"]) }
  admissions = events_named(edit farm, "admitted")
  expect admissions.size > 300 and admissions.sum(line => number(line, "feed")) == 6_000
}

test "PORTION sets one cow's minimum, which is the last field of her line" {
  var farm = Farm(50, 1)
  expect send(edit farm, "COW 7").ends_with(" overdue_after=43200 min_portion=0")
  expect send(edit farm, "PORTION 7 4000") == "OK"
  expect send(edit farm, "COW 7").ends_with(" min_portion=4000")
  herd = send(edit farm, "HERD")
  expect herd.lines().size == 51
  for line in herd.lines()[1..] {
    expect line.ends_with(" min_portion={if number(line, "cow") == 7 { 4_000 } else { 0 }}")
  }
}

test "a minimum waits for an admission, and lasts until it's changed" {
  var farm = Farm(1, 1)
  send_all(edit farm, ["PORTION 1 3500", "ADVANCE 14800"])
  expect release_times(edit farm) == [383, 5_639]
  expect meals_after(edit farm, 0) == [(14_701, 3_500)]
  expect fed_today(edit farm) == 3_500

  send_all(edit farm, ["PORTION 1 0", "ADVANCE 50000"])
  expect meals_after(edit farm, 14_800) == [(39_070, 1_213), (63_673, 1_287)]
}

test "a minimum gives nothing to a cow who is already in the stall, or who is released" {
  var farm = Farm(1, 1)
  send_all(edit farm, ["ADVANCE 14800"])
  expect send(edit farm, "STATUS").contains(" state=milking cow=1 ")
  expect fed_today(edit farm) == 3_020

  send_all(edit farm, ["PORTION 1 4000", "ADVANCE 20000"])
  expect release_times(edit farm).filter(time => time > 14_800) == [21_447, 34_391]
  expect fed_today(edit farm) == 3_020
}

test "a cow who returns early gets her minimum, and that much less at her next visit" {
  var farm = Farm(1, 1)
  send_all(edit farm, ["ADVANCE 86400", "PORTION 1 1000", "ADVANCE 35000"])
  expect meals_after(edit farm, 86_400) == [(87_075, 2_046), (92_579, 1_000), (120_961, 1_354)]
  expect events_named(edit farm, "admitted")
    .any(line => number(line, "time") == 92_579 and field(line, "verdict") == "incomplete")
  expect fed_today(edit farm) == 4_400
}

test "a cow on hold gets the larger of her portion and her minimum, and stays on hold" {
  (minimum, feed) = each((3_021, 3_021), (3_019, 3_020))
  var farm = Farm(1, 1)
  send_all(edit farm, ["HOLD 1", "PORTION 1 {minimum}", "ADVANCE 15046"])
  expect meals_after(edit farm, 0) == [(14_701, feed)]
  expect send(edit farm, "STATUS").contains(" tank=0 drain=12229 bucket=0 ")
}

test "a minimum runs ahead of the day's release, which then has to catch up" {
  var farm = Farm(1, 1)
  send_all(edit farm, ["ADVANCE 86400", "PORTION 1 4000", "ADVANCE 700"])
  expect meals_after(edit farm, 86_400) == [(87_075, 4_000)]

  send_all(edit farm, ["PORTION 1 0", "ADVANCE 34000"])
  expect meals_after(edit farm, 87_100) == [(92_579, 0), (120_961, 400)]
  expect fed_today(edit farm) == 4_400
}

test "a minimum never takes a cow past her allowance, which FEED can raise" {
  (allowance, second, third) = each((6_000, 2_000, 0), (12_000, 4_000, 4_000))
  var farm = Farm(1, 1)
  send_all(edit farm, ["PORTION 1 4000", "FEED 1 {allowance}", "ADVANCE 86399"])
  expect meals_after(edit farm, 0) == [(14_701, 4_000), (39_070, second), (63_673, third)]
  expect fed_today(edit farm) == allowance
}

test "one cow's minimum changes nothing in a run but her own feed" {
  var farm = Farm(50, 1), plain = Farm(50, 1)
  send_all(edit farm, ["PORTION 7 4000"])
  pass_days(edit farm, 3)
  pass_days(edit plain, 3)
  (events, plain_events) = (events_after(edit farm, 0), events_after(edit plain, 0))
  expect events.size == plain_events.size and events != plain_events
  for i, line in events {
    if line == plain_events[i] { continue }
    expect line.contains(" event=admitted cow=7 ")
    expect line.cut_text(" feed=").0 == plain_events[i].cut_text(" feed=").0
  }
}
