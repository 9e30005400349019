import ./farm { Farm }
import ./helpers { events_after, field, number, pass_days, send_all, set_udder_health }

test "a quarter fills steadily for a day" {
  forecast = Forecast(8_000, -day / 4)
  expect forecast.expected(-day / 4) == 0
  expect forecast.expected(0) == 2_000
  expect forecast.expected(400 * day) == 8_000
}

test "the forecast moves toward what she really gives" {
  var forecast = Forecast(8_000, 0)
  forecast.record(12 * hour, 6_000, true)
  expect forecast.daily_yield == 9_000

  for milking in 2..30 { forecast.record(milking * 12 * hour, 6_000, true) }
  expect 11_990 <= forecast.daily_yield <= 12_000
}

test "milk that was left behind is still expected, and teaches nothing about the rate" {
  var forecast = Forecast(8_000, 0)
  forecast.record(12 * hour, 1_000, false)
  expect forecast.expected(18 * hour) == 3_000 + 2_000

  forecast.record(18 * hour, 5_000, true)
  expect forecast.daily_yield == 8_000 and forecast.expected(18 * hour) == 0
}

test "a very short interval teaches nothing about the rate" {
  var forecast = Forecast(8_000, 0)
  forecast.record(each(0, hour), 7_000, true)
  expect forecast.daily_yield == 8_000
}

test "the rate is learned from four hours on" {
  (interval, rate) = each((14_399, 8_000), (14_400, 9_000))
  var forecast = Forecast(8_000, 0)
  forecast.record(interval, 2_000, true)
  expect forecast.daily_yield == rate
}

test "an interval of more than a day counts as a day" {
  (grams, rate) = each((12_000, 9_000), (4_000, 7_000))
  var forecast = Forecast(8_000, 0)
  forecast.record(each(86_400, 86_401, 259_200, 400 * day), grams, true)
  expect forecast.daily_yield == rate
}

test "after a long interval too, an unfinished cup and the next milking teach nothing" {
  var forecast = Forecast(8_000, 0)
  forecast.record(259_200, 5_000, false)
  expect forecast.daily_yield == 8_000

  forecast.record(259_200 + 90_000, 12_000, true)
  expect forecast.daily_yield == 8_000

  forecast.record(259_200 + 2 * 90_000, 12_000, true)
  expect forecast.daily_yield == 9_000
}

// **Expected yields, as a client sees them on a whole farm**

// One cow, who has just been cured of a week's mastitis.
fn farm_after_illness() -> Farm {
  var farm = Farm(1, 1)
  set_udder_health(edit farm, "mastitis")
  pass_days(edit farm, 7)
  set_udder_health(edit farm, "healthy")
  farm
}

// Runs the farm, and returns the time, the verdict and the expected yield of each admission.
fn admissions_over(edit farm: Farm, days: Int) -> List<(Int, Text, Int)> {
  seen = farm.journal.last_id
  pass_days(edit farm, days)
  events_after(edit farm, seen)
    .filter(line => field(line, "event") == "admitted")
    .map(line => (number(line, "time"), field(line, "verdict"), number(line, "expected")))
}

test "a cured cow who is milked once a day is expected to give more" {
  var farm = farm_after_illness()
  send_all(edit farm, ["PERMIT 1 86400 0 129600"])
  admissions = admissions_over(edit farm, 30).map(((time, _, expected)) => (time, expected))
  expect admissions[..4]
    == [(683_279, 24_021), (773_188, 27_125), (860_646, 29_363), (950_413, 31_132)]
  expect admissions.last() == (3_132_869, 36_188)
}

test "a cured cow stops being turned away with a full udder" {
  var farm = farm_after_illness()
  send_all(edit farm, ["PERMIT 1 21600 27375 129600"])
  expect admissions_over(edit farm, 4)
    == [(727_647, "overdue", 24_021), (859_134, "overdue", 27_125), (942_165, "due", 28_302)]
}

test "a sick cow who is milked once a day is expected to give less" {
  var farm = Farm(1, 1)
  send_all(edit farm, ["PERMIT 1 86400 0 129600"])
  set_udder_health(edit farm, "mastitis")
  admissions = admissions_over(edit farm, 20).map(((time, _, expected)) => (time, expected))
  expect admissions[..3] == [(71_822, 36_500), (166_447, 33_322), (254_298, 31_875)]
  expect admissions.last() == (1_693_384, 24_610)
}
