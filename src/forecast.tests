test "a quarter fills steadily for a day" {
  forecast = Forecast(8_000, -day / 4)
  expect forecast.expected(-day / 4) == 0
  expect forecast.expected(0) == 2_000
  expect forecast.expected(400 * day) == 8_000
}

test "the forecast moves toward what she really gives" {
  var forecast = Forecast(8_000, 0)
  forecast.record(12 * hour, 6_000, true)
  expect forecast.daily_yield == 9_000

  for milking in 2..30 { forecast.record(milking * 12 * hour, 6_000, true) }
  expect 11_990 <= forecast.daily_yield <= 12_000
}

test "milk that was left behind is still expected, and teaches nothing about the rate" {
  var forecast = Forecast(8_000, 0)
  forecast.record(12 * hour, 1_000, false)
  expect forecast.expected(18 * hour) == 3_000 + 2_000

  forecast.record(18 * hour, 5_000, true)
  expect forecast.daily_yield == 8_000 and forecast.expected(18 * hour) == 0
}

test "a very short interval teaches nothing about the rate" {
  var forecast = Forecast(8_000, 0)
  forecast.record(each(0, hour), 7_000, true)
  expect forecast.daily_yield == 8_000
}

test "the rate is learned from four hours on" {
  (interval, rate) = each((14_399, 8_000), (14_400, 9_000))
  var forecast = Forecast(8_000, 0)
  forecast.record(interval, 2_000, true)
  expect forecast.daily_yield == rate
}

test "an interval of more than a day counts as a day" {
  (grams, rate) = each((12_000, 9_000), (4_000, 7_000))
  var forecast = Forecast(8_000, 0)
  forecast.record(each(86_400, 86_401, 259_200, 400 * day), grams, true)
  expect forecast.daily_yield == rate
}

test "after a long interval too, an unfinished cup and the next milking teach nothing" {
  var forecast = Forecast(8_000, 0)
  forecast.record(259_200, 5_000, false)
  expect forecast.daily_yield == 8_000

  forecast.record(259_200 + 90_000, 12_000, true)
  expect forecast.daily_yield == 8_000

  forecast.record(259_200 + 2 * 90_000, 12_000, true)
  expect forecast.daily_yield == 9_000
}
