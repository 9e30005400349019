test "the allowance is spread over the day's visits, and starts again at midnight" {
  var ration = Ration()
  expect ration.serve(2 * hour) == 2_500
  expect ration.serve(2 * hour) == 0
  expect ration.serve(10 * hour) == 2_000
  expect ration.serve(18 * hour) == 1_500
  expect ration.serve(day - 1) == 0
  expect ration.eaten_today(day - 1) == 6_000 and ration.eaten_today(day) == 0
  expect ration.serve(day) == 2_000
}

test "missed feed comes in limited portions, and isn't carried into another day" {
  var ration = Ration()
  expect ration.serve(9 * day + 20 * hour) == 4_000
  expect ration.serve(9 * day + 21 * hour) == 2_000
  expect ration.serve(9 * day + 22 * hour) == 0
}

test "changing the allowance doesn't forget what she has eaten" {
  var ration = Ration()
  expect ration.serve(16 * hour) == 4_000
  ration.set_allowance(each(0, 1_000, 4_000))
  expect ration.serve(17 * hour) == 0
  ration.set_allowance(4_500)
  expect ration.serve(18 * hour) == 500
}
