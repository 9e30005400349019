test "the allowance is spread over the day's visits, and starts again at midnight" {
  var ration = Ration()
  expect ration.serve(2 * hour) == 2_500
  expect ration.serve(2 * hour) == 0
  expect ration.serve(10 * hour) == 2_000
  expect ration.serve(18 * hour) == 1_500
  expect ration.serve(day - 1) == 0
  expect ration.eaten_today(day - 1) == 6_000 and ration.eaten_today(day) == 0
  expect ration.serve(day) == 2_000
}

test "missed feed comes in limited portions, and isn't carried into another day" {
  var ration = Ration()
  expect ration.serve(9 * day + 20 * hour) == 4_000
  expect ration.serve(9 * day + 21 * hour) == 2_000
  expect ration.serve(9 * day + 22 * hour) == 0
}

test "changing the allowance doesn't forget what she has eaten" {
  var ration = Ration()
  expect ration.serve(16 * hour) == 4_000
  ration.set_allowance(each(0, 1_000, 4_000))
  expect ration.serve(17 * hour) == 0
  ration.set_allowance(4_500)
  expect ration.serve(18 * hour) == 500
}

test "a minimum raises a smaller portion, and leaves a larger one alone" {
  (minimum, portion) = each((0, 2_500), (2_499, 2_500), (2_500, 2_500), (2_501, 2_501))
  var ration = Ration()
  ration.set_min_portion(minimum)
  expect ration.serve(2 * hour) == portion and ration.eaten_today(2 * hour) == portion
}

test "what a minimum gives early comes out of her later portions" {
  var ration = Ration()
  ration.set_min_portion(4_000)
  expect ration.serve(0) == 4_000
  ration.set_min_portion(0)
  expect ration.serve(2 * hour) == 0
  expect ration.serve(10 * hour) == 500
  expect ration.serve(16 * hour) == 1_500
}

test "a minimum stops at the day's allowance, and applies again from midnight" {
  midnight = each(0, 1_000_000 * day)
  var ration = Ration()
  ration.set_min_portion(2_500)
  expect ration.serve(midnight) == 2_500
  expect ration.serve(midnight) == 2_500
  expect ration.serve(midnight) == 1_000
  expect ration.serve(midnight + day - 1) == 0
  expect ration.serve(midnight + day) == 2_500
}

test "a minimum above her allowance gives her just the allowance" {
  allowance = each(0, 1, 3_999)
  var ration = Ration()
  ration.set_min_portion(4_000)
  ration.set_allowance(allowance)
  expect ration.serve(0) == allowance
  expect ration.serve(20 * hour) == 0
}

test "a minimum gives nothing while a lowered allowance is overspent" {
  var ration = Ration()
  ration.set_min_portion(3_000)
  expect ration.serve(0) == 3_000
  ration.set_allowance(each(0, 2_999, 3_000))
  expect ration.serve(hour) == 0
  ration.set_allowance(7_000)
  expect ration.serve(hour) == 3_000
}
