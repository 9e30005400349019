// The robot's estimate of the milk in one quarter of an udder.
import ./units { day, Grams, Time }

pub type Forecast { daily_yield: Grams, milked_at: Time }

pub fn Forecast.new(daily_yield: Grams, milked_at: Time) -> Forecast {
  Forecast { daily_yield, milked_at }
}

// A quarter fills at a steady rate, and is full when it holds a day's milk.
pub fn Forecast.expected(self, now: Time) -> Grams {
  min(@daily_yield * (now - @milked_at) / day, @daily_yield)
}

test "a quarter fills steadily for a day" {
  forecast = Forecast(8_000, -day / 4)
  expect forecast.expected(-day / 4) == 0
  expect forecast.expected(0) == 2_000
  expect forecast.expected(400 * day) == 8_000
}
