// The robot's estimate of the milk in one quarter of an udder.
import ./units { day, Grams, hour, Time }

// A shorter interval gives too little milk to say much about the rate.
const min_learning_interval = 4 * hour

pub type Forecast {
  daily_yield: Grams,
  milked_at: Time,
  left_behind: Grams? = none,  // What an unfinished milking is thought to have left.
}

pub fn Forecast.new(daily_yield: Grams, milked_at: Time) -> Forecast {
  Forecast { daily_yield, milked_at }
}

// A quarter fills at a steady rate, and is full when it holds a day's milk.
pub fn Forecast.expected(self, now: Time) -> Grams {
  min((@left_behind else 0) + @daily_yield * (now - @milked_at) / day, @daily_yield)
}

// Takes in a milking that began at `now`. The rate is only learned between two that emptied the
// quarter, so a failed cup doesn't make a cow look dry.
pub fn Forecast.record(edit self, now: Time, grams: Grams, was_emptied: Bool) {
  interval = now - @milked_at
  if was_emptied and @left_behind is none and min_learning_interval <= interval <= day {
    @daily_yield = (3 * @daily_yield + grams * day / interval) / 4
  }

  // She may have given more than was expected.
  @left_behind = if was_emptied { none } else { max(@expected(now) - grams, 0) }
  @milked_at = now
}
