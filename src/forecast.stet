// The robot's estimate of the milk in one quarter of an udder.
import ./units { day, Grams, hour, Time }

// A shorter interval gives too little milk to say much about the rate.
const min_learning_interval = 4 * hour

pub type Forecast {
  pub readonly daily_yield: Grams,
  pub readonly milked_at: Time,
  pub readonly left_behind: Grams? = none,  // What an unfinished milking is thought to have left.
}

pub fn Forecast.new(daily_yield: Grams, milked_at: Time) -> Forecast {
  Forecast { daily_yield, milked_at }
}

pub spec fn Forecast.milk_at(self, now: Int) -> Int {
  made = @daily_yield * (now - @milked_at) / 86_400
  min(made + (@left_behind else 0), @daily_yield)
}

// Whether this is an earlier forecast, once it has taken in a milking that began at `now`.
pub spec fn Forecast.follows(
  self,
  earlier: Forecast,
  now: Int,
  grams: Int,
  was_emptied: Bool,
) -> Bool {
  interval = now - earlier.milked_at
  is_learning = was_emptied and earlier.left_behind is none and interval >= 4 * 3_600
  rate = if not is_learning {
    earlier.daily_yield
  } else if interval > 86_400 {
    grams
  } else {
    grams * 86_400 / interval
  }

  @milked_at == now
    and @daily_yield == (3 * earlier.daily_yield + rate) / 4
    and (@left_behind is none) == was_emptied
    and (was_emptied or @left_behind == max(earlier.milk_at(now) - grams, 0))
}

// A quarter fills at a steady rate, and is full when it holds a day's milk.
pub fn Forecast.expected(self, now: Time) -> Grams {
  claim result == @milk_at(now)

  // A cow who waits is never thought to have less, and after a day she's thought to be full.
  claim every later: Time { later < now or result <= @milk_at(later) }
  claim result <= @daily_yield and (now - @milked_at < 86_400 or result == @daily_yield)

  min((@left_behind else 0) + @daily_yield * (now - @milked_at) / day, @daily_yield)
}

// Takes in a milking that began at `now`. The rate is only learned between two that emptied the
// quarter, so a failed cup doesn't make a cow look dry.
pub fn Forecast.record(edit self, now: Time, grams: Grams, was_emptied: Bool) {
  claim @follows(old self, now, grams, was_emptied)

  // Milk that the robot failed to take is still expected, and none that it took.
  claim @milk_at(now) == if was_emptied { 0 } else { max((old self).milk_at(now) - grams, 0) }

  // The estimate never goes stale. However long she waited, the same wait is next expected to give
  // a quarter of the way from what was expected to what she gave, to within two grams.
  spec wait = now - old @milked_at
  claim if was_emptied and old @left_behind is none and wait >= 4 * 3_600 {
    before = (old self).milk_at(now)
    (4 * (@milk_at(now + wait) - before) - (grams - before)).abs() <= 4 * 2
  }

  interval = min(now - @milked_at, day)  // A full quarter makes no more milk.
  if was_emptied and @left_behind is none and interval >= min_learning_interval {
    @daily_yield = (3 * @daily_yield + grams * day / interval) / 4
  }

  // She may have given more than was expected.
  @left_behind = if was_emptied { none } else { max(@expected(now) - grams, 0) }
  @milked_at = now
}
