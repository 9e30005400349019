// What the robot knows about one cow.
import arrays
import ./forecast { Forecast }
import ./units { Grams, Seconds, Time }

// What the robot is told about one quarter of a cow when she joins the herd.
pub data QuarterHistory { daily_yield: Grams }

pub type Cow {
  emptied_at: Time,  // When her last complete milking began.
  forecasts: [Forecast; 4],
}

pub fn Cow.new(history: [QuarterHistory; 4], emptied_at: Time) -> Cow {
  Cow {
    emptied_at,
    forecasts: arrays.map(history, quarter => Forecast(quarter.daily_yield, emptied_at)),
  }
}

// The time since she was last milked completely.
pub fn Cow.elapsed(self, now: Time) -> Seconds { now - @emptied_at }

pub fn Cow.expected_yield(self, now: Time) -> Grams {
  @forecasts.sum(forecast => forecast.expected(now))
}
