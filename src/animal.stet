// One made-up animal, as she really is. The robot only learns about her through its sensors.
import random { Rng }
import ./cow { QuarterHistory }
import ./cup { Action, Conductivity, Sample, Signal }
import ./units { day, Grams, hour, map_quarters, minute, Quarter, Seconds, Time }

// Each quarter's share of the udder's milk, in percent. The rear quarters give more.
const shares = [21, 21, 29, 29]

// As a quarter runs dry, it gives this fraction of what's left each second.
const fade_divisor = 25

const shortest_gap = 30 * minute  // Between two visits that she chooses to make.

// The chance that a healthy quarter has developed a trouble by its next milking, unless a caller
// has set its health.
const trouble_chance = 0.002

// What can be wrong with a quarter, and what that does to its yield and its milk's conductivity.
pub table Health | yield_percent: Size | conductivity_percent: Size {
  healthy        | 100                 | 100
  mastitis       | 65                  | 135
  bleeding       | 100                 | 100
  awkward        | 100                 | 100  // No cup can be attached.
}

const troubles: [Health; 3] = [:mastitis, :bleeding, :awkward]

type Gland {
  daily_yield: Grams,
  peak_flow: Grams,  // In one second.
  conductivity: Conductivity,
  health: Health = :healthy,
  is_health_set: Bool = false,  // By a caller.
  recovers_at: Time? = none,    // From a trouble that came by chance.
  milk: Grams = 0,
  seconds_drawn: Seconds = 0,
}
  claim not @is_health_set or @recovers_at is none

pub type Animal {
  glands: [Gland; 4],
  pub readonly filled_at: Time,         // When the milk in her glands was last brought up to date.
  pub readonly arrives_at: Time,        // When she next joins the queue, or when she joined it.
  pub readonly fetch_number: Size = 0,  // The fetch that queued her, or 0 if she comes by herself.
  usual_gap: Seconds,
  miss_chance: F64,  // For each attempt to attach a cup.
  kick_chance: F64,  // For each second that a cup is on.
}
  // A health that a caller has set only changes when it's set again.
  claim every method except [set_health] {
    every quarter: Quarter { @health_as_set(quarter) == (old self).health_as_set(quarter) }
  }

// The health that a quarter really has, or none if it has never been set.
pub spec fn Animal.health_as_set(self, quarter: Quarter) -> Health? {
  gland = @glands[Int(quarter)]
  if gland.is_health_set { gland.health } else { none }
}

pub fn Animal.new(edit rng: Rng) -> Animal {
  (daily_yield, flow) = (rng.between(20_000, 44_000), rng.between(11, 18))
  conductivity = rng.between(4_300, 6_300)
  glands = map_quarters(shares, share => Gland {
    daily_yield: daily_yield * (share + rng.between(-2, 2)) / 100,
    peak_flow: flow + rng.between(-2, 2),
    conductivity: conductivity + rng.between(-150, 150),
  })

  // Most cows are easy to milk, and a few are restless.
  restlessness = rng.float().powi(4)
  usual_gap = rng.between(2 * hour, 6 * hour)
  Animal {
    glands,
    filled_at: -rng.between(0, 9 * hour),
    arrives_at: rng.between(1, usual_gap),
    usual_gap,
    miss_chance: 0.02 + 0.2 * restlessness,
    kick_chance: 0.0003 * restlessness,
  }
}

pub fn Animal.history(self) -> [QuarterHistory; 4] {
  map_quarters(@glands, gland => QuarterHistory {
    daily_yield: gland.daily_yield,
    conductivity: gland.conductivity,
  })
}

// Of two cows, the one with the lower place passes the gate first. A second's wanderers are already
// waiting when its requests are run, so they come first, and then the fetched cows in turn.
pub fn Animal.place(self) -> (Time, Size) { (@arrives_at, @fetch_number) }

pub fn Animal.plan_next_visit(edit self, now: Time, edit rng: Rng) {
  spread = @usual_gap - shortest_gap
  @arrives_at = now + shortest_gap + rng.between(0, spread) + rng.between(0, spread)
  @fetch_number = 0
}

pub fn Animal.fetch(edit self, now: Time, fetch_number: Size) {
  @arrives_at = now
  @fetch_number = fetch_number
}

// A health that's set here lasts until it's changed again.
pub fn Animal.set_health(edit self, quarter: Quarter, health: Health) {
  claim every other: Quarter {
    @health_as_set(other) == if other == quarter { health } else { (old self).health_as_set(other) }
  }

  edit gland = @glands[Int(quarter)]
  gland.health = health
  gland.is_health_set = true
  gland.recovers_at = none
}

// Adds the milk that she has made since her last milking began. A gland holds a day's milk at most.
pub fn Animal.begin_milking(edit self, now: Time, edit rng: Rng) {
  (elapsed, percent) = (now - @filled_at, rng.between(92, 108))
  for edit gland in @glands {
    gland.update_health(now, edit rng)
    made = gland.daily_yield * elapsed / day * percent * gland.health.yield_percent / 10_000
    gland.milk = min(gland.milk + made, gland.daily_yield)
    gland.seconds_drawn = 0
  }

  @filled_at = now
}

// Returns what each cup's sensors see during one second.
pub fn Animal.respond(edit self, actions: [Action; 4], edit rng: Rng) -> [Signal; 4] {
  var signals: [Signal; 4] = [:nothing; 4]
  for i, action in actions {
    signals[i] = match action {
      :rest => :nothing
      :attach if @glands[i].health is :awkward => :nothing
      :attach => if rng.chance(@miss_chance) { :nothing } else { :attached }
      :draw => if rng.chance(@kick_chance) { :nothing } else { :milk(@glands[i].draw(edit rng)) }
    }
  }

  signals
}

fn Gland.update_health(edit self, now: Time, edit rng: Rng) {
  if @recovers_at is some(time) and time <= now {
    @health = :healthy
    @recovers_at = none
  } else if @health is :healthy and rng.chance(trouble_chance) {
    // The chance is drawn first, so that setting a health doesn't shift the rest of a seed's run.
    if @is_health_set { return }
    @health = troubles[rng.below(troubles.size)]
    @recovers_at = now + rng.between(day / 2, 3 * day)
  }
}

// The flow rises as she lets her milk down, levels off, and fades.
fn Gland.draw(edit self, edit rng: Rng) -> Sample {
  @seconds_drawn += 1
  let_down = 3 + @seconds_drawn / 2
  grams = min(min(let_down, @peak_flow), @milk.ceil_div(fade_divisor))
  @milk -= grams
  conductivity = @conductivity * @health.conductivity_percent * rng.between(97, 103) / 10_000
  Sample { grams, conductivity, has_blood: @health is :bleeding }
}
