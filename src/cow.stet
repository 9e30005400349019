// What the robot knows about one cow.
import ./admission { Permission, Standing }
import ./cluster { Cluster }
import ./cup { Conductivity }
import ./feed { Allowance, Portion, Ration }
import ./forecast { Forecast }
import ./quality { Baseline, Finding }
import ./units { Grams, map_quarters, Time }

// What the robot is told about one quarter of a cow when she joins the herd.
pub data QuarterHistory { daily_yield: Grams, conductivity: Conductivity }

// Something that a caller decides about a cow.
pub type Setting =
  | permission(Permission)
  | blocked(Bool)
  | hold(Bool)
  | allowance(Allowance)
  | min_portion(Portion)

pub type Cow {
  permission: Permission = Permission {},
  is_blocked: Bool = false,
  pub readonly is_on_hold: Bool = false,
  pub readonly is_incomplete: Bool = false,
  pub readonly emptied_at: Time,  // When her last complete milking began.
  pub readonly ration: Ration = Ration(),
  pub readonly forecasts: [Forecast; 4],
  pub readonly baselines: [Baseline; 4],

  // Whether each quarter still has milk that a milking under a hold left in it.
  pub readonly has_held_leftovers: [Bool; 4] = [false; 4],
}
  claim every method except [record_milking] { @has_same_past(old self) }
  claim every method except [apply] { @has_same_permission(old self) }

  // Only a quarter that its last cup didn't empty can have held leftovers.
  claim every i in 0..4 {
    not @has_held_leftovers[i] or @forecasts[i].left_behind is not none
  }

// Whether a quarter's last cup failed or timed out.
pub spec fn Cow.is_unfinished(self, quarter: Int) -> Bool {
  @forecasts.get(quarter) is some(forecast) and forecast.left_behind is not none
}

// Whether two records hold the same about her milkings.
pub spec fn Cow.has_same_past(self, other: Cow) -> Bool {
  @is_incomplete == other.is_incomplete
    and @emptied_at == other.emptied_at
    and @forecasts == other.forecasts
    and @baselines == other.baselines
}

// Whether two records say the same about when she may be milked.
pub spec fn Cow.has_same_permission(self, other: Cow) -> Bool {
  @permission == other.permission and @is_blocked == other.is_blocked
}

pub fn Cow.new(history: [QuarterHistory; 4], emptied_at: Time) -> Cow {
  Cow {
    emptied_at,
    forecasts: map_quarters(history, quarter => Forecast(quarter.daily_yield, emptied_at)),
    baselines: map_quarters(history, quarter => Baseline(quarter.conductivity)),
  }
}

pub fn Cow.apply(edit self, setting: Setting) {
  match setting {
    :permission(permission) => @permission = permission
    :blocked(is_blocked) => @is_blocked = is_blocked
    :hold(is_on_hold) => @is_on_hold = is_on_hold
    :allowance(allowance) => @ration.set_allowance(allowance)
    :min_portion(grams) => @ration.set_min_portion(grams)
  }
}

pub fn Cow.standing(self, now: Time) -> Standing {
  claim result.permission == @permission and result.is_blocked == @is_blocked
  claim result.elapsed == now - @emptied_at and result.is_incomplete == @is_incomplete
  claim result.expected_yield == @forecasts.sum(forecast => forecast.milk_at(now))

  Standing {
    permission: @permission,
    is_blocked: @is_blocked,
    is_incomplete: @is_incomplete,
    elapsed: now - @emptied_at,
    expected_yield: @forecasts.sum(forecast => forecast.expected(now)),
  }
}

// Returns her portion for this visit.
pub fn Cow.feed(edit self, now: Time) -> Grams { @ration.serve(now) }

// Returns what's unusual about each quarter's milk.
pub fn Cow.findings(self, cluster: Cluster) -> [Finding?; 4] {
  claim every i in 0..4 { @baselines[i].is_right(result[i], cluster.cups[i].samples) }

  var findings: [Finding?; 4] = [none; 4]
  for i, cup in cluster.cups { findings[i] = @baselines[i].judge(cup) }
  findings
}

// Whether a milking that hasn't been recorded yet took any milk from a quarter with held leftovers.
pub fn Cow.gave_held_leftovers(self, cluster: Cluster) -> Bool {
  claim result == any i in 0..4 { @has_held_leftovers[i] and cluster.cups[i].grams > 0 }

  for i, cup in cluster.cups {
    if @has_held_leftovers[i] and cup.grams > 0 { return true }
  }

  false
}

// Takes in a milking that has just ended.
pub fn Cow.record_milking(edit self, began_at: Time, cluster: Cluster) {
  // She counts as milked only if all four quarters were emptied.
  claim @is_incomplete == cluster.cups.any(cup => cup.state is not :done)
  claim @emptied_at == if @is_incomplete { old @emptied_at } else { began_at }

  // Each quarter's forecast follows its own cup.
  claim every i, cup in cluster.cups {
    @forecasts[i].follows(old @forecasts[i], began_at, cup.grams, cup.state is :done)
  }

  // Only a cup that's done clears a quarter of held leftovers.
  claim every i, cup in cluster.cups {
    @has_held_leftovers[i] == (old @has_held_leftovers[i] and cup.state is not :done)
  }

  // A quarter's normal isn't moved by unusual milk.
  claim every i in 0..4 {
    if (old @baselines[i]).judge(cluster.cups[i]) is not none { @baselines[i] == old @baselines[i] }
  }

  for i, cup in cluster.cups {
    @forecasts[i].record(began_at, cup.grams, cup.state is :done)
    @baselines[i].learn(cup)
    if cup.state is :done { @has_held_leftovers[i] = false }
  }

  @is_incomplete = not cluster.is_complete()
  if not @is_incomplete { @emptied_at = began_at }
}

// Her last milking was under a hold, so what its unfinished cups left in her udder is held too.
pub fn Cow.hold_leftovers(edit self) {
  claim every i in 0..4 { @has_held_leftovers[i] == @is_unfinished(i) }

  for i, forecast in @forecasts {
    if forecast.left_behind is not none { @has_held_leftovers[i] = true }
  }
}
