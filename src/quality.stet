// Judges a quarter's milk against what's normal for that quarter of that cow.
import ./cup { Conductivity, Cup, Sample }

// Mastitis makes milk saltier. This much over the quarter's own normal is unusual.
const unusual_percent = 115

pub type Finding = blood | conductivity

pub type Baseline { pub readonly conductivity: Conductivity }

pub fn Baseline.new(conductivity: Conductivity) -> Baseline { Baseline { conductivity } }

// Whether a finding is right for a cup's milk, going by every second in which it flowed.
pub spec fn Baseline.is_right(self, finding: Finding?, samples: [Sample]) -> Bool {
  has_blood = samples.any(sample => sample.grams > 0 and sample.has_blood)
  is_salty =
    samples.any(sample => sample.grams > 0 and 100 * sample.conductivity >= 115 * @conductivity)
  match finding {
    some(:blood) => has_blood
    some(:conductivity) => is_salty and not has_blood
    none => not is_salty and not has_blood
  }
}

// Returns what's unusual about a cup's milk, if anything is.
pub fn Baseline.judge(self, cup: Cup) -> Finding? {
  claim @is_right(result, cup.samples)

  if cup.saw_blood { return :blood }
  peak = try cup.peak_conductivity
  if 100 * peak >= unusual_percent * @conductivity { :conductivity } else { none }
}

// Follows slow changes, such as those over a lactation.
pub fn Baseline.learn(edit self, cup: Cup) {
  // However long she's ill, her milk doesn't come to look normal.
  claim if (old self).judge(cup) is not none { @conductivity == old @conductivity }

  // Normal milk moves it an eighth of the way to that milk's peak.
  claim if (old self).judge(cup) is none {
    @conductivity == (7 * old @conductivity + (cup.peak_conductivity else old @conductivity)) / 8
  }

  if @judge(cup) is none and cup.peak_conductivity is some(peak) {
    @conductivity = (7 * @conductivity + peak) / 8
  }
}
