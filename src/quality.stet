// Judges a quarter's milk against what's normal for that quarter of that cow.
import ./cup { Conductivity, Cup }

// Mastitis makes milk saltier. This much over the quarter's own normal is unusual.
const unusual_percent = 115

pub type Finding = blood | conductivity

pub type Baseline { pub readonly conductivity: Conductivity }

pub fn Baseline.new(conductivity: Conductivity) -> Baseline { Baseline { conductivity } }

// Returns what's unusual about a cup's milk, if anything is.
pub fn Baseline.judge(self, cup: Cup) -> Finding? {
  if cup.saw_blood { return :blood }
  peak = try cup.peak_conductivity
  if 100 * peak >= unusual_percent * @conductivity { :conductivity } else { none }
}

// Follows slow changes, such as those over a lactation.
pub fn Baseline.learn(edit self, cup: Cup) {
  // However long she's ill, her milk doesn't come to look normal.
  claim if (old self).judge(cup) is not none { @conductivity == old @conductivity }

  if @judge(cup) is none and cup.peak_conductivity is some(peak) {
    @conductivity = (7 * @conductivity + peak) / 8
  }
}
