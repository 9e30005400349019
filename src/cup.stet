// One teat cup during one milking. It knows nothing of the other three.
import ./units { Grams, minute, Seconds }

const attach_seconds = 10
const max_attempts = 3

// The flow has faded once it has been under this many grams a second for this long.
const fade_flow = 2
const fade_seconds = 10

// A cup comes off after this long in all, even if milk is still flowing, to spare the teat.
const max_seconds_on = 15 * minute

// What the robot does with a cup in one second.
pub type Action = rest | attach | draw

// What the cup's sensors report for that second. After `attach` or `draw`, `nothing` means that the
// cup isn't on the teat.
pub type Signal = nothing | attached | milk(Sample)
pub data Sample { grams: Grams, conductivity: Conductivity, has_blood: Bool = false }

// In microsiemens per centimeter.
pub type Conductivity = Size

// Only a cup that ends as `done` has emptied its quarter.
pub table CupState | has_ended: Bool {
  waiting          | false
  attaching        | false
  on               | false
  done             | true
  failed           | true
  timed_out        | true
}

pub type Mishap = missed | kicked

pub type Cup {
  pub readonly state: CupState = :waiting,
  pub readonly attempts: Size = 0,
  pub readonly grams: Grams = 0,
  pub readonly peak_conductivity: Conductivity? = none,
  pub readonly saw_blood: Bool = false,
  seconds_attaching: Seconds = 0,  // In this attempt.
  seconds_on: Seconds = 0,  // In all its attempts.
  pub readonly low_seconds: Seconds = 0,  // How long the flow has been low without a break.
  pub readonly samples: ProofOnly<List<Sample>> = proof_only([]),  // One for each second on.
}
  // Its readings sum up every second in which milk flowed, even before a kick.
  claim @grams == @samples.sum(sample => sample.grams)
  claim @saw_blood == @samples.any(sample => sample.grams > 0 and sample.has_blood)
  claim every sample in @samples {
    sample.grams == 0 or (@peak_conductivity is some(peak) and sample.conductivity <= peak)
  }
  claim if @peak_conductivity is some(peak) {
    @samples.any(sample => sample.grams > 0 and sample.conductivity == peak)
  }

  // A quarter is only taken for empty if its last ten seconds really were low.
  claim @state is not :done or @low_seconds == 10
  claim 0 <= @low_seconds <= @samples.size and (@low_seconds < 10 or @state is :done)
  claim every i, sample in @samples { i < @samples.size - @low_seconds or sample.grams < 2 }

  // It gets three attempts, and milks the teat for 15 minutes at most, over all of them.
  claim @attempts <= 3 and (@state is not :waiting or @attempts < 3)
  claim @seconds_on == @samples.size
  claim @samples.size < 900 or (@samples.size == 900 and @state.has_ended)

// What its samples should be one second later.
pub spec fn Cup.samples_after(self, signal: Signal) -> [Sample] {
  if @state is :on and signal is :milk(sample) { @samples + [sample] } else { @samples }
}

pub fn Cup.new() -> Cup { Cup {} }

pub fn Cup.action(self) -> Action {
  match @state {
    :attaching => if @seconds_attaching == attach_seconds - 1 { :attach } else { :rest }
    :on => :draw
    :waiting | :done | :failed | :timed_out => :rest
  }
}

// The arm starts to look for the teat.
pub fn Cup.begin_attaching(edit self) {
  require @state is :waiting

  @enter(:attaching)
  @attempts += 1
}

// Takes in one second.
pub fn Cup.sense(edit self, signal: Signal) -> Mishap? {
  claim @samples == (old self).samples_after(signal)

  // A cup is done exactly when its flow has been low for long enough, and it counts all its milk.
  claim if old @state is :on and signal is :milk(sample) {
    @grams == old @grams + sample.grams
      and @low_seconds == (if sample.grams < 2 { old @low_seconds + 1 } else { 0 })
      and (@state is :done) == (@low_seconds >= 10)
  }

  // It's never pulled off a teat whose flow hasn't faded, until the time limit.
  claim if old @state is :on and signal is :milk(_) {
    @state is :on | :done or (@state is :timed_out and @samples.size == 900)
  }

  // Nor does it time out early.
  claim if @state is :timed_out and old @state is not :timed_out { @samples.size == 900 }

  // A quarter is never taken for empty unless its flow was measured.
  claim if @state is :done {
    old @state is :done or (old @state is :on and signal is :milk(_))
  }

  match (@action(), signal) {
    (:rest, _) => if @state is :attaching { @seconds_attaching += 1 }
    (:attach, :attached) => @enter(:on)
    (:attach, _) => return @retry(:missed)
    (:draw, :milk(sample)) => @draw(sample)
    (:draw, _) => return @retry(:kicked)
  }

  none
}

fn Cup.enter(edit self, state: CupState) {
  require not @state.has_ended and state is not :done
  require state is not :waiting or @attempts < max_attempts

  @state = state
  @seconds_attaching = 0
  @low_seconds = 0
}

fn Cup.retry(edit self, mishap: Mishap) -> Mishap {
  require not @state.has_ended

  @enter(if @attempts < max_attempts { :waiting } else { :failed })
  mishap
}

fn Cup.draw(edit self, sample: Sample) {
  require @state is :on

  @samples = proof_only(@samples + [sample])
  if sample.grams > 0 {
    @grams += sample.grams
    @peak_conductivity = max(@peak_conductivity else 0, sample.conductivity)
    @saw_blood = @saw_blood or sample.has_blood
  }

  @seconds_on += 1
  @low_seconds = if sample.grams < fade_flow { @low_seconds + 1 } else { 0 }
  if @low_seconds >= fade_seconds {
    @state = :done
  } else if @seconds_on >= max_seconds_on {
    @state = :timed_out
  }
}
