// The four cups of one milking, and the single arm that attaches them.
import ./cup { Action, Cup, Mishap, Signal }
import ./units { Grams, map_quarters }

pub type Cluster { pub readonly cups: [Cup; 4] }

pub fn Cluster.new() -> Cluster { Cluster { cups: [Cup(); 4] } }

pub fn Cluster.actions(self) -> [Action; 4] { map_quarters(@cups, cup => cup.action()) }

pub fn Cluster.has_ended(self) -> Bool { @cups.all(cup => cup.state.has_ended) }

pub fn Cluster.is_complete(self) -> Bool { @cups.all(cup => cup.state is :done) }

pub fn Cluster.grams(self) -> Grams { @cups.sum(cup => cup.grams) }

// What the whole cluster should be one second later.
pub spec fn Cluster.after_sensing(self, signals: [Signal; 4]) -> Cluster {
  var after = self
  _ = after.sense(signals)
  after
}

// Takes in one second, and returns what went wrong with each cup.
pub fn Cluster.sense(edit self, signals: [Signal; 4]) -> [Mishap?; 4] {
  claim every i in 0..4 { @cups[i].samples == (old @cups[i]).samples_after(signals[i]) }

  // While a cup is milking, what happens to it depends on its own signal alone.
  claim every i in 0..4 {
    if old @cups[i].state is :on { @cups[i] == cup_after_sensing(old @cups[i], signals[i]) }
  }

  @move_arm()
  var mishaps: [Mishap?; 4] = [none; 4]
  for i in 0..4 { mishaps[i] = @cups[i].sense(signals[i]) }
  mishaps
}

// What a cup would be one second later if it were by itself, with no arm and no other cups.
spec fn cup_after_sensing(cup: Cup, signal: Signal) -> Cup {
  var after = cup
  _ = after.sense(signal)
  after
}

// The arm turns to the first waiting cup as soon as it's free.
fn Cluster.move_arm(edit self) {
  if @cups.any(cup => cup.state is :attaching) { return }
  if @cups.find_where(cup => cup.state is :waiting) is some(i) { @cups[i].begin_attaching() }
}
