// The whole simulation, which all connections share. A change runs on a draft, so if it fails, the
// farm stays as it was.
import shared_state { SharedState, Visitor }
import ./cow { Cow }
import ./cup { Signal }
import ./events { Event }
import ./herd { Herd, HerdSize }
import ./journal { Journal }
import ./overdue { Watch }
import ./stall { Stall }
import ./units { minute, Seconds, Time }

const events_kept = 100_000

pub shared port Shared = SharedState<Farm>

pub type Farm {
  pub readonly now: Time = 0,
  pub herd: Herd,
  pub stall: Stall,
  pub readonly journal: Journal = Journal(events_kept),
  watch: Watch = Watch(),
}

pub fn Farm.new(size: HerdSize, seed: Int) -> Farm {
  herd = Herd(size, seed)
  cows = herd.animals.map((id, animal) => (id, Cow(animal.history(), animal.filled_at)))
  Farm { herd, stall: Stall(Map.of_pairs(cows)) }
}

fn Farm.visit_tables(edit self, edit visitor: Visitor) { @journal.visit(edit visitor) }

pub fn share(take farm: Farm) -> SharedState<Farm> { shared_state.new(farm, Farm.visit_tables) }

pub fn Farm.advance(edit self, seconds: Seconds) {
  for _ in 0..seconds {
    @now += 1
    var events = List<Event>()
    if @stall.phase is :idle { @open_gate(edit events) } else { @run_stall(edit events) }
    if @now % minute == 0 { @watch.check(@stall.cows, @now, edit events) }
    for event in events { @journal.add(@now, event) }
  }
}

fn Farm.open_gate(edit self, edit events: List<Event>) {
  id = @herd.next_at_gate(@now) else return
  @stall.greet(id, @now, edit events)
  if @stall.phase is :milking(_) { @herd.begin_milking(id, @now) }
}

fn Farm.run_stall(edit self, edit events: List<Event>) {
  signals: [Signal; 4] = if @stall.phase is :milking(visit) {
    @herd.respond(visit.cow, visit.cluster.actions())
  } else {
    [:nothing; 4]
  }

  @stall.tick(signals, @now, edit events)
}
