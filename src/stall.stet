// The robot: it takes one cow at a time, and keeps the records of all of them.
import arrays
import ./cluster { Cluster }
import ./cow { Cow, Setting }
import ./cup { Signal }
import ./events { Event, Milking }
import ./units { CowId, Grams, Quarter, Seconds, Time }

// How long a released cow takes to walk through.
const release_seconds = 20

pub data Visit { cow: CowId, began_at: Time, cluster: Cluster }

pub type Phase = idle | releasing(seconds_left: Seconds) | milking(Visit)

pub type Stall {
  pub readonly cows: Map<CowId, Cow>,
  pub readonly phase: Phase = :idle,
  pub readonly tank: Grams = 0,
}

pub fn Stall.new(take cows: Map<CowId, Cow>) -> Stall { Stall { cows } }

pub fn Stall.apply(edit self, id: CowId, setting: Setting) {
  edit cow = @cows.get(id) else panic("the cow isn't in the herd")
  cow.apply(setting)
}

// Admits or releases the cow at the gate.
pub fn Stall.greet(edit self, id: CowId, now: Time, edit events: List<Event>) {
  require @phase is :idle

  // She's milked exactly when her own record says that she should be.
  claim (@phase is :milking(visit) and visit.cow == id)
    == ((old @cows).get(id) is some(cow) and cow.standing(now).verdict().admits)

  edit cow = @cows.get(id) else panic("the cow isn't in the herd")
  standing = cow.standing(now)
  verdict = standing.verdict()
  if not verdict.admits {
    events.push(:released(id, verdict))
    @phase = :releasing(release_seconds)
    return
  }

  events.push(:admitted(id, verdict, standing.expected_yield))
  @phase = :milking(Visit { cow: id, began_at: now, cluster: Cluster() })
}

// Takes in the second that ends at `now`. The signals only matter during a milking.
pub fn Stall.tick(edit self, signals: [Signal; 4], now: Time, edit events: List<Event>) {
  match @phase {
    :idle => {}
    :releasing(left) => @phase = if left > 1 { :releasing(left - 1) } else { :idle }
    :milking(before) => {
      visit = Visit { ..before, cluster: sense(before, signals, edit events) }
      if not visit.cluster.has_ended() {
        @phase = :milking(visit)
        return
      }

      edit cow = @cows.get(visit.cow) else panic("only a cow of the herd is admitted")
      cow.record_milking(visit.began_at, visit.cluster)
      @tank += visit.cluster.grams()
      events.push(:milked(report(visit, now)))
      @phase = :idle
    }
  }
}

// Returns the cluster one second later, and reports what happened to its cups.
fn sense(visit: Visit, signals: [Signal; 4], edit events: List<Event>) -> Cluster {
  var cluster = visit.cluster
  for i, mishap in cluster.sense(signals) {
    (quarter, cup) = (Quarter.all[i], cluster.cups[i])
    if mishap is some(what) { events.push(:mishap(visit.cow, quarter, what, cup.attempts)) }
    if cup.state.has_ended and not visit.cluster.cups[i].state.has_ended {
      events.push(:cup_ended(visit.cow, quarter, cup.state, cup.grams))
    }
  }

  cluster
}

fn report(visit: Visit, now: Time) -> Milking {
  Milking {
    cow: visit.cow,
    yields: arrays.map(visit.cluster.cups, cup => cup.grams),
    duration: now - visit.began_at,
    is_complete: visit.cluster.is_complete(),
  }
}
