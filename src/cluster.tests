import ./cup { CupState, Sample }
import ./farm { Farm }
import ./helpers { events_named, number, send, send_all }

// A teat that misses some attempts, and then gives 10 grams a second until it's empty.
data Teat { milk: Int, misses: Int = 0, kicks_at: Int? = none }

fn Teat.respond(edit self, action: Action) -> Signal {
  match action {
    :rest => :nothing
    :attach => {
      @misses -= 1
      if @misses < 0 { :attached } else { :nothing }
    }
    :draw => {
      if @kicks_at == @milk {
        @kicks_at = none
        return :nothing
      }

      grams = min(@milk, 10)
      @milk -= grams
      :milk(Sample { grams, conductivity: 5_000 })
    }
  }
}

data Run { cluster: Cluster, ended_at: [Int; 4], mishaps: List<(Int, Mishap)> }

fn milk(take teats: [Teat; 4]) -> Run {
  var run = Run { cluster: Cluster(), ended_at: [0; 4], mishaps: [] }, second = 0
  while not run.cluster.has_ended() {
    second += 1
    actions = run.cluster.actions()
    var signals: [Signal; 4] = [:nothing; 4]
    for i in 0..4 { signals[i] = teats[i].respond(actions[i]) }
    for i, mishap in run.cluster.sense(signals) {
      if mishap is some(what) { run.mishaps.push((i, what)) }
      if run.ended_at[i] == 0 and run.cluster.cups[i].state.has_ended { run.ended_at[i] = second }
    }

    expect run.cluster.cups.count(cup => cup.state is :attaching) <= 1
  }

  run
}

fn states(run: Run) -> List<CupState> { run.cluster.cups.map(cup => cup.state) }

const plain: Teat = Teat { milk: 1_000 }

test "each cup comes off ten seconds after its own flow fades" {
  run = milk([Teat { milk: 3_000 }, Teat { milk: 500 }, Teat { milk: 0 }, plain])
  expect run.ended_at == [10 + 300 + 10, 20 + 50 + 10, 30 + 10, 40 + 100 + 10]
  expect run.cluster.cups.map(cup => cup.grams) == [3_000, 500, 0, 1_000]
  expect run.cluster.is_complete() and run.mishaps.is_empty()
}

test "a cup gets three attempts, and the others are milked even if it fails" {
  run = milk([Teat { ..plain, misses: 2 }, Teat { ..plain, misses: 3 }, plain, plain])
  expect states(run) == [:done, :failed, :done, :done]
  expect run.mishaps == [(0, :missed), (0, :missed), (1, :missed), (1, :missed), (1, :missed)]
  expect run.cluster.grams() == 3_000 and not run.cluster.is_complete()
}

test "a kicked cup keeps its milk, and is put back if it has an attempt left" {
  kicker = Teat { ..plain, kicks_at: 600 }
  run = milk([kicker, plain, plain, Teat { ..kicker, misses: 2 }])
  expect states(run) == [:done, :done, :done, :failed]
  expect run.cluster.cups.map(cup => cup.grams) == [1_000, 1_000, 1_000, 400]
  expect run.mishaps.count(((_, mishap)) => mishap is :kicked) == 2
}

test "a cup comes off after fifteen minutes even if milk is still flowing" {
  run = milk([Teat { milk: 99_000 }, plain, plain, plain])
  expect states(run) == [:timed_out, :done, :done, :done]
  expect run.ended_at[0] == 10 + 900
}

test "a kick doesn't give a cup another fifteen minutes" {
  seconds_before_kick = each(0, 1, 600, 899)
  kicker = Teat { milk: 99_000, kicks_at: 99_000 - 10 * seconds_before_kick }
  run = milk([plain, plain, plain, kicker])
  expect states(run) == [:done, :done, :done, :timed_out]
  expect run.cluster.cups[3].grams == 10 * 900
  expect run.ended_at[3] == 40 + 900 + 1 + 10
}

test "a short pause in the flow doesn't take a cup off" {
  var cluster = Cluster()
  for _ in 0..10 { _ = cluster.sense([:attached; 4]) }
  for _ in 0..3 {
    for _ in 0..9 {
      _ = cluster.sense([:milk(Sample { grams: 1, conductivity: 5_000 }); 4])
    }

    _ = cluster.sense([:milk(Sample { grams: 2, conductivity: 5_000 }); 4])
  }

  expect cluster.cups[0].state == :on
}

// **Cups, as a client sees them on a whole farm**

test "STATUS shows each cup while a cow is milked" {
  var farm = Farm(1, 1)
  expect send(edit farm, "STATUS")
    == "OK time=0 last_event=0 queue=0 tank=0 drain=0 bucket=0 state=idle"
  while farm.stall.phase is not :milking(_) { farm.advance(1) }
  farm.advance(5)
  expect send(edit farm, "STATUS")
    .ends_with(" state=milking cow=1 lf=attaching:0 rf=waiting:0 lr=waiting:0 rr=waiting:0")
}

// In so large a herd the cows come in full, and some kick late in a long milking.
test "no milking outlasts a cup's fifteen minutes, twelve attempts and two kicks" {
  var farm = Farm(300, 1)
  send_all(edit farm, ["ADVANCE 86400", "ADVANCE 86400"])
  durations = events_named(edit farm, "milked").map(line => number(line, "duration"))
  longest = durations.max() else panic("no cow was milked")
  expect 900 < longest <= 900 + 12 * 10 + 2
}
