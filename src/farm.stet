// The whole simulation, which all connections share. A change runs on a draft, so if it fails, the
// farm stays as it was.
import shared_state { SharedState, Visitor }
import ./cow { Cow, Setting }
import ./cup { Signal }
import ./events { Account, Event, feed_in, milk_in }
import ./herd { Herd, HerdSize, is_ahead, is_waiting, keeps_place, keeps_set_health }
import ./journal { Journal }
import ./load { Load }
import ./overdue { Watch }
import ./stall { eaten_on, is_on_hold, milk_at, Stall }
import ./tank { Capacity, Tank }
import ./units { CowId, minute, Seconds, Time }

const events_kept = 100_000

pub shared port Shared = SharedState<Farm>

pub type Farm {
  pub readonly now: Time = 0,
  pub herd: Herd,
  pub readonly stall: Stall,
  pub readonly tank: Tank = Tank(),
  pub readonly journal: Journal = Journal(events_kept),
  watch: Watch = Watch(),
}
  // **Holds.** Nothing but a setting begins or ends one, so the clock never does.
  claim every method except [apply] {
    every id: CowId {
      is_on_hold(@stall.cows, id) == is_on_hold(old @stall.cows, id)
    }
  }

  // While a cow is on hold, none of her milk is added to any load.
  claim every method {
    every id: CowId {
      if is_on_hold(old @stall.cows, id) { @tank.milk_from(id) == (old @tank).milk_from(id) }
    }
  }

  // **The tank.** Its loads add up to all that it has been sent. A collected one never changes.
  claim @stall.totals.tank == @tank.history.sum(load => load.grams) + @tank.load.grams
  claim every method except [collect] { identical(@tank.history, old @tank.history) }
  claim every method except [set_capacity] { @tank.capacity == old @tank.capacity }

  // It's being washed for the 1,800 seconds after a collection, and never for longer.
  claim every entry in @journal.history {
    if entry.event is :collected(_, _) and @now < entry.time + 1_800 {
      @tank.wash_ends_at == entry.time + 1_800
    }
  }
  claim if @tank.wash_ends_at is some(time) { @now < time <= @now + 1_800 }

  // **The reports add up** to the milk at each destination, to each cow's milk in the jar and in
  // the loads, and to what each cow ate on each day.
  claim every account: Account {
    @journal.milk_for(account) == milk_at(@stall, @tank, account)
  }
  claim every id: CowId, date: Int {
    @journal.feed_for(id, date) == eaten_on(@stall.cows, id, date)
  }

  // **Rinsing.** No cow passes the gate in the 180 seconds after milk was diverted.
  claim every diverted in @journal.history {
    every visit in @journal.history {
      if diverted.event.is_diversion() and visit.event.is_passage() {
        visit.time < diverted.time or visit.time > diverted.time + 180
      }
    }
  }

  // That's because the stall's countdown keeps pace with the clock.
  claim every entry in @journal.history {
    entry.time <= @now
      and if entry.event.is_diversion() and @now < entry.time + 180 {
        @stall.phase is :rinsing(left) and left == entry.time + 180 - @now
      }
  }

pub fn Farm.new(size: HerdSize, seed: Int) -> Farm {
  herd = Herd(size, seed)
  cows = herd.animals.map((id, animal) => (id, Cow(animal.history(), animal.filled_at)))
  Farm { herd, stall: Stall(Map.of_pairs(cows)) }
}

fn Farm.visit_tables(edit self, edit visitor: Visitor) { @journal.visit(edit visitor) }

pub fn share(take farm: Farm) -> SharedState<Farm> { shared_state.new(farm, Farm.visit_tables) }

pub fn Farm.apply(edit self, id: CowId, setting: Setting) { @stall.apply(id, setting) }

pub fn Farm.set_capacity(edit self, capacity: Capacity) -> Bool { @tank.set_capacity(capacity) }

// Returns the load that the tanker takes, or none if the tank is empty.
pub fn Farm.collect(edit self) -> Load? {
  claim (result is none) == (old @tank.load.grams == 0)
  claim if result is some(load) {
    identical(load, old @tank.load)
      and identical(@tank.history, old @tank.history + [load])
      and @journal.history.last() is some(entry)
      and entry.time == @now
      and entry.event == :collected(load.number, load.grams)
  } else {
    identical(self, old self)
  }

  load = try @tank.collect(@now)
  @journal.add(@now, :collected(load.number, load.grams))
  load
}

pub fn Farm.advance(edit self, seconds: Seconds) {
  // The clock never changes a health that a caller has set.
  claim keeps_set_health(old @herd.animals, @herd.animals)

  for _ in 0..seconds { @pass_second() }
}

// As a call, this costs a tenth more.
inline fn Farm.pass_second(edit self) {
  // Milk doesn't wait through a second in which it could have been sent.
  claim if @stall.phase is :stopped(jar) { not jar.is_under_hold and not @tank.can_take(jar.grams) }
  claim keeps_set_health(old @herd.animals, @herd.animals)

  @now += 1
  if @tank.finish_wash(@now) { @journal.add(@now, :washed) }

  var events = List<Event>()
  if @stall.phase is :idle {
    open_gate(edit @stall, edit @herd, @now, edit events)
  } else {
    run_stall(edit @stall, edit @tank, edit @herd, @now, edit events)
  }

  if @now % minute == 0 { @watch.check(@stall.cows, @now, edit events) }

  // The steps below lead the prover to Farm's claims. Without them, the proof takes minutes.

  // The clock begins no wash.
  prove every event in events { event is not :collected(_, _) }

  // A rinse keeps the gate shut, since only an idle stall opens it.
  prove every event in events { not event.is_passage() or old @stall.phase is :idle }

  // Every diversion begins a full rinse.
  prove every event in events {
    not event.is_diversion()
      or (old @stall.phase is :milking(_) | :stopped(_) and @stall.phase is :rinsing(180))
  }

  // This second's events account for all the feed and the milk that moved in it.
  prove accounts_for_feed(events, old @stall, @stall, @now)
  prove every account: Account {
    milk_in(events, account)
      == milk_at(@stall, @tank, account) - milk_at(old @stall, old @tank, account)
  }

  @journal.add_all(@now, events)
}

// Whether a second's events report just the feed that was eaten in it.
spec fn accounts_for_feed(events: [Event], before: Stall, after: Stall, now: Time) -> Bool {
  every id: CowId, date: Int {
    eaten_on(after.cows, id, date) - eaten_on(before.cows, id, date)
      == if date == now / 86_400 { feed_in(events, id) } else { 0 }
  }
}

fn open_gate(edit stall: Stall, edit herd: Herd, now: Time, edit events: List<Event>) {
  proved require stall.phase is :idle
  claim if (old events).is_empty() { accounts_for_feed(events, old stall, stall, now) }
  claim if (old events).is_empty() {
    every account: Account { milk_in(events, account) == 0 }
  }

  claim stall.totals == (old stall).totals and stall.phase is not :stopped(_)
  claim keeps_set_health((old herd).animals, herd.animals)

  // **The queue.** The cow who is reported is the one at the front, and only she leaves the queue.
  // If nobody is reported, nobody was waiting.
  spec before = (old herd).animals
  claim if (old events).is_empty() {
    match events.last() {
      some(:admitted(id, _, _, _) | :released(id, _)) => is_waiting(before, id, now)
        and not is_waiting(herd.animals, id, now)
        and every other: CowId {
          not is_ahead(before, other, id)
            and (other == id or keeps_place(before, herd.animals, other))
        }
      else => every id: CowId {
        not is_waiting(before, id, now) and keeps_place(before, herd.animals, id)
      }
    }
  }

  id = herd.next_at_gate(now) else return
  stall.greet(id, now, edit events)
  if stall.phase is :milking(_) { herd.begin_milking(id, now) }
}

fn run_stall(
  edit stall: Stall,
  edit tank: Tank,
  edit herd: Herd,
  now: Time,
  edit events: List<Event>,
) {
  claim if (old events).is_empty() { accounts_for_feed(events, old stall, stall, now) }
  claim if (old events).is_empty() {
    every account: Account {
      milk_in(events, account)
        == milk_at(stall, tank, account) - milk_at(old stall, old tank, account)
    }
  }

  claim tank.wash_ends_at == (old tank).wash_ends_at
  claim every id: CowId { keeps_place((old herd).animals, herd.animals, id) }
  claim keeps_set_health((old herd).animals, herd.animals)

  signals: [Signal; 4] = if stall.phase is :milking(visit) {
    herd.respond(visit.cow, visit.cluster.actions())
  } else {
    [:nothing; 4]
  }

  stall.tick(signals, now, edit tank, edit events)
}
