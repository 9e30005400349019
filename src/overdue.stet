// Raises one alert each time a cow becomes overdue.
import ./cow { Cow }
import ./events { Account, Event, feed_in, milk_in }
import ./units { CowId, Time }

pub type Watch { alerted: Set<CowId> = Set() }

spec fn alerts_for(events: [Event], id: CowId) -> Int {
  events.count(event => event is :overdue(cow, _) and cow == id)
}

pub fn Watch.new() -> Watch { Watch {} }

pub fn Watch.check(edit self, cows: Map<CowId, Cow>, now: Time, edit events: List<Event>) {
  // It remembers who is overdue now, and alerts once for each of those who weren't last time.
  claim every id, cow in cows { @alerted.has(id) == cow.standing(now).is_overdue() }
  claim every id, _ in cows {
    alerts_for(events, id) - alerts_for(old events, id)
      == if @alerted.has(id) and not (old @alerted).has(id) { 1 } else { 0 }
  }

  // It reports nothing else.
  claim every account: Account { milk_in(events, account) == milk_in(old events, account) }
  claim every id: CowId { feed_in(events, id) == feed_in(old events, id) }
  claim (old events).is_prefix_of(events) and every event in events[(old events).size..] {
    event is :overdue(id, elapsed) and cows.get(id) is some(cow) and elapsed == now - cow.emptied_at
  }

  for id, cow in cows {
    invariant every other: CowId {
      if _rest.has(other) { @alerted.has(other) == (old @alerted).has(other) }
    }

    invariant every other: CowId {
      alerts_for(events, other) - alerts_for(old events, other)
        == if @alerted.has(other) and not (old @alerted).has(other) { 1 } else { 0 }
    }

    standing = cow.standing(now)
    if not standing.is_overdue() {
      @alerted.swap_remove(id)
    } else if @alerted.add(id) {
      events.push(:overdue(id, standing.elapsed))
    }
  }
}
