// Raises one alert each time a cow becomes overdue.
import ./cow { Cow }
import ./events { Event }
import ./units { CowId, Time }

pub type Watch { alerted: Set<CowId> = Set() }

pub fn Watch.new() -> Watch { Watch {} }

pub fn Watch.check(edit self, cows: Map<CowId, Cow>, now: Time, edit events: List<Event>) {
  for id, cow in cows {
    standing = cow.standing(now)
    if not standing.is_overdue() {
      @alerted.swap_remove(id)
    } else if @alerted.add(id) {
      events.push(:overdue(id, standing.elapsed))
    }
  }
}
