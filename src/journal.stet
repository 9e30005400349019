// The latest events, numbered from 1 without gaps so that a poller can tell if it has missed any.
import shared_state { Queue, Visitor }
import ./events { Event }
import ./units { Time }

pub data Entry { id: Size, time: Time, event: Event }

pub type Journal { capacity: Size, entries: Queue<Entry> = Queue(), pub readonly last_id: Size = 0 }

pub fn Journal.new(capacity: Size) -> Journal { Journal { capacity } }

pub fn Journal.visit(edit self, edit visitor: Visitor) { @entries.visit(edit visitor) }

pub fn Journal.add(edit self, time: Time, event: Event) {
  @last_id += 1
  @entries.push_back(Entry { id: @last_id, time, event })
  if @entries.size() > @capacity { @entries.pop_front() }
}

// Returns the oldest entries after `id` that are still kept.
pub fn Journal.after(self, id: Int, limit: Size) -> List<Entry> {
  require id <= @last_id

  dropped = @last_id - @entries.size()
  first = max(id - dropped, 0)
  List.filled_by(
    min(@entries.size() - first, limit),
    i => @entries.get(first + i) else panic("the index is within the queue"),
  )
}
