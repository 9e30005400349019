// The latest events, numbered from 1 without gaps so that a poller can tell if it has missed any.
import shared_state { Queue, Visitor }
import ./events { Account, Event, feed_in, milk_in }
import ./units { CowId, Time }

pub data Entry { id: Size, time: Time, event: Event }

pub type Journal {
  capacity: Size,
  entries: Queue<Entry> = Queue(),
  pub readonly last_id: Size = 0,
  pub readonly history: ProofOnly<List<Entry>> = proof_only([]),  // Even those that were dropped.
}

// All the milk that has ever been reported for an account.
pub spec fn Journal.milk_for(self, account: Account) -> Int {
  @history.sum(entry => entry.event.milk_for(account))
}

// All the feed that has been reported for a cow on one day.
pub spec fn Journal.feed_for(self, id: CowId, date: Int) -> Int {
  @history.sum(entry => if entry.time / 86_400 == date { entry.event.feed_for(id) } else { 0 })
}

pub fn Journal.new(capacity: Size) -> Journal { Journal { capacity } }

pub fn Journal.visit(edit self, edit visitor: Visitor) { @entries.visit(edit visitor) }

pub fn Journal.add(edit self, time: Time, event: Event) {
  @last_id += 1
  entry = Entry { id: @last_id, time, event }
  @history = proof_only(@history + [entry])
  @entries.push_back(entry)
  if @entries.size() > @capacity { @entries.pop_front() }
}

pub fn Journal.add_all(edit self, time: Time, events: [Event]) {
  claim every entry in @history {
    (old @history).has(entry) or (entry.time == time and events.has(entry.event))
  }

  claim every account: Account {
    @milk_for(account) == (old self).milk_for(account) + milk_in(events, account)
  }

  claim every id: CowId, date: Int {
    @feed_for(id, date) - (old self).feed_for(id, date)
      == if time / 86_400 == date { feed_in(events, id) } else { 0 }
  }

  for event in events { @add(time, event) }
}

// Returns the oldest entries after `id` that are still kept.
pub fn Journal.after(self, id: Int, limit: Size) -> List<Entry> {
  require id <= @last_id

  dropped = @last_id - @entries.size()
  first = max(id - dropped, 0)
  List.filled_by(
    min(@entries.size() - first, limit),
    i => @entries.get(first + i) else panic("the index is within the queue"),
  )
}
