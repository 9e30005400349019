// Tests the queue at the gate, on a whole farm.
import ./farm { Farm }
import ./helpers { events_after, events_named, field, number, send, send_all }

// **The model.** It's a plain list, which cows join at the back and leave from the front. All that
// it takes from the herd is when each cow means to wander up.

// In a longer step, a cow could pass the gate and wander back without the list seeing her.
const longest_wait = 1_800

type Wait = Int where 0 <= it <= longest_wait

type Model {
  queue: List<Int> = [],
  ties: Int = 0,  // How often two cows wandered up in the same second.
}

// Returns the time and the number of each cow who is yet to wander up, in the order that they will.
fn Model.wanderers(self, farm: Farm) -> List<(Int, Int)> {
  waiting = Set.of(@queue)
  farm.herd.animals
    .map((id, animal) => (animal.arrives_at, Int(id)))
    .filter(((_, cow)) => not waiting.has(cow))
    .sorted()
}

fn Model.fetch(edit self, edit farm: Farm, cow: Int) {
  @queue.push_unique(cow)
  send_all(edit farm, ["FETCH {cow}"])
  expect number(send(edit farm, "STATUS"), "queue") == @queue.size
}

fn Model.advance(edit self, edit farm: Farm, seconds: Wait) {
  arrivals = @wanderers(farm).filter(((time, _)) => time <= farm.now + seconds)
  for (_, cow) in arrivals { @queue.push(cow) }
  @ties += arrivals.size - Set.of(arrivals.map(((time, _)) => time)).size

  seen = farm.journal.last_id
  send_all(edit farm, ["ADVANCE {seconds}"])
  for line in events_after(edit farm, seen) {
    if field(line, "event") is "admitted" | "released" {
      expect number(line, "cow") == @queue.remove(0)
    }
  }

  expect number(send(edit farm, "STATUS"), "queue") == @queue.size
}

// Stops in the very second that the next cow wanders up, if that's soon.
fn Model.advance_to_wanderer(edit self, edit farm: Farm) {
  (time, _) = @wanderers(farm).first() else return
  @advance(edit farm, min(time - farm.now, longest_wait))
}

type OneOfFive = Int where 1 <= it <= 5
type Step = fetch(OneOfFive) | advance(Wait) | advance_to_wanderer
type Steps = List<Step> where it.size <= 40

test "cows pass the gate in the order that they joined the queue" (seed: Int, steps: Steps) {
  var farm = Farm(5, seed), model = Model {}
  for step in steps {
    match step {
      :fetch(cow) => model.fetch(edit farm, cow)
      :advance(seconds) => model.advance(edit farm, seconds)
      :advance_to_wanderer => model.advance_to_wanderer(edit farm)
    }
  }

  model.advance(edit farm, longest_wait)
}

test "the order holds in a herd so large that cows wander up together, even after being fetched" {
  var farm = Farm(400, 1), model = Model {}, rng = random.new(1)
  for cow in 1..=400 { send_all(edit farm, ["BLOCK {cow}"]) }
  for _ in 0..200 {
    model.advance(edit farm, rng.below(600))
    model.advance_to_wanderer(edit farm)
    for _ in 0..rng.below(8) { model.fetch(edit farm, rng.between(1, 400)) }
  }

  expect model.ties >= 20
}

// **Particular queues, as a client sees them**

// Five blocked cows, so that each visit is one `released` event.
fn blocked_farm() -> Farm {
  var farm = Farm(5, 1)
  for cow in 1..=5 { send_all(edit farm, ["BLOCK {cow}"]) }
  farm
}

// Returns the cow and the time of each of the last events, which must all be releases.
fn last_releases(edit farm: Farm, count: Size) -> List<(Int, Int)> {
  events = events_after(edit farm, farm.journal.last_id - count)
  expect events.all(line => field(line, "event") == "released")
  events.map(line => (number(line, "cow"), number(line, "time")))
}

test "fetched cows come to the gate in the order that they were fetched" {
  var farm = Farm(3, 1)
  send_all(edit farm, ["BLOCK 1", "BLOCK 2", "BLOCK 3", "FETCH 2", "ADVANCE 1"])
  send_all(edit farm, ["FETCH 3", "ADVANCE 1", "FETCH 1", "ADVANCE 1", "FETCH 3"])
  expect send(edit farm, "STATUS").contains(" queue=2 ")
  send_all(edit farm, ["ADVANCE 60"])
  expect events_named(edit farm, "released").map(line => number(line, "cow")) == [2, 3, 1]
}

test "cows who are fetched in the same second keep their order" {
  var farm = blocked_farm()
  send_all(edit farm, ["FETCH 5", "FETCH 3", "FETCH 1", "ADVANCE 60"])
  expect last_releases(edit farm, 3) == [(5, 1), (3, 22), (1, 43)]
}

test "fetching a cow who is already in the queue changes nothing" {
  var farm = blocked_farm(), fetched_once = blocked_farm()
  send_all(edit farm, ["FETCH 5", "FETCH 3", "FETCH 5", "FETCH 1", "FETCH 3"])
  expect send(edit farm, "STATUS").contains(" queue=3 ")
  send_all(edit farm, ["ADVANCE 60"])
  expect last_releases(edit farm, 3) == [(5, 1), (3, 22), (1, 43)]

  send_all(edit fetched_once, ["FETCH 5", "FETCH 3", "FETCH 1", "ADVANCE 60"])
  expect events_after(edit farm, 0) == events_after(edit fetched_once, 0)
}

test "cows who are fetched while the stall is busy keep their order" {
  var farm = blocked_farm()
  send_all(edit farm, ["FETCH 2", "ADVANCE 5", "FETCH 4", "FETCH 1", "ADVANCE 1", "FETCH 3"])
  send_all(edit farm, ["ADVANCE 60"])
  expect last_releases(edit farm, 4) == [(2, 1), (4, 22), (1, 43), (3, 64)]
}

test "fetching the cow who is in the stall queues her again, at the back" {
  var farm = blocked_farm()
  send_all(edit farm, ["FETCH 2", "ADVANCE 5", "FETCH 4", "FETCH 2"])
  status = send(edit farm, "STATUS")
  expect number(status, "queue") == 2 and field(status, "state") == "releasing"
  send_all(edit farm, ["ADVANCE 60"])
  expect last_releases(edit farm, 3) == [(2, 1), (4, 22), (2, 43)]
}

test "a fetched cow is behind one who wandered up in the same second" {
  var farm = Farm(50, 1)
  send_all(edit farm, ["BLOCK 2", "BLOCK 3", "BLOCK 47", "ADVANCE 440", "FETCH 2", "ADVANCE 10"])
  expect send(edit farm, "STATUS").contains(" queue=1 ")  // Cow 47 has just wandered up.
  send_all(edit farm, ["FETCH 3", "ADVANCE 40"])
  expect last_releases(edit farm, 3) == [(2, 441), (47, 462), (3, 483)]
}

test "a fetched cow is ahead of one who wanders up a second later" {
  var farm = Farm(50, 1)
  send_all(edit farm, ["BLOCK 2", "BLOCK 49", "BLOCK 47", "ADVANCE 440", "FETCH 2", "ADVANCE 9"])
  send_all(edit farm, ["FETCH 49", "ADVANCE 41"])
  expect last_releases(edit farm, 3) == [(2, 441), (49, 462), (47, 483)]
}
