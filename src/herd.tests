// Compares the queue at the gate with a plain list, which cows join at the back and leave from the
// front. All that the list takes from the herd is when each cow means to wander up.
import ./farm { Farm }
import ./helpers { events_after, field, number, send, send_all }

// In a longer step, a cow could pass the gate and wander back without the list seeing her.
const longest_wait = 1_800

type Wait = Int where 0 <= it <= longest_wait

type Model {
  queue: List<Int> = [],
  ties: Int = 0,  // How often two cows wandered up in the same second.
}

// Returns the time and the number of each cow who is yet to wander up, in the order that they will.
fn Model.wanderers(self, farm: Farm) -> List<(Int, Int)> {
  waiting = Set.of(@queue)
  farm.herd.animals
    .map((id, animal) => (animal.arrives_at, Int(id)))
    .filter(((_, cow)) => not waiting.has(cow))
    .sorted()
}

fn Model.fetch(edit self, edit farm: Farm, cow: Int) {
  @queue.push_unique(cow)
  send_all(edit farm, ["FETCH {cow}"])
  expect number(send(edit farm, "STATUS"), "queue") == @queue.size
}

fn Model.advance(edit self, edit farm: Farm, seconds: Wait) {
  arrivals = @wanderers(farm).filter(((time, _)) => time <= farm.now + seconds)
  for (_, cow) in arrivals { @queue.push(cow) }
  @ties += arrivals.size - Set.of(arrivals.map(((time, _)) => time)).size

  seen = farm.journal.last_id
  send_all(edit farm, ["ADVANCE {seconds}"])
  for line in events_after(edit farm, seen) {
    if field(line, "event") is "admitted" | "released" {
      expect number(line, "cow") == @queue.remove(0)
    }
  }

  expect number(send(edit farm, "STATUS"), "queue") == @queue.size
}

// Stops in the very second that the next cow wanders up, if that's soon.
fn Model.advance_to_wanderer(edit self, edit farm: Farm) {
  (time, _) = @wanderers(farm).first() else return
  @advance(edit farm, min(time - farm.now, longest_wait))
}

type OneOfFive = Int where 1 <= it <= 5
type Step = fetch(OneOfFive) | advance(Wait) | advance_to_wanderer
type Steps = List<Step> where it.size <= 40

test "cows pass the gate in the order that they joined the queue" (seed: Int, steps: Steps) {
  var farm = Farm(5, seed), model = Model {}
  for step in steps {
    match step {
      :fetch(cow) => model.fetch(edit farm, cow)
      :advance(seconds) => model.advance(edit farm, seconds)
      :advance_to_wanderer => model.advance_to_wanderer(edit farm)
    }
  }

  model.advance(edit farm, longest_wait)
}

test "the order holds in a herd so large that cows wander up together, even after being fetched" {
  var farm = Farm(400, 1), model = Model {}, rng = random.new(1)
  for cow in 1..=400 { send_all(edit farm, ["BLOCK {cow}"]) }
  for _ in 0..200 {
    model.advance(edit farm, rng.below(600))
    model.advance_to_wanderer(edit farm)
    for _ in 0..rng.below(8) { model.fetch(edit farm, rng.between(1, 400)) }
  }

  expect model.ties >= 20
}
