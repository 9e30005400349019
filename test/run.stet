// Checks the built server for what a simulation can't show: real sockets, and the largest sizes.
// It's run with the program's path in PROGRAM and a free port in PORT.
import exec
import net
import settings
import tasks
import server/listener

fn ask(edit client: listener.Connection, request: Str, expected_start: Str) -> Text {
  client.send("{request}\n")
  reply = client.read_line(1_000).utf8_lossy()
  if not reply.starts_with(expected_start) { panic("{request} got {reply}") }
  reply
}

fn ask_for_listing(edit client: listener.Connection, request: Str) -> List<Text> {
  count = ask(edit client, request, "OK ")[3..].to_int() else panic("{request} isn't a listing")
  var lines = List<Text>()
  for _ in 0..count { lines.push(client.read_line(1_000).utf8_lossy()) }
  lines
}

// Fetches the whole herd in one second, highest number first. They're blocked meanwhile, so that
// each visit is one event.
fn pass_longest_queue(edit client: listener.Connection) {
  for cow in reverse 1..=1_000 {
    _ = ask(edit client, "BLOCK {cow}", "OK")
    _ = ask(edit client, "FETCH {cow}", "OK")
  }

  _ = ask(edit client, "STATUS", "OK time=0 last_event=0 queue=1000 ")
  _ = ask(edit client, "ADVANCE 21000", "OK")
  events = ask_for_listing(edit client, "EVENTS 0")
  if events.size != 1_000 { panic("some cows didn't pass the gate") }
  for i, event in events {
    if not event.contains(" cow={1_000 - i} ") { panic("a cow jumped the queue: {event}") }
  }

  for cow in 1..=1_000 { _ = ask(edit client, "UNBLOCK {cow}", "OK") }
}

// Holds the whole herd, and runs it until the journal has had to drop its oldest events.
fn run_largest_farm(port: net.Port) {
  socket = net.connect("127.0.0.1", port)
  var client = listener.wrap_outgoing(socket.id(), 60s)
  pass_longest_queue(edit client)
  for cow in 1..=1_000 { _ = ask(edit client, "HOLD {cow}", "OK") }
  for day in 1..=150 {
    _ = ask(edit client, "ADVANCE 86400", "OK time={21_000 + day * 86_400}")
  }

  if not ask(edit client, "STATUS", "OK ").contains(" tank=0 ") {
    panic("held milk is in the tank")
  }

  if ask_for_listing(edit client, "HERD").size != 1_000 { panic("some cows are missing") }
  if ask_for_listing(edit client, "OVERDUE").size < 900 { panic("one stall can't milk so many") }

  events = ask_for_listing(edit client, "EVENTS 0")
  if events.size != 1_000 or events[0].starts_with("id=1 ") { panic("wrong page of events") }
}

fn number(line: Str, key: Str) -> Int {
  line.words().filter_map(word => word.strip_prefix("{key}=")?.to_int()).first()
    else panic("{line} has no {key}")
}

// Lifts every hold. In so large a herd many cups have timed out, so some milk is still held.
fn drain_held_leftovers(port: net.Port) {
  socket = net.connect("127.0.0.1", port)
  var client = listener.wrap_outgoing(socket.id(), 60s)
  for cow in 1..=1_000 { _ = ask(edit client, "UNHOLD {cow}", "OK") }
  _ = ask(edit client, "ADVANCE 3600", "OK")  // This finishes the last milking under a hold.
  before = ask(edit client, "STATUS", "OK ")
  _ = ask(edit client, "ADVANCE 86400", "OK")
  after = ask(edit client, "STATUS", "OK ")
  for place in ["tank", "drain"] {
    if number(after, place) == number(before, place) { panic("no milk went to the {place}") }
  }
}

// Checks that a load's lines add up, and returns them.
fn trace_load(edit client: listener.Connection, load: Int, grams: Int) -> List<Text> {
  lines = ask_for_listing(edit client, "LOAD {load}")
  if lines.sum(line => number(line, "yield")) != grams { panic("load {load} doesn't add up") }
  lines
}

// Fills the largest tank until the stall stops, and then collects more loads than are kept.
fn collect_largest_loads(port: net.Port) {
  socket = net.connect("127.0.0.1", port)
  var client = listener.wrap_outgoing(socket.id(), 60s)
  _ = ask(edit client, "CAPACITY 100000000", "OK")
  for _ in 0..45 { _ = ask(edit client, "ADVANCE 86400", "OK") }

  jar = number(ask(edit client, "STATUS", "OK "), "jar")
  grams = number(ask(edit client, "COLLECT", "OK load=1 "), "yield")
  if not grams <= 100_000_000 < grams + jar { panic("the stall stopped at the wrong level") }
  first = trace_load(edit client, 1, grams)
  if first.size != 1_000 { panic("some cows aren't in the load") }

  // The milking that has waited for each wash makes the next load.
  for load in 2..=1_001 {
    if ask_for_listing(edit client, "LOAD 1") != first { panic("a collected load has changed") }
    while number(ask(edit client, "TANK", "OK "), "level") == 0 {
      _ = ask(edit client, "ADVANCE 1800", "OK")
    }

    _ = trace_load(edit client, load, number(ask(edit client, "COLLECT", "OK "), "yield"))
  }

  _ = ask(edit client, "LOAD 1", "ERR missing")
}

// Gives the whole herd the largest minimum, and runs it for a day. Until 08:00, that's more than
// has been released of the allowance, and a second such portion would be more than all of it.
fn feed_largest_portions(port: net.Port) {
  socket = net.connect("127.0.0.1", port)
  var client = listener.wrap_outgoing(socket.id(), 60s)
  _ = ask(edit client, "CAPACITY 0", "OK")
  now = number(ask(edit client, "STATUS", "OK "), "time")
  _ = ask(edit client, "ADVANCE {86_399 - now % 86_400}", "OK")
  for cow in 1..=1_000 { _ = ask(edit client, "PORTION {cow} 4000", "OK") }
  _ = ask(edit client, "ADVANCE 86400", "OK")

  herd = ask_for_listing(edit client, "HERD")
  if herd.count(line => line.ends_with(" min_portion=4000")) != 1_000 {
    panic("a minimum was lost")
  }

  totals = herd.map(line => number(line, "fed_today"))
  if not totals.has(4_000) { panic("no cow got her minimum") }
  if totals.any(grams => grams is not 0 | 4_000 | 6_000) { panic("a cow got the wrong portion") }
}

fn poll_with_many_clients(port: net.Port) {
  _ = tasks.map_index(100, i => {
    socket = net.connect("127.0.0.1", port)
    var client = listener.wrap_outgoing(socket.id(), 60s)
    _ = ask(edit client, "FEED {i + 1} {i}", "OK")
    _ = ask_for_listing(edit client, "EVENTS 0")
    cow = ask(edit client, "COW {i + 1}", "OK ")
    if not cow.contains(" allowance={i} ") { panic("a change was lost") }
  })
}

// Starts the server with the largest herd, and stops it when the work is done.
fn with_server<E>(port: net.Port, work: fn() fails E) {
  program = Env.get("PROGRAM") else panic("PROGRAM isn't set")
  command =
    exec.any_program(program, ["--listen", "127.0.0.1:{port}", "--cows", "1000", "--speed", "0"])
  :started(server) = exec.start(command, exec.Start { output: :pipe, error: :inherit })
    else panic("the server didn't start")
  if Exec.stream(server, :output)?.next() is none { panic("the server didn't start") }

  work()
  if exec.stop(server, :term, 10s) is not :exited(0) { panic("the server didn't stop cleanly") }
}

// Restarts the server with the same options, many times a second.
fn tell_runs_apart(port: net.Port) {
  var replies = Set<Text>()
  for _ in 0..20 {
    with_server(port, () => {
      socket = net.connect("127.0.0.1", port)
      var client = listener.wrap_outgoing(socket.id(), 60s)
      if not replies.add(ask(edit client, "RUN", "OK run=")) { panic("two starts share a run") }
    })
  }
}

fn main() {
  port = settings.port("PORT") else panic("PORT isn't set")
  tell_runs_apart(port)
  with_server(port, () => {
    run_largest_farm(port)
    drain_held_leftovers(port)
  })

  // A load can only have every cow in it if none of them has held milk.
  with_server(port, () => {
    collect_largest_loads(port)
    feed_largest_portions(port)
    poll_with_many_clients(port)
  })
}
