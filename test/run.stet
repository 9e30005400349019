// Checks the built server for what a simulation can't show: real sockets, and the largest sizes.
// It's run with the program's path in PROGRAM and a free port in PORT. Each check starts a server
// of its own, so they can run in any order.
import exec
import net
import settings
import tasks
import server/listener

fn main() {
  port = settings.port("PORT") else panic("PORT isn't set")
  tell_runs_apart(port)
  with_new_farm(port, pass_longest_queue)
  with_new_farm(port, list_crowded_herd)
  with_new_farm(port, page_full_journal)
  with_new_farm(port, drain_held_herd)
  with_new_farm(port, drain_held_leftovers)
  with_new_farm(port, collect_largest_loads)
  with_new_farm(port, feed_largest_portions)
  poll_with_many_clients(port)
}

// **The checks**

// Restarts the server with the same options, many times a second.
fn tell_runs_apart(port: net.Port) {
  var replies = Set<Text>()
  for _ in 0..20 {
    with_new_farm(port, client => {
      if not replies.add(ask(edit client, "RUN", "OK run=")) { panic("two starts share a run") }
    })
  }
}

// Fetches the whole herd in one second, highest number first. They're blocked meanwhile, so that
// each visit is one event.
fn pass_longest_queue(edit client: listener.Connection) {
  for cow in reverse 1..=1_000 {
    _ = ask(edit client, "BLOCK {cow}", "OK")
    _ = ask(edit client, "FETCH {cow}", "OK")
  }

  _ = ask(edit client, "STATUS", "OK time=0 last_event=0 queue=1000 ")
  _ = ask(edit client, "ADVANCE 21000", "OK")
  events = ask_for_listing(edit client, "EVENTS 0")
  if events.size != 1_000 { panic("some cows didn't pass the gate") }
  for i, event in events {
    if not event.contains(" cow={1_000 - i} ") { panic("a cow jumped the queue: {event}") }
  }
}

fn list_crowded_herd(edit client: listener.Connection) {
  pass_days(edit client, 30)
  if ask_for_listing(edit client, "HERD").size != 1_000 { panic("some cows are missing") }
  if ask_for_listing(edit client, "OVERDUE").size < 900 { panic("one stall can't milk so many") }
}

fn page_full_journal(edit client: listener.Connection) {
  pass_days(edit client, 150)  // The journal has to drop its oldest events.
  events = ask_for_listing(edit client, "EVENTS 0")
  if events.size != 1_000 or events[0].starts_with("id=1 ") { panic("wrong page of events") }
}

fn drain_held_herd(edit client: listener.Connection) {
  set_for_herd(edit client, "HOLD")
  pass_days(edit client, 150)
  if number(ask(edit client, "STATUS", "OK "), "tank") != 0 { panic("held milk is in the tank") }
}

// In so large a herd many cups time out, so some milk is still held once every hold is lifted.
fn drain_held_leftovers(edit client: listener.Connection) {
  set_for_herd(edit client, "HOLD")
  pass_days(edit client, 30)
  set_for_herd(edit client, "UNHOLD")
  _ = ask(edit client, "ADVANCE 3600", "OK")  // This finishes the last milking under a hold.

  before = ask(edit client, "STATUS", "OK ")
  pass_days(edit client, 1)
  after = ask(edit client, "STATUS", "OK ")
  for place in ["tank", "drain"] {
    if number(after, place) == number(before, place) { panic("no milk went to the {place}") }
  }
}

// Fills the largest tank until the stall stops, and then collects more loads than are kept.
fn collect_largest_loads(edit client: listener.Connection) {
  _ = ask(edit client, "CAPACITY 100000000", "OK")
  pass_days(edit client, 45)

  jar = number(ask(edit client, "STATUS", "OK "), "jar")
  grams = number(ask(edit client, "COLLECT", "OK load=1 "), "yield")
  if not grams <= 100_000_000 < grams + jar { panic("the stall stopped at the wrong level") }
  first = trace_load(edit client, 1, grams)
  if first.size != 1_000 { panic("some cows aren't in the load") }

  // The milking that has waited for each wash makes the next load.
  for load in 2..=1_001 {
    if ask_for_listing(edit client, "LOAD 1") != first { panic("a collected load has changed") }
    while number(ask(edit client, "TANK", "OK "), "level") == 0 {
      _ = ask(edit client, "ADVANCE 1800", "OK")
    }

    _ = trace_load(edit client, load, number(ask(edit client, "COLLECT", "OK "), "yield"))
  }

  _ = ask(edit client, "LOAD 1", "ERR missing")
}

// Checks that a load's lines add up, and returns them.
fn trace_load(edit client: listener.Connection, load: Int, grams: Int) -> List<Text> {
  lines = ask_for_listing(edit client, "LOAD {load}")
  if lines.sum(line => number(line, "yield")) != grams { panic("load {load} doesn't add up") }
  lines
}

// Gives the whole herd the largest minimum, and runs it for a day. Until 08:00, that's more than
// has been released of the allowance, and a second such portion would be more than all of it.
fn feed_largest_portions(edit client: listener.Connection) {
  for cow in 1..=1_000 { _ = ask(edit client, "PORTION {cow} 4000", "OK") }
  _ = ask(edit client, "ADVANCE 86399", "OK")  // At midnight, fed_today would start again.

  herd = ask_for_listing(edit client, "HERD")
  if herd.count(line => line.ends_with(" min_portion=4000")) != 1_000 {
    panic("a minimum was lost")
  }

  totals = herd.map(line => number(line, "fed_today"))
  if not totals.has(4_000) { panic("no cow got her minimum") }
  if totals.any(grams => grams is not 0 | 4_000 | 6_000) { panic("a cow got the wrong portion") }
}

fn poll_with_many_clients(port: net.Port) {
  with_server(port, () => {
    with_client(port, client => pass_days(edit client, 30))  // So that each page is full.
    _ = tasks.map_index(100, i => with_client(port, client => {
      _ = ask(edit client, "FEED {i + 1} {i}", "OK")
      if ask_for_listing(edit client, "EVENTS 0").size != 1_000 { panic("a page was cut short") }
      cow = ask(edit client, "COW {i + 1}", "OK ")
      if not cow.contains(" allowance={i} ") { panic("a change was lost") }
    }))
  })
}

// **Starting and connecting**

// Starts the server with the largest herd, and stops it when the work is done.
fn with_server<E>(port: net.Port, work: fn() fails E) {
  program = Env.get("PROGRAM") else panic("PROGRAM isn't set")
  command =
    exec.any_program(program, ["--listen", "127.0.0.1:{port}", "--cows", "1000", "--speed", "0"])
  :started(server) = exec.start(command, exec.Start { output: :pipe, error: :inherit })
    else panic("the server didn't start")
  if Exec.stream(server, :output)?.next() is none { panic("the server didn't start") }

  work()
  if exec.stop(server, :term, 10s) is not :exited(0) { panic("the server didn't stop cleanly") }
}

fn with_client<E>(port: net.Port, work: fn(edit listener.Connection) fails E) {
  socket = net.connect("127.0.0.1", port)
  var client = listener.wrap_outgoing(socket.id(), 60s)
  work(edit client)
}

// Does the work as the only client of a server that has just started.
fn with_new_farm<E>(port: net.Port, work: fn(edit listener.Connection) fails E) {
  with_server(port, () => with_client(port, work))
}

// **Requests**

fn ask(edit client: listener.Connection, request: Str, expected_start: Str) -> Text {
  client.send("{request}\n")
  reply = client.read_line(1_000).utf8_lossy()
  if not reply.starts_with(expected_start) { panic("{request} got {reply}") }
  reply
}

fn ask_for_listing(edit client: listener.Connection, request: Str) -> List<Text> {
  count = ask(edit client, request, "OK ")[3..].to_int() else panic("{request} isn't a listing")
  var lines = List<Text>()
  for _ in 0..count { lines.push(client.read_line(1_000).utf8_lossy()) }
  lines
}

fn number(line: Str, key: Str) -> Int {
  line.words().filter_map(word => word.strip_prefix("{key}=")?.to_int()).first()
    else panic("{line} has no {key}")
}

// Sends a command such as HOLD for every cow.
fn set_for_herd(edit client: listener.Connection, command: Str) {
  for cow in 1..=1_000 { _ = ask(edit client, "{command} {cow}", "OK") }
}

fn pass_days(edit client: listener.Connection, days: Int) {
  start = number(ask(edit client, "STATUS", "OK "), "time")
  for day in 1..=days {
    _ = ask(edit client, "ADVANCE 86400", "OK time={start + day * 86_400}")
  }
}
