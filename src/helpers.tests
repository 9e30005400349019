// Helpers for tests that talk to a farm without a network.
import ./commands
import ./farm { Farm }
import ./protocol
import ./queries

pub fn send(edit farm: Farm, line: Str) -> Text {
  respond(edit farm, line) catch reason { "ERR {reason.name}" }
}

fn respond(edit farm: Farm, line: Str) -> Text {
  match protocol.parse(line) {
    :query(query) => queries.run(farm, query, run_id: "test")
    :command(command) => commands.run(edit farm, command)
  }
}

pub fn send_all(edit farm: Farm, lines: [Str]) {
  for line in lines { expect send(edit farm, line).starts_with("OK") }
}

pub fn pass_days(edit farm: Farm, days: Int) {
  for _ in 0..days { send_all(edit farm, ["ADVANCE 86400"]) }
}

// Gives all four of cow 1's quarters the same health.
pub fn set_udder_health(edit farm: Farm, health: Str) {
  for teat in ["lf", "rf", "lr", "rr"] { send_all(edit farm, ["HEALTH 1 {teat} {health}"]) }
}

// Returns the value of a line's `key=value` field.
pub fn field(line: Str, key: Str) -> Text {
  for word in line.words() {
    if word.strip_prefix("{key}=") is some(value) { return value }
  }

  panic("no field {key} in {line}")
}

pub fn number(line: Str, key: Str) -> Int { field(line, key).to_int() else panic("not a number") }

// Polls for every event after an id, a page at a time.
pub fn events_after(edit farm: Farm, id: Int) -> List<Text> {
  var events = List<Text>()
  loop {
    reply = send(edit farm, "EVENTS {id + events.size}")
    expect reply.starts_with("OK ")
    if reply == "OK 0" { return events }
    for line in reply.lines()[1..] { events.push(line) }
  }
}

// Returns each of the run's events that has this value in a field.
fn events_with(edit farm: Farm, key: Str, value: Str) -> List<Text> {
  events_after(edit farm, 0).filter(line => field(line, key) == value)
}

pub fn events_named(edit farm: Farm, name: Str) -> List<Text> {
  events_with(edit farm, "event", name)
}

// Returns the names of one second's events, in order.
pub fn names_at(edit farm: Farm, time: Int) -> List<Text> {
  events_with(edit farm, "time", "{time}").map(line => field(line, "event"))
}

pub fn event_at(edit farm: Farm, time: Int, name: Str) -> Text {
  events_named(edit farm, name).first_where(line => number(line, "time") == time)
    else panic("no {name} at {time}")
}
