// Helpers for tests that talk to a farm without a network.
import ./commands
import ./farm { Farm }
import ./protocol
import ./queries

pub fn send(edit farm: Farm, line: Str) -> Text {
  respond(edit farm, line) catch reason { "ERR {reason.name}" }
}

fn respond(edit farm: Farm, line: Str) -> Text {
  match protocol.parse(line) {
    :query(query) => queries.run(farm, query, run_id: "test")
    :command(command) => commands.run(edit farm, command)
  }
}

pub fn send_all(edit farm: Farm, lines: [Str]) {
  for line in lines { expect send(edit farm, line).starts_with("OK") }
}

// Returns the value of a line's `key=value` field.
pub fn field(line: Str, key: Str) -> Text {
  for word in line.words() {
    if word.strip_prefix("{key}=") is some(value) { return value }
  }

  panic("no field {key} in {line}")
}

pub fn number(line: Str, key: Str) -> Int { field(line, key).to_int() else panic("not a number") }

// Polls for every event after an id, a page at a time.
pub fn events_after(edit farm: Farm, id: Int) -> List<Text> {
  var events = List<Text>()
  loop {
    reply = send(edit farm, "EVENTS {id + events.size}")
    expect reply.starts_with("OK ")
    if reply == "OK 0" { return events }
    for line in reply.lines()[1..] { events.push(line) }
  }
}
