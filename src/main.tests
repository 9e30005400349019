// These tests run the real main on a simulated network and clock.
import tasks
import server/scenarios {
  checkpoint, close, kill, move_clock, power_loss, run_command, send_sigterm, start, wait,
  write_bytes,
}
import ./helpers { field, number }

with scenarios

fn with_server_at(speed: Str, scenario: fn()) {
  scenarios.run(
    main,
    settings: ["--listen", "127.0.0.1:8090", "--cows", "3", "--speed", speed],
    scenario,
  )
}

fn with_server(scenario: fn()) { with_server_at("0", scenario) }

// Sends a request on the named connection, which stays open, and returns the reply.
fn send(connection: Str, request: Str) -> Text {
  write_bytes(connection, "{request}\n", 1s).bytes().utf8_lossy().trim_end()
}

test "the herd has as many cows as were asked for" {
  with_server(() => {
    expect send("client", "COW 3").starts_with("OK cow=3 ")
    expect send("client", "COW 4") == "ERR missing"
    expect send("client", "COW 1\r").starts_with("OK cow=1 ")
  })
}

test "an option that's out of range is named, and the exit code is 2" {
  (option, value) = each(("--cows", 0), ("--cows", 1_001), ("--speed", 3_601))
  scenarios.run(main, autostart: false, () => {
    result = run_command("--listen 127.0.0.1:8090 {option} {value}")
    expect result.exit_code == 2 and result.stderr.contains(option)
  })
}

test "the exit code is 1 if the port is in use" {
  with_server(() => { expect run_command("--listen 127.0.0.1:8090").exit_code == 1 })
}

test "a line that isn't a command closes the connection, and the lines after it aren't run" {
  with_server(() => {
    reply = write_bytes("stranger", "HELLO\nCOW 1\n", 1s)
    expect reply.bytes() == "ERR unknown\n"
    expect reply.is_closed()
  })
}

test "a line that isn't UTF-8 closes the connection, and the lines after it aren't run" {
  with_server(() => {
    reply = write_bytes("stranger", concat(["HOLD ", [255], "\nHOLD 1\n"]), 1s)
    expect reply.bytes() == "ERR unknown\n"
    expect reply.is_closed()
    expect field(send("client", "COW 1"), "hold") == "no"
  })
}

test "an empty tank is no reason to close the connection" {
  with_server(() => {
    expect send("client", "COLLECT\nTANK") == "ERR empty\nOK load=1 level=0 capacity=0 state=ready"
  })
}

test "a line of 256 bytes is answered, and a longer one closes the connection" {
  with_server(() => {
    expect send("client", "COW {"0".repeat(251)}1") == send("client", "COW 1")
    reply = write_bytes("client", "COW {"0".repeat(each(252, 300))}1\n", 1s)
    expect reply.bytes() == "ERR long\n"
    expect reply.is_closed()
  })
}

test "a shutdown doesn't wait for an idle client" {
  with_server(() => {
    expect send("client", "COW 1").starts_with("OK")
    since = checkpoint()
    send_sigterm()
    expect since.exit_codes() == [0]
    expect checkpoint().at - since.at < 1000
  })
}

test "the clock runs at the chosen speed, and ADVANCE adds to that" {
  speed = each(0, 1, 600)
  with_server_at("{speed}", () => {
    before = number(send("client", "ADVANCE 5000"), "time")
    wait(20s)
    passed = number(send("client", "STATUS"), "time") - before
    expect before >= 5_000 and 20 * speed <= passed <= 21 * speed
  })
}

test "a command that's cut off by a dropped connection isn't run" {
  with_server(() => {
    _ = write_bytes("dropped", "HOLD 1", 1s)
    close("dropped")
    expect field(send("client", "COW 1"), "hold") == "no"
  })
}

test "a half-sent line closes the connection after 30 seconds, and silence after ten minutes" {
  (bytes, limit) = each(("HOLD 1", 30s), ("", 10m))
  with_server(() => {
    expect send("client", "HOLD 2") == "OK"
    expect not write_bytes("client", bytes, limit - 2s).is_closed()
    reply = write_bytes("client", "", 4s)
    expect reply.is_closed() and reply.bytes() == ""
    expect field(send("other", "COW 1"), "hold") == "no"
  })
}

test "clients that advance the clock at once each move it by their own step" {
  with_server(() => {
    replies = simulate(only: [], () => tasks.map_index(3, i => send("client-{i}", "ADVANCE 10")))
    expect replies.sorted() == ["OK time=10", "OK time=20", "OK time=30"]
  })
}

test "clients that fetch at once queue each cow once, and in each client's own order" {
  with_server(() => {
    for cow in 1..=3 { expect send("setup", "BLOCK {cow}") == "OK" }
    requests = ["FETCH 3\nFETCH 1", "FETCH 3\nFETCH 2", "FETCH 3"]
    replies = simulate(only: [], () => tasks.map_index(3, i => send("client-{i}", requests[i])))
    expect replies == ["OK\nOK", "OK\nOK", "OK"]

    expect send("setup", "ADVANCE 90") == "OK time=90"
    cows = send("setup", "EVENTS 0").lines()[1..].map(line => number(line, "cow"))
    expect cows == [3, 1, 2] or cows == [3, 2, 1]
  })
}

test "once a hold is confirmed, the tank gets none of her milk, whatever other clients are doing" {
  with_server(() => {
    for request in ["BLOCK 2", "BLOCK 3", "PERMIT 1 0 0 0", "FETCH 1", "ADVANCE 60"] {
      expect send("setup", request).starts_with("OK")
    }

    (at_hold, _, _) = simulate(
      only: [],
      () => tasks.all(
        () => send("vet", "HOLD 1\nSTATUS"),
        () => send("clock", "ADVANCE 1800"),
        () => send("farmer", "FETCH 1\nPERMIT 1 0 0 1\nFEED 1 100"),
      ),
    )

    for request in ["FETCH 1", "ADVANCE 1800"] { expect send("setup", request).starts_with("OK") }
    status = send("setup", "STATUS")
    expect number(status, "tank") == number(at_hold, "tank") and number(status, "drain") > 0
  })
}

test "a cow keeps within her allowance when clients set her minimum and fetch her at once" {
  with_server(() => {
    for request in ["BLOCK 2", "BLOCK 3", "PERMIT 1 0 0 0"] {
      expect send("setup", request) == "OK"
    }

    _ = simulate(
      only: [],
      () => tasks.map_index(
        3,
        i => send("client-{i}", "PORTION 1 {3_500 + i}\nFETCH 1\nADVANCE 1800"),
      ),
    )

    // Fetches that come together queue her just once, so make sure of a second visit.
    for request in ["FETCH 1", "ADVANCE 1800"] { expect send("setup", request).starts_with("OK") }
    meals = send("setup", "EVENTS 0")
      .lines()[1..]
      .filter(line => field(line, "event") == "admitted")
      .map(line => number(line, "feed"))
    expect 3_500 <= meals[0] <= 3_502 and meals.sum() == 6_000
    expect number(send("setup", "COW 1"), "fed_today") == 6_000
  })
}

test "of tankers that come at once, one gets the whole load and the others get nothing" {
  with_server(() => {
    expect send("setup", "ADVANCE 40000") == "OK time=40000"
    (level, listing) = (number(send("setup", "TANK"), "level"), send("setup", "LOAD 1"))
    replies = simulate(only: [], () => tasks.map_index(3, i => send("tanker-{i}", "COLLECT")))
    expect replies.sorted() == ["ERR empty", "ERR empty", "OK load=1 yield={level}"]
    expect send("setup", "LOAD 1") == listing
  })
}

test "waiting milk goes to one place when a hold, more room and the clock all come at once" {
  with_server(() => {
    for request in ["CAPACITY 50000", "ADVANCE 86400"] {
      expect send("setup", request).starts_with("OK")
    }

    before = send("setup", "STATUS")
    (cow, jar) = (number(before, "cow"), number(before, "jar"))
    (at_hold, _, _) = simulate(
      only: [],
      () => tasks.all(
        () => send("vet", "HOLD {cow}\nSTATUS\nUNHOLD {cow}"),
        () => send("clock", "ADVANCE 1"),
        () => send("farmer", "CAPACITY 0"),
      ),
    )

    expect send("setup", "ADVANCE 1") == "OK time=86402"
    status = send("setup", "STATUS")
    gains = ["tank", "drain"].map(place => number(status, place) - number(before, place))
    expect gains
      == if number(at_hold, "tank") == number(before, "tank") { [0, jar] } else { [jar, 0] }
    expect number(send("setup", "TANK"), "level") == number(status, "tank")
  })
}

// Returns the word that RUN replies with.
fn ask_run(connection: Str) -> Text {
  reply = send(connection, "RUN")
  expect reply.starts_with("OK run=")
  word = reply.trim_prefix("OK run=")
  expect 1 <= word.size <= 32 and word.bytes.all(byte => byte.is_letter() or byte.is_digit())
  word
}

test "RUN gives every client the same word, and changes nothing" {
  with_server(() => {
    before = send("client", "STATUS\nHERD")
    word = ask_run("client")
    expect ask_run("client") == word and ask_run("other") == word
    expect send("client", "RUN 1") == "ERR args"
    expect send("client", "STATUS\nHERD") == before
    expect send("client", "ADVANCE 86400") == "OK time=86400"
    expect ask_run("client") == word
  })
}

test "a poller can tell that its hold was lost in a restart, even if EVENTS still answers" {
  with_server(() => {
    expect send("poller", "HOLD 1\nADVANCE 3600") == "OK\nOK time=3600"
    (word, seen) = (ask_run("poller"), number(send("poller", "STATUS"), "last_event"))
    kill()
    start([])
    expect send("other", "ADVANCE 86400") == "OK time=86400"

    close("poller")
    expect send("poller", "EVENTS {seen}").starts_with("OK ")
    expect field(send("poller", "COW 1"), "hold") == "no"
    expect ask_run("poller") != word
  })
}

type Ending = killed | terminated | power_lost
type Step = restart(Ending) | reconnect | advance | wait | set_clock_back
type Steps = List<Step> where it.size <= 12

test "two replies to RUN are the same exactly when no restart came between them" (steps: Steps) {
  with_server_at("1", () => {
    var word = ask_run("poller"), earlier = Set<Text>()
    for step in steps {
      match step {
        :restart(ending) => {
          match ending {
            :killed => kill()
            :terminated => send_sigterm()
            :power_lost => power_loss()
          }

          close("poller")
          start([])
          earlier.add(word)
          word = ask_run("poller")
        }
        :reconnect => close("poller")
        :advance => expect send("poller", "ADVANCE 3600").starts_with("OK")
        :wait => wait(2s)
        :set_clock_back => move_clock(-1s)
      }

      expect ask_run("poller") == word and not earlier.has(word)
    }
  })
}
