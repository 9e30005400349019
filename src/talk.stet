// Handles one connection: it reads each line, runs it on the farm, and sends the reply.
import net
import shared_state
import tasks
import server/listener
import ./commands
import ./farm { Shared }
import ./protocol { says }
import ./queries
import ./stall { is_on_hold }
import ./units { CowId }

const max_line_size = 256

pub const options: listener.Options = listener.Options {
  idle_timeout: 10m,
  request_read_timeout: 30s,
  shutdown_timeout: 4s,
  limits: tasks.Limits { cpu: :per_slice(10s), memory: 32 << 20 },
}

pub fn handle_connection(edit connection: listener.Connection, run_id: Str) {
  // Each line is run just as it was read, before a reply is sent or another line is read.
  claim before respond(line, _) { last listener.Connection.read_line returned line }
  claim before listener.Connection.send { has_run_every_line() }
  claim before listener.Connection.read_line { has_run_every_line() }

  loop {
    connection.mark_idle()  // A shutdown doesn't wait for a connection that is between requests.
    line = connection.read_line(max_line_size)
    reply = respond(line, run_id) catch reason {
      // The client may be speaking another protocol, so its later lines mustn't run as commands.
      if reason is :unknown { return connection.send("ERR unknown\n") }
      "ERR {reason.name}"
    }

    connection.send("{reply}\n")
  }
}

spec fn has_run_every_line() -> Bool {
  after listener.Connection.read_line returned _ { respond called }
}

fn respond(line: [u8], run_id: Str) -> Text {
  // A HOLD is only confirmed once it has been run on the farm, and has left her on hold.
  claim every id: CowId {
    if says(line, "HOLD", id) and succeeds {
      any commands.run(farm, _) returned _ { is_on_hold(farm.stall.cows, id) }
    }
  }

  // Nothing refuses it on the way.
  claim every id: CowId {
    if says(line, "HOLD", id) { commands.run called }
  }

  // The only command that's run is the one on the line.
  claim before commands.run(_, command) { protocol.parse(line) returns :command(command) }

  match protocol.parse(line) {
    :query(query) => shared_state.read(Shared, farm => queries.run(farm, query, run_id))
    :command(command) => shared_state.change(Shared, (farm, _) => commands.run(edit farm, command))
  }
}

pub fn send_goodbye(socket: net.Conn, reason: listener.EndReason) {
  match reason {
    :full => _ = Net.write(socket, "ERR full\n")
    :too_long => _ = Net.write(socket, "ERR long\n")
    :draining | :idle | :stopped(_) | :closed | :aborted => {}
  }
}
