// A simulated milking robot and its herd, behind a line-based protocol that README.md describes.
import cli
import codec
import net
import tasks
import server/listener
import ./commands
import ./farm { Farm, Shared }
import ./herd { HerdSize }
import ./pace { Speed }
import ./stall { Stall }
import ./talk

// A setting, such as a hold, only ever comes from a client's line.
claim never uses Stall.apply except [Farm.apply]
claim never uses Farm.apply except [commands.run]
claim never uses commands.run except [talk.respond]

data Options is cli.Cli {
  listen: net.Address,  // where clients connect
  cows: HerdSize = 50,  // how many cows are in the herd
  seed: Int = 1,        // the same seed makes the same herd, which does the same things
  speed: Speed = 1,     // seconds on the farm for each real second, or 0 to stand still
}

// The exit code is 2 for a bad option, and 1 for any other failure.
fn main() {
  Options { listen: address, cows, seed, speed } = cli.read<Options>("stall")

  // It mustn't come from the seed or the clock, which two starts can share.
  run_id = codec.hex(Random.bytes(16))
  with Shared = farm.share(Farm(cows, seed)) {
    has_listened = listener.serve(
      address.host,
      address.port,
      talk.options,
      port => Console.line("listening on {address.line_with_port(port)}"),
      connection => talk.handle_connection(edit connection, run_id),
      talk.send_goodbye,
      background: () => pace.keep(speed),
    )
    if not has_listened { tasks.quit(1) }
  }
}
