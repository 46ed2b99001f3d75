// Serves Giants Skimming Millstones to players on plain line-by-line clients.
import cli
import net
import tasks
import server/listener
import ./hall { SharedHall }
import ./session

data Options is cli.Cli {
  listen: net.Address,  // where players connect
  seed: u64?,           // makes the seas and the dice the same on each run
}

// The exit code is 2 for a bad option, and 1 for any other failure.
fn main() {
  Options { listen: address, seed } = cli.read<Options>("millstones")
  with SharedHall = hall.new(seed else Random.bytes(8).load_le64(0)) {
    has_listened = listener.serve(
      address.host,
      address.port,
      session.options,
      port => Console.line("listening on {address.line_with_port(port)}"),
      connection => session.handle_connection(edit connection),
      session.send_goodbye,
      background: hall.watch_for_sleepers,
    )
    if not has_listened { tasks.quit(1) }
  }
}
