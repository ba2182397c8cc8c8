// fire-panel --listen HOST:PORT [--manual-clock]
//
// A simulated fire alarm panel with a line-based protocol. README.md lists the commands.

import cli
import net
import tasks
import server/listener
import ./clock
import ./simulator { Shared }
import ./talk

data Options is cli.Cli {
  listen: net.Address,  // where clients connect
  manual_clock: Bool,   // let time pass only by ADVANCE, so that a test repeats exactly
}

// The exit code is 2 for a bad option, and 1 for any other failure.
fn main() {
  Options { listen: address, manual_clock } = cli.read<Options>("fire-panel")
  with Shared = simulator.new_shared() {
    has_listened = listener.serve(
      address.host,
      address.port,
      talk.options,
      port => Console.line("listening on {address.line_with_port(port)}"),
      connection => talk.handle_connection(edit connection),
      talk.send_goodbye,
      background: () => if not manual_clock { clock.follow_real_time() },
    )
    if not has_listened { tasks.quit(1) }
  }
}
