// Handles one connection: it reads each line, carries it out, and sends the reply.
import net
import shared_state
import tasks
import server/listener
import ./clock
import ./commands
import ./protocol { Request }
import ./refusal { Refusal }
import ./simulator { Shared }
import ./site { Site }

const max_line_size = 4096

pub const options: listener.Options = listener.Options {
  idle_timeout: 15m,
  read_timeout: 60s,
  shutdown_timeout: 4s,
  files_per_connection: 0,
  memory_per_connection: 512 << 10,
  limits: tasks.Limits { cpu: :per_slice(10s), memory: 16 << 20 },
}

// What a connection remembers between its requests.
type Session { draft: Site? = none }

pub fn handle_connection(edit connection: listener.Connection) {
  var session = Session {}
  loop {
    connection.mark_idle()  // A shutdown doesn't wait for a connection that is between requests.
    line = connection.read_line(max_line_size)
    reply = session.answer(protocol.parse(line)) catch refusal {
      // A file that's piped in carries on past a bad line, and mustn't start with that line
      // missing.
      session.draft = none
      connection.send("ERR {refusal.message()}\n")

      // The client may be speaking some other protocol.
      if refusal is :unknown_command { return }
      continue
    }

    connection.send(reply)
  }
}

fn Session.answer(edit self, request: Request) -> Text {
  match request {
    :comment => return ""
    :query(query) =>
      return listing(shared_state.read(Shared, state => commands.look_up(state, query)))
    :command(command) =>
      shared_state.change(Shared, (state, _) => commands.run(edit state, command))
    :advance(seconds) => clock.advance(seconds)
    :site(zones) => @draft = Site(zones)
    :load(step) => commands.load(edit @draft, step)
    :start => {
      site = @draft.take() else fail Refusal.not_loading
      shared_state.change(Shared, (state, _) => state.install(site))
    }
  }

  "OK\n"
}

fn listing(lines: [Text]) -> Text {
  var reply = "OK {lines.size}\n"
  for line in lines { reply.add("{line}\n") }
  reply
}

// The listener calls this whenever a connection ends, unless handle_connection returned normally.
pub fn send_goodbye(socket: net.Conn, reason: listener.EndReason) {
  match reason {
    :full => _ = Net.write(socket, "ERR server-full\n")
    :too_long => _ = Net.write(socket, "ERR line-too-long\n")
    :draining | :idle | :stopped(_) | :closed | :aborted => {}
  }
}
