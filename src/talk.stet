// Handles one connection: it reads each line, carries it out, and sends the reply.
import net
import shared_state
import tasks
import server/listener
import ./protocol { Request }
import ./simulator { Shared }

const max_line_size = 4096

pub const options: listener.Options = listener.Options {
  idle_timeout: 15m,
  read_timeout: 60s,
  shutdown_timeout: 4s,
  files_per_connection: 0,
  memory_per_connection: 512 << 10,
  limits: tasks.Limits { cpu: :per_slice(10s), memory: 16 << 20 },
}

pub fn handle_connection(edit connection: listener.Connection) {
  loop {
    connection.mark_idle()  // A shutdown doesn't wait for a connection that is between requests.
    line = connection.read_line(max_line_size)
    reply = answer(protocol.parse(line)) catch refusal {
      connection.send("ERR {refusal.message()}\n")

      // The client may be speaking some other protocol.
      if refusal is :unknown_command { return }
      continue
    }

    connection.send(reply)
  }
}

fn answer(request: Request) -> Text {
  match request {
    :comment => ""
    :history(after) => {
      events = shared_state.read(Shared, state => state.history.page_after(after))
      listing(events.map(event => event.line()))
    }
  }
}

fn listing(lines: [Text]) -> Text {
  var reply = "OK {lines.size}\n"
  for line in lines { reply.add("{line}\n") }
  reply
}

// The listener calls this whenever a connection ends, unless handle_connection returned normally.
pub fn send_goodbye(socket: net.Conn, reason: listener.EndReason) {
  match reason {
    :full => _ = Net.write(socket, "ERR server-full\n")
    :too_long => _ = Net.write(socket, "ERR line-too-long\n")
    :draining | :idle | :stopped(_) | :closed | :aborted => {}
  }
}
