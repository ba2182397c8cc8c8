// Handles one connection: it reads each line, carries it out, and sends the reply.
import net
import shared_state
import tasks
import server/listener
import ./clock
import ./commands
import ./protocol { Request }
import ./refusal { Refusal }
import ./simulator { Shared, event_added }
import ./site { Site }

const max_line_size = 4096
const max_unsent_size = 64 << 10

pub const options: listener.Options = listener.Options {
  idle_timeout: 15m,
  read_timeout: 60s,
  shutdown_timeout: 4s,
  files_per_connection: 0,
  memory_per_connection: 512 << 10,
  limits: tasks.Limits { cpu: :per_slice(10s), memory: 16 << 20 },
}

// What a connection remembers between its requests.
type Session {
  draft: Site? = none,

  // If it's watching, the last event that it was sent. It follows the history at its own pace, so a
  // slow watcher costs no memory and holds up nobody.
  watched: Int? = none,

  unsent: Text = "",      // Replies and events wait here, and only `send` takes them out.
  is_over: Bool = false,  // What's unsent is the last that the caller gets.
}

pub fn handle_connection(edit connection: listener.Connection) {
  var session = Session {}
  while not session.is_over {
    if session.next_line(edit connection) is some(line) { session.add_reply(line) }
    if session.is_watching() {
      session.add_news()
      connection.idle_timeout = forever  // It may only listen. TCP keepalive drops a dead one.
    }

    session.send(edit connection)
  }
}

// Returns none if a watcher has news before its next line has arrived.
fn Session.next_line(self, edit connection: listener.Connection) -> List<u8>? {
  connection.mark_idle()  // A shutdown doesn't wait for a connection that is between requests.
  connection.read_line_or(max_line_size, event_added, () => @has_news()) catch :closed {
    // A watcher that has ended its input may still be reading, so it's brought up to date first.
    if not @has_news() { fail listener.EndReason.closed }
    none
  }
}

// ## Requests

// This and `answer` are inline, since a burst of requests is slower otherwise.
inline fn Session.add_reply(edit self, line: [u8]) {
  reply = @answer(protocol.parse(line)) catch refusal {
    // A file that's piped in carries on past a bad line, and mustn't start with that line missing.
    @draft = none
    @unsent.add("ERR {refusal.message()}\n")

    // The client may be speaking some other protocol.
    if refusal is :unknown_command { @is_over = true }
    return
  }

  @unsent.add(reply)
}

inline fn Session.answer(edit self, request: Request) -> Text {
  match request {
    :comment => return ""
    :query(query) =>
      return listing(shared_state.read(Shared, state => commands.look_up(state, query)))
    :command(command) => simulator.change(state => commands.run(edit state, command))
    :advance(seconds) => clock.advance(seconds)
    :watch(after) => @watched = shared_state.read(Shared, state => {
      number = after else state.history.latest
      state.history.check_number(number)
      number
    })
    :site(zones) => @draft = Site(zones)
    :load(step) => commands.load(edit @draft, step)
    :start => {
      site = @draft.take() else fail Refusal.not_loading
      simulator.change(state => state.install(site))
    }
  }

  "OK\n"
}

fn listing(lines: [Text]) -> Text {
  var reply = "OK {lines.size}\n"
  for line in lines { reply.add("{line}\n") }
  reply
}

// ## Watching

fn Session.is_watching(self) -> Bool { @watched is not none and not @is_over }

fn Session.has_news(self) -> Bool {
  @watched is some(watched) and shared_state.read(Shared, state => state.history.latest > watched)
}

// Adds the next page of events.
fn Session.add_news(edit self) {
  edit watched = @watched else return
  events = shared_state.read(Shared, state => state.history.page_after(watched)) catch _ {
    panic("WATCH checked the number")
  }

  if events.last() is some(last) { watched = last.number }
  for event in events { @unsent.add("EVENT {event.line()}\n") }
}

// ## Sending

// How what's unsent leaves.
type Route =
  // It waits for the reply to a request that has already arrived, so that a burst is sent together.
  | later
  // The usual way. It bypasses `connection.send`, after which a connection whose caller has gone
  // reads no more, and so would lose the requests that have already arrived.
  | socket
  // For a session that's over, or that a shutdown may cancel. The listener then sends its last
  // replies as it closes the connection.
  | listener

fn Session.route(self, connection: listener.Connection) -> Route {
  if @is_over or listener.is_draining() { return :listener }
  has_next_line = connection.buffered().find('\n') is some(size) and size <= max_line_size
  if @unsent.is_empty() or (has_next_line and @unsent.size < max_unsent_size) { return :later }
  :socket
}

fn Session.send(edit self, edit connection: listener.Connection) {
  match @route(connection) {
    :later => {}
    :socket => write(connection.socket, replace(edit @unsent, ""))
    :listener => connection.send(replace(edit @unsent, ""))
  }
}

// A caller that has gone just misses the text. One that has stopped reading loses its session.
fn write(socket: net.Conn, text: Str) {
  match tasks.idle_write_timeout(options.write_timeout, () => Net.write(socket, text)) {
    :sent | :closed => {}
    :timed_out | :canceled | :malformed => fail listener.EndReason.aborted
  }
}

// The listener calls this whenever a connection ends, unless handle_connection returned normally.
pub fn send_goodbye(socket: net.Conn, reason: listener.EndReason) {
  match reason {
    :full => _ = Net.write(socket, "ERR server-full\n")
    :too_long => _ = Net.write(socket, "ERR line-too-long\n")
    :draining | :idle | :stopped(_) | :closed | :aborted => {}
  }
}
