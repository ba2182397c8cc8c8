// Drives a Simulator by the protocol's own lines, without a network.
import ./commands
import ./protocol
import ./simulator { Simulator }
import ./site { Site }

pub type Bench { pub simulator: Simulator = Simulator(), draft: Site? = none, seen: Int = 0 }

// Returns a bench that's running this site, with no news waiting.
pub fn Bench.new(site: Str) -> Bench {
  var bench = Bench {}
  bench.run("{site}\nSTART")
  _ = bench.news()
  bench
}

pub const sample_site: Str = embed "../banquet-hall.txt"

// Returns a bench that's running the sample site, and has then run these lines.
pub fn sample_after(lines: Str) -> Bench {
  var bench = Bench {}
  _ = bench.after("{sample_site}\n{lines}")
  bench
}

// Fails at the first line that's refused.
pub fn Bench.run(edit self, lines: Str) {
  for line in lines.lines() {
    match protocol.parse(line) {
      :comment => {}
      :site(zones) => @draft = Site(zones)
      :load(step) => commands.load(edit @draft, step)
      :start => @simulator.install(@draft.take() else panic("no site was loaded"))
      :command(command) => {
        var changed = @simulator  // As in the server, a refused command leaves no trace.
        commands.run(edit changed, command)
        @simulator = changed
      }
      :advance(seconds) => @simulator.advance(seconds)
      :query(_) | :watch(_) => panic("a bench has methods for queries")
    }
  }
}

pub fn Bench.status(self) -> List<Text> { commands.look_up(@simulator, :status) }

// Returns the events since the last call, apart from the buzzer's, which `is_buzzing` covers.
pub fn Bench.news(edit self) -> List<Text> {
  events = @simulator.history.page_after(@seen)
  @seen = @simulator.history.latest
  events.map(event => event.text).filter(text => not text.starts_with("buzzer"))
}

pub fn Bench.is_buzzing(self) -> Bool { @status()[0].ends_with("buzzer on") }

// Runs the lines, and returns the events since the last look.
pub fn Bench.after(edit self, lines: Str) -> List<Text> {
  @run(lines)
  @news()
}

// Runs the lines, and returns just the events that they add, the buzzer's too, as `time text`.
pub fn Bench.added_by(edit self, lines: Str) -> List<Text> {
  latest = @simulator.history.latest
  _ = @after(lines)
  @simulator.history.page_after(latest).map(event => "{event.time} {event.text}")
}
