// Drives a Simulator by the protocol's own lines, without a network.
import ./commands
import ./history { Event }
import ./protocol
import ./simulator { Simulator }
import ./site { Site }

pub type Bench { pub simulator: Simulator = Simulator(), draft: Site? = none }

// Returns a bench that's running this site.
pub fn Bench.new(site: Str) -> Bench {
  var bench = Bench {}
  bench.run("{site}\nSTART")
  bench
}

pub const sample_site: Str = embed "../banquet-hall.txt"

// Lines for the sample site.
pub const kitchen_fire = "SMOKE range 6000\nADVANCE 1s"
pub const around_stage = "BREAK dance-floor stage\nBREAK stage ballroom-horn"
pub const around_garden_exit = "BREAK ballroom-horn garden-exit\nBREAK garden-exit servery"
pub const no_sounders = "DISABLE foyer-bell 1h\nDISABLE ballroom-horn 1h\nDISABLE kitchen-bell 1h"

// Returns a bench that's running the sample site, and has then run these lines.
pub fn sample_after(lines: Str) -> Bench {
  var bench = Bench {}
  bench.run("{sample_site}\n{lines}")
  bench
}

// Fails at the first line that's refused.
pub fn Bench.run(edit self, lines: Str) {
  for line in lines.lines() {
    match protocol.parse(line) {
      :comment => {}
      :site(zones) => @draft = Site(zones)
      :load(step) => commands.load(edit @draft, step)
      :start => @simulator.install(@draft.take() else panic("no site was loaded"))
      :command(command) => {
        var changed = @simulator  // As in the server, a refused command leaves no trace.
        commands.run(edit changed, command)
        @simulator = changed
      }
      :advance(seconds) => @simulator.advance(seconds)
      :query(_) | :watch(_) => panic("a bench has methods for queries")
    }
  }
}

pub fn Bench.status(self) -> List<Text> { commands.look_up(@simulator, :status) }

pub fn Bench.is_buzzing(self) -> Bool { @status()[0].ends_with("buzzer on") }

pub fn Bench.latest_event(self) -> Int { @simulator.history.latest }

pub fn Bench.events_after(self, number: Int) -> List<Event> {
  @simulator.history.page_after(number)
}

// Runs the lines, and returns each event that they add, as `time text`.
pub fn Bench.timed_events(edit self, lines: Str) -> List<Text> {
  latest = @latest_event()
  @run(lines)
  @events_after(latest).map(event => "{event.time} {event.text}")
}

// Runs the lines, and returns the text of each event that they add, apart from the buzzer's.
pub fn Bench.events_without_buzzer(edit self, lines: Str) -> List<Text> {
  latest = @latest_event()
  @run(lines)
  without_buzzer(@events_after(latest))
}

pub fn without_buzzer(events: [Event]) -> List<Text> {
  events.map(event => event.text).filter(text => not text.starts_with("buzzer"))
}

// ## Other sites

pub const three_buildings = """
  SITE hall annex shed
  CALLPOINT exit hall
  DETECTOR bar annex
  SOUNDER bell hall
  SOUNDER horn annex
  SOUNDER gong shed
  EFFECT hall evacuate hall
  EFFECT hall alert annex 5m
  EFFECT annex evacuate *
  """

pub const venue = """
  SITE hall kitchen
  CALLPOINT exit hall
  SOUNDER bell hall
  DOOR servery hall
  CALLPOINT back kitchen
  SOUNDER horn kitchen
  DAMPER duct kitchen
  DETECTOR stage hall
  DETECTOR range kitchen 600
  EFFECT hall evacuate hall
  EFFECT kitchen evacuate kitchen
  EFFECT * alert *
  EFFECT * release hall
  EFFECT kitchen close kitchen
  """

pub const ring = """
  SITE hall foyer
  CALLPOINT exit hall
  DETECTOR stage hall
  DOOR servery hall
  SOUNDER bell hall
  DAMPER duct foyer
  CALLPOINT front foyer
  SOUNDER horn foyer
  EFFECT * evacuate *
  """
