// The state that all connections share.
import shared_state { SharedState, Visitor }
import ./history { History }
import ./panel { Panel }
import ./refusal { Refusal }
import ./site { Site }
import ./status { Status }

pub shared port Shared = SharedState<Simulator>

pub type Simulator {
  pub readonly now: Int = 0,  // Simulated seconds since the server started.
  pub readonly panel: Panel = Panel.empty(),
  pub readonly history: History = History(),
}

pub fn Simulator.new() -> Simulator {
  var simulator = Simulator {}
  simulator.history.add(simulator.now, "started")
  simulator
}

fn Simulator.visit_tables(edit self, edit visitor: Visitor) { @history.visit_tables(edit visitor) }

pub fn new_shared() -> SharedState<Simulator> {
  shared_state.new(Simulator(), Simulator.visit_tables)
}

pub fn Simulator.summary(self) -> Text { "panel time {@now} event {@history.latest}" }

pub fn Simulator.install(edit self, site: Site) {
  site.check_alarms_sound()

  // Otherwise loading a site would be a way around a refused reset.
  if not @panel.is_at_rest() { fail Refusal.in_alarm }
  @panel = Panel(site)
  @history.add(@now, "loaded")
  for line in status.lines(@panel) { @history.add(@now, line) }
}

// Changes the panel, and records what that does to its status.
pub fn Simulator.operate(edit self, change: fn(edit Panel) fails Refusal) {
  before = Status(@panel)
  change(edit @panel)
  for line in status.changes(@panel, before, Status(@panel)) { @history.add(@now, line) }
}

pub fn Simulator.reset(edit self) {
  // If the reset is refused, this event is dropped along with the rest of the change.
  @history.add(@now, "reset")
  @operate(panel => panel.reset())
}

pub fn Simulator.advance(edit self, seconds: Size) {
  end = @now + seconds
  while @now < end and not @panel.is_settled() {
    @now += 1
    @operate(panel => panel.pass_second())
  }

  @now = end
}
