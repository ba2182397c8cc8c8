// The state that all connections share.
import shared_state { SharedState, Visitor }
import ./history { History }
import ./panel { Panel }
import ./site { Site }
import ./status

pub shared port Shared = SharedState<Simulator>

pub type Simulator {
  pub readonly now: Int = 0,  // Simulated seconds since the server started.
  pub readonly panel: Panel = Panel.empty(),
  pub readonly history: History = History(),
}

pub fn Simulator.new() -> Simulator {
  var simulator = Simulator {}
  simulator.history.add(simulator.now, "started")
  simulator
}

fn Simulator.visit_tables(edit self, edit visitor: Visitor) { @history.visit_tables(edit visitor) }

pub fn new_shared() -> SharedState<Simulator> {
  shared_state.new(Simulator(), Simulator.visit_tables)
}

pub fn Simulator.summary(self) -> Text { "panel time {@now} event {@history.latest}" }

pub fn Simulator.install(edit self, site: Site) {
  @panel = Panel(site)
  @history.add(@now, "loaded")
  for line in status.lines(@panel) { @history.add(@now, line) }
}
