// The state that all connections share.
import shared_state { SharedState, Visitor }
import ./history { History }

pub shared port Shared = SharedState<Simulator>

pub type Simulator {
  pub readonly now: Int = 0,  // Simulated seconds since the server started.
  pub readonly history: History = History(),
}

pub fn Simulator.new() -> Simulator {
  var simulator = Simulator {}
  simulator.history.add(simulator.now, "started")
  simulator
}

fn Simulator.visit_tables(edit self, edit visitor: Visitor) { @history.visit_tables(edit visitor) }

pub fn new_shared() -> SharedState<Simulator> {
  shared_state.new(Simulator(), Simulator.visit_tables)
}
