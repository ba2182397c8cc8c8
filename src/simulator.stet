// The state that all connections share.
import shared_state { SharedState, Visitor }
import tasks
import ./buzzer { has_new_trouble, sounds_buzzer }
import ./device { Span }
import ./history { History }
import ./panel { Panel, Target }
import ./refusal { Refusal }
import ./site { Site, every_alarm_sounds }
import ./status { Status }

pub const hour = 3600
pub const event_added = tasks.Notify.new()

pub shared port Shared = SharedState<Simulator>

pub type Simulator {
  pub readonly now: Int = 0,  // Simulated seconds since the server started.
  pub readonly panel: Panel = Panel.empty(),
  pub readonly history: History = History(),
  pub readonly is_buzzing: Bool = false,
}
  // The history is in order of time, and is only ever added to.
  claim @now >= 0 and every event in @history.told { event.time <= @now }
  claim every at in 1..@history.told.size { @history.told[at - 1].time <= @history.told[at].time }
  claim every method { (old @history.told).is_prefix_of(@history.told) }
  // Nothing stays disabled past its time.
  claim every device in @panel.devices {
    if device.disabled_until is some(end) { @now < end }
  }
  // Only ACK stops the buzzer.
  claim every method except [acknowledge] { @is_buzzing or not old @is_buzzing }

pub fn Simulator.new() -> Simulator {
  var simulator = Simulator {}
  simulator.history.add(simulator.now, "started")
  simulator
}

fn Simulator.visit_tables(edit self, edit visitor: Visitor) { @history.visit_tables(edit visitor) }

pub fn new_shared() -> SharedState<Simulator> {
  shared_state.new(Simulator(), Simulator.visit_tables)
}

// Makes a change to the shared state, whole or not at all, and wakes the watchers if there's news.
pub fn change(make: pure fn(edit Simulator) fails Refusal) {
  shared_state.change(Shared, (state, tx) => {
    latest = state.history.latest
    make(edit state)
    if state.history.latest != latest { tx.wake_all(event_added) }
  })
}

pub fn Simulator.summary(self) -> Text {
  "panel time {@now} event {@history.latest} buzzer {if @is_buzzing { "on" } else { "off" }}"
}

pub fn Simulator.install(edit self, site: Site) {
  // Replacing the panel never ends an alarm, or loses one that it has yet to hear. A refusal tells
  // what to see to: the table, an alarm that's shown, or else exactly the devices that are about to
  // raise one, in the loop's order.
  spec causes = (old @panel.devices).filter(device => device.is_about_to_alarm())
  claim if not every_alarm_sounds(site.zones, site.devices) {
    fails :never_sounds(_)
  } else if any zone in old @panel.zones { zone.alarm is not :normal } {
    fails :in_alarm
  } else if any device in old @panel.devices { device.is_about_to_alarm() } {
    fails :cause_remains(names)
      and names.size == causes.size > 0
      and every at, name in names { name == causes[at].name }
  } else {
    succeeds
  }

  claim if fails { identical(@panel, old @panel) }

  // The history gets all of the new site's lines.
  claim if succeeds {
    every line in status.lines(@panel) { @history.tells(old @history.latest, @now, line) }
  }

  panel = Panel(site)

  // Otherwise loading a site would be a way around a refused reset.
  @panel.check_at_rest()
  @panel = panel
  @history.add(@now, "loaded")
  @history.add_all(@now, status.lines(@panel))
}

// Changes the panel, and records what that does to its status.
pub fn Simulator.operate(edit self, change: fn(edit Panel) fails Refusal) {
  claim if succeeds and status.news(old @panel, @panel) returns news {
    every line in news { @history.tells(old @history.latest, @now, line) }
  }

  claim if succeeds {
    @is_buzzing == (old @is_buzzing or sounds_buzzer(old @panel, @panel))
  }

  before = Status(@panel)
  change(edit @panel)
  @record(before, Status(@panel))
}

// This can't go through `operate`, whose proof has to allow for any `end` that a closure captured.
// It couldn't show that the end is later than `now`, and so that nothing is disabled past its time.
pub fn Simulator.disable(edit self, target: Target, seconds: Span) {
  claim if succeeds { @has_reported_since(old self) }

  before = Status(@panel)
  @panel.disable(target, @now + seconds)
  @record(before, Status(@panel))
}

// Adds what has changed to the history, and sounds the buzzer if it has to.
fn Simulator.record(edit self, before: Status, after: Status) {
  @history.add_all(@now, status.changes(@panel, before, after))
  if not @is_buzzing and status.needs_attention(before, after) {
    @is_buzzing = true
    @history.add(@now, "buzzer on")
  }
}

// ## The panel's buttons
// SILENCE and RESET each add an event of their own before their effects, and `change` drops it if
// they're refused. ACK only adds one if it stops the buzzer.

pub fn Simulator.acknowledge(edit self) {
  if not @is_buzzing { return }
  @is_buzzing = false
  @history.add(@now, "buzzer off")
}

pub fn Simulator.silence(edit self) {
  @history.add(@now, "silence")
  @operate(panel => panel.silence())
}

pub fn Simulator.reset(edit self) {
  @history.add(@now, "reset")
  @operate(panel => panel.reset())
}

// ## Time

pub fn Simulator.advance(edit self, seconds: Size) {
  // Skipping ahead ends just as living through every second would.
  spec start = old self
  claim @now == start.now + seconds and identical(@panel, start.panel_at(@now))

  // Each change on the way is in the history, with the second in which it came.
  claim @has_told_all_since(start)

  // An alarm or a dirty detector in any of those seconds leaves the buzzer on.
  claim @has_buzzed_since(start)

  end = @now + seconds
  var shown = Status(@panel)
  while @now < end {
    // One second's status is the next one's starting point.
    invariant identical(shown, Status(@panel))

    // The panel is where living through every second would have brought it.
    invariant start.now <= @now <= end and identical(@panel, start.panel_at(@now))

    // Nothing so far has gone untold.
    invariant @has_told_all_since(start) and @has_buzzed_since(start)

    // Nothing happens to a settled panel until the top of the hour, or a disablement's end.
    next_hour = (@now / hour + 1) * hour
    next = if @panel.is_settled() { @panel.next_ending(min(next_hour, end)) } else { @now + 1 }

    // So each second that's skipped would have left it as it is.
    prove every time in @now..next { identical(start.panel_at(time), @panel) } by {
      stays_settled(start, @now, time)  // By induction on the seconds.
    }

    spec earlier = self
    shown = @live_through(next, shown)
    proof has_told_one_more(start, earlier, self)
  }
}

// The clock and the panel move together, so that nothing is ever disabled past its time. Returns
// the new status.
fn Simulator.live_through(edit self, second: Int, before: Status) -> Status {
  proved require second > @now and identical(before, Status(@panel))
  claim identical(result, Status(@panel))
  claim @now == second and identical(@panel, a_second_on(old @panel, second))
  claim @has_reported_since(old self)

  @now = second
  @panel.pass_second(second)
  if second % hour == 0 { @panel.pass_hour() }
  after = Status(@panel)
  @record(before, after)
  after
}

// ## Terms for claims

// What the panel would be at that time, if it were left alone and no second were skipped.
spec fn Simulator.panel_at(self, time: Int) -> Panel {
  decreases time - @now

  if time <= @now or time > Int.max_value() {
    @panel
  } else {
    a_second_on(@panel_at(time - 1), time)
  }
}

fn a_second_on(start: Panel, time: Int) -> Panel {
  claim never panics
  claim if start.stays_settled_at(time) and time % 3600 != 0 { identical(result, start) }

  var panel = start
  panel.pass_second(time)
  if time % 3600 == 0 { panel.pass_hour() }
  panel
}

// The history and the buzzer have taken up one change to the panel.
spec fn Simulator.has_reported_since(self, start: Simulator) -> Bool {
  @panel.has_same_site(start.panel)
    and @is_buzzing == (start.is_buzzing or sounds_buzzer(start.panel, @panel))
    and if status.news(start.panel, @panel) returns news {
      every line in news { @history.tells(start.history.latest, @now, line) }
    }
}

spec fn Simulator.has_told_all_since(self, start: Simulator) -> Bool {
  every time in start.now..@now {
    before = start.panel_at(time)
    after = start.panel_at(time + 1)
    if not identical(before, after) and status.news(before, after) returns news {
      every line in news { @history.tells(start.history.latest, time + 1, line) }
    }
  }
}

spec fn Simulator.has_buzzed_since(self, start: Simulator) -> Bool {
  every time in start.now..@now {
    if has_new_trouble(start.panel_at(time), start.panel_at(time + 1)) { @is_buzzing }
  }
}

proof fn stays_settled(start: Simulator, from: Int, to: Int) {
  require start.now <= from <= to < (from / 3600 + 1) * 3600
  require to <= Int.max_value()  // `panel_at` goes no further.
  claim if start.panel_at(from).stays_settled_at(to) {
    identical(start.panel_at(to), start.panel_at(from))
  }

  decreases to - from

  if to > from { stays_settled(start, from, to - 1) }
}

// A run of skipped seconds, and then one whose news is told, leaves nothing untold.
proof fn has_told_one_more(start: Simulator, earlier: Simulator, later: Simulator) {
  require start.now <= earlier.now < later.now and earlier.has_told_all_since(start)
  require start.history.latest <= earlier.history.latest
  require earlier.history.told.is_prefix_of(later.history.told)
  require every time in earlier.now..later.now { identical(start.panel_at(time), earlier.panel) }
  require identical(start.panel_at(later.now), later.panel)
  require if status.news(earlier.panel, later.panel) returns news {
    every line in news { later.history.tells(earlier.history.latest, later.now, line) }
  }

  claim later.has_told_all_since(start)
}
