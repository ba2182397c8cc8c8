// Compares the simulator with a slow model that shares none of its code. The model lives through
// every second, walks the cable to each device, and keeps the times at which things happened.
import random
import ./helpers { Bench, without_buzzer }

const zone_names: List<Text> = ["hall", "foyer"]
const waits = [40, 0]

// The word that loads each device, its name and its zone.
const wired: List<(Text, Text, Int)> = [
  ("DETECTOR", "stage", 0),
  ("SOUNDER", "bell", 0),
  ("CALLPOINT", "exit", 0),
  ("DOOR", "main", 1),
  ("DETECTOR", "floor", 0),
  ("DETECTOR", "lobby", 1),
  ("DAMPER", "duct", 0),
  ("SOUNDER", "horn", 1),
  ("CALLPOINT", "front", 1),
]

// Each row's cause, action, target and delay.
const rows: List<(Int, Text, Int, Int)> = [
  (0, "evacuate", 0, 0),
  (0, "alert", 1, 5),
  (0, "evacuate", 1, 30),
  (0, "close", 0, 45),
  (1, "evacuate", 1, 3),
  (1, "alert", 0, 0),
  (1, "release", 1, 20),
]

fn site() -> Text {
  devices = wired.map(((kind, name, zone)) => "{kind} {name} {zone_names[zone]}")
  effects = rows.map(((cause, action, target, delay)) => {
    "EFFECT {zone_names[cause]} {action} {zone_names[target]} {delay}s"
  })

  "SITE hall foyer\nCONFIRM hall 40s\n{devices.join("\n")}\n{effects.join("\n")}"
}

type Input {
  is_on: Bool = false,  // Pressed or tripped.
  is_kept: Bool = false,
  smoke: Int = 0,
  dust: Int = 0,
  growth: Int = 0,
  allowance: Int = 0,
  evidence: Int = 0,
}

fn Input.signal(self) -> Int { @smoke + @dust - @allowance }

type Area { state: Text = "normal", by: Int = 0, since: Int = 0, is_manual: Bool = false }

type Model {
  now: Int = 0,
  is_buzzing: Bool = false,
  inputs: List<Input> = List.filled(wired.size, Input {}),
  areas: List<Area> = List.filled(zone_names.size, Area {}),
  cable: List<Text> = List.filled(wired.size + 1, ""),  // Each is "", "break" or "short".
  disabled: Map<Int, Int> = Map(),  // When each disabled device's time is up.
  presses: Set<Int> = Set(),  // The zones of the presses since the last SILENCE or RESET.
  kept: List<Text> = [],  // The events for the alarms that the last step brought in.
}

fn Model.is_connected(self, at: Int) -> Bool {
  @cable[..at + 1].all(fault => fault == "") or @cable[at + 1..].all(fault => fault == "")
}

fn Model.has_cause(self, at: Int) -> Bool { @inputs[at].is_on or @inputs[at].signal() >= 300 }

fn Model.listen(edit self) {
  for at, (kind, _, zone) in wired {
    if not @inputs[at].is_kept or not @is_connected(at) { continue }
    @inputs[at].is_kept = false
    @is_buzzing = true
    edit area = @areas[zone]
    if area.state is "normal" | "waiting" { area.since = @now }
    may_wait = kind == "DETECTOR" and area.state == "normal" and waits[zone] > 0
    area.state = if may_wait { "waiting" } else { "fire" }
    area.is_manual = area.is_manual or kind == "CALLPOINT"
    area.by = at
    if kind == "CALLPOINT" { @presses.add(zone) }
  }
}

fn Model.tick(edit self) {
  @now += 1
  for zone in 0..zone_names.size {
    Area { state, since, is_manual, .. } = @areas[zone]
    if state == "silenced" and not is_manual {
      for (cause, action, _, delay) in rows {
        if cause == zone and action is "alert" | "evacuate" and @now == since + delay {
          @areas[zone].state = "fire"
          @is_buzzing = true
        }
      }
    }
  }

  for at, edit input in @inputs {
    if wired[at].0 != "DETECTOR" { continue }
    input.evidence += if input.signal() >= 300 { input.signal() } else { -300 }
    input.evidence = input.evidence.clamp(0, 3000)
    if input.evidence == 3000 and not input.is_on and not @disabled.has(at) { input.is_kept = true }

    input.is_on = input.evidence == 3000 or (input.is_on and input.evidence > 0)
    if @now % 3600 == 0 {
      is_quiet = not input.is_on and input.signal() < 300
      input.dust = min(input.dust + input.growth, 10_000)
      if is_quiet { input.allowance += min(input.signal(), 5) }
    }
  }

  for at in 0..wired.size {
    if @disabled.get(at) == @now { @enable(at) }
  }

  @listen()
  for zone in 0..zone_names.size {
    Area { state, by, since, .. } = @areas[zone]
    if state == "waiting" and @now == since + waits[zone] {
      is_fire = @inputs[by].is_on or not @is_connected(by)
      @areas[zone] = if is_fire { Area { state: "fire", by, since: @now } } else { Area {} }
      if is_fire { @is_buzzing = true }
    }
  }
}

fn Model.is_due(self, action: Str, target: Int) -> Bool {
  rows.any(row => {
    area = @areas[row.0]
    is_live = area.state == "fire" or (area.state == "silenced" and action is "release" | "close")
    row.1 == action
      and row.2 == target
      and is_live
      and (area.is_manual or @now >= area.since + row.3)
  })
}

fn Model.is_sounded_by_press(self, target: Int) -> Bool {
  rows.any(row => @presses.has(row.0) and row.1 is "alert" | "evacuate" and row.2 == target)
}

fn joint(at: Int) -> Text {
  if at < 0 { "OUT" } else if at == wired.size { "RETURN" } else { wired[at].1 }
}

// The faults that the loop's line shows.
fn Model.faults(self) -> List<Text> {
  var faults = List<Text>()
  for at, fault in @cable {
    if fault != "" { faults.push("{fault} {joint(at - 1)} {joint(at)}") }
  }

  if faults.size > 2 { faults.remove_range(1, faults.size - 1) }
  faults
}

fn Model.status(self) -> List<Text> {
  faults = @faults()
  var lines: List<Text> = [
    if faults.is_empty() { "loop intact" } else { "loop {faults.join(" ")}" },
  ]
  for zone, area in @areas {
    by: Text = if area.state == "normal" { "" } else { " {wired[area.by].1}" }
    lines.push("zone {zone_names[zone]} {area.state}{by}")
  }

  for at, (kind, name, zone) in wired {
    lines.push("{kind.lower_ascii()} {name} {zone_names[zone]} {@device_state(at)}")
  }

  lines
}

fn Model.device_state(self, at: Int) -> Text {
  (kind, _, zone) = wired[at]
  is_lost = not @is_connected(at)
  state = match kind {
    "DOOR" if @disabled.has(at) and not is_lost => "held"
    "DAMPER" if @disabled.has(at) and not is_lost => "open"
    "SOUNDER" if @disabled.has(at) and not @is_sounded_by_press(zone) => "quiet"
    "DETECTOR" | "CALLPOINT" if is_lost => "unknown"
    "DETECTOR" => if @inputs[at].is_on { "smoke" } else { "clear" }
    "CALLPOINT" => if @inputs[at].is_on { "pressed" } else { "ready" }
    "DOOR" => if is_lost or @is_due("release", zone) { "released" } else { "held" }
    "DAMPER" => if is_lost or @is_due("close", zone) { "closed" } else { "open" }
    _ if not is_lost and @is_due("evacuate", zone) => "evacuate"
    _ if not is_lost and @is_due("alert", zone) => "alert"
    else => "quiet"
  }

  until: Text = if @disabled.get(at) is some(end) { " disabled-until {end}" } else { "" }
  "{state}{until}{if is_lost { " cut-off" } else { "" }}"
}

// The kinds of step, and how often each is taken.
table Step | weight: Int {
  smoke    | 10
  dust     | 1
  press    | 1
  restore  | 4
  cable    | 5
  silence  | 3
  reset    | 6
  advance  | 10
  disable  | 6
  enable   | 2
}

fn pick<T: Copy>(edit rng: random.Rng, choices: [T]) -> T { choices[rng.below(choices.size)] }

fn pick_step(edit rng: random.Rng, may_disable: Bool) -> Step {
  steps = Step.all.filter(step => may_disable or step is not :disable | :enable)
  pick(edit rng, steps.flat_map(step => List.filled(step.weight, step)))
}

// A device's place on the loop. It's also the number of the segment that leads to it, or to RETURN.
fn position(name: Str) -> Int {
  if name == "RETURN" { return wired.size }
  wired.find_where(device => device.1 == name) else panic("the site has that device")
}

// Returns the words that name a device or a zone, and the devices that they stand for.
fn pick_target(edit rng: random.Rng) -> (Text, List<Int>) {
  target = pick(edit rng, wired.map(device => device.1) + ["ZONE hall", "ZONE hall", "ZONE foyer"])
  match target {
    "ZONE hall" => (target, [position("stage"), position("floor")])
    "ZONE foyer" => (target, [position("lobby")])
    else => (target, [position(target)])
  }
}

// Takes a random step. Returns its line, and whether the panel has to accept it.
fn Model.step(edit self, edit rng: random.Rng, may_disable: Bool) -> (Text, Bool) {
  detector = position(pick(edit rng, ["stage", "floor", "lobby"]))
  call_point = position(pick(edit rng, ["exit", "front"]))
  segment = position(pick(edit rng, ["stage", "bell", "main", "lobby", "RETURN"]))
  level = pick(edit rng, [0, 0, 0, 0, 0, 295, 300, 3000])
  @kept = []
  line: Text = match pick_step(edit rng, may_disable) {
    :smoke => {
      edit input = @inputs[detector]
      input.smoke = level
      input.allowance = min(input.allowance, level + input.dust)
      "SMOKE {wired[detector].1} {level}"
    }
    :dust => {
      growth = pick(edit rng, [0, 5, 150])
      edit input = @inputs[detector]
      input = Input {
        ..input,
        dust: level / 10,
        growth,
        allowance: min(input.allowance, level / 10),
      }

      "DUST {wired[detector].1} {level / 10} {growth}"
    }
    :press => {
      area = @areas[wired[call_point].2]
      is_repeat =
        @device_state(call_point) == "pressed" and area.state == "fire" and area.by == call_point
      @inputs[call_point] = Input { is_on: true, is_kept: not is_repeat }
      "PRESS {wired[call_point].1}"
    }
    :restore => {
      @inputs[call_point].is_on = false
      "RESTORE {wired[call_point].1}"
    }
    :cable => {
      @set_cable(segment, pick(edit rng, ["", "", "", "", "break", "short"]))
      verb: Text = if @cable[segment] == "" { "REPAIR" } else { @cable[segment].upper_ascii() }
      "{verb} {joint(segment - 1)} {joint(segment)}"
    }
    :silence => return ("SILENCE", @silence())
    :reset => return ("RESET", @reset())
    :disable => {
      (target, devices) = pick_target(edit rng)
      seconds = pick(edit rng, [1, 2, 10, 15, 40, 90, 2000, 4000])
      return ("DISABLE {target} {seconds}s", @disable(devices, seconds))
    }
    :enable => {
      (target, devices) = pick_target(edit rng)
      for at in devices { @enable(at) }
      "ENABLE {target}"
    }
    :advance => {
      seconds = pick(edit rng, [1, 2, 5, 10, 10, 15, 30, 40, 2000])
      for _ in 0..seconds { @tick() }
      "ADVANCE {seconds}s"
    }
  }

  @listen()
  (line, true)
}

fn Model.disable(edit self, devices: [Int], seconds: Int) -> Bool {
  for at in devices {
    if wired[at].0 == "CALLPOINT" or not @is_connected(at) { return false }
    if wired[at].0 != "DETECTOR" and @areas.any(area => area.state != "normal") { return false }
  }

  for at in devices {
    @disabled[at] = @now + seconds
    edit area = @areas[wired[at].2]
    if area.state == "waiting" and area.by == at { area = Area {} }
  }

  true
}

fn Model.enable(edit self, at: Int) {
  if @disabled.swap_remove(at) is not none and @inputs[at].is_on { @inputs[at].is_kept = true }
}

fn Model.set_cable(edit self, segment: Int, fault: Str) {
  before = self
  @cable[segment] = fault
  if @faults().any(shown => not before.faults().has(shown)) { @is_buzzing = true }
  for at, (kind, name, zone) in wired {
    if before.is_connected(at) or not @is_connected(at) { continue }
    if @inputs[at].is_on and not @disabled.has(at) { @is_buzzing = true }
    if @inputs[at].is_kept {
      @kept.push("kept {kind.lower_ascii()} {name} {zone_names[zone]}")
    }
  }
}

fn Model.silence(edit self) -> Bool {
  for edit area in @areas {
    if area.state == "fire" { area.state = "silenced" }
  }

  @presses = Set()
  @areas.any(area => area.state == "silenced")
}

fn Model.reset(edit self) -> Bool {
  for at, (kind, _, zone) in wired {
    if kind is not "DETECTOR" | "CALLPOINT" { continue }
    if @disabled.has(at) and @areas[zone].state == "normal" { continue }
    if if @is_connected(at) { @has_cause(at) } else { @areas[zone].state != "normal" } {
      return false
    }
  }

  @areas = List.filled(zone_names.size, Area {})
  @presses = Set()
  true
}

// What a status line or an event is about, such as "zone hall".
fn subject(line: Str) -> Text {
  if line.starts_with("loop") { "loop" } else { line.words().list().first_items(2).join(" ") }
}

// Where an event belongs among those of one command.
fn place(event: Str) -> Int {
  match event.cut(' ').0 {
    "silence" | "reset" | "loop" => 0
    "detector" | "callpoint" => 1
    "kept" => 2
    "zone" => 3
    else => 4
  }
}

// A walk is too short for a detector to use up its allowance, so panel/inputs.tests covers that.
test "the panel agrees with the model, and so does a monitor that only reads the history" {
  may_disable = each(false, true)
  var rng = random.new(each(0..60)), model = Model {}, bench = Bench(site())
  var monitor = Map.of(model.status(), line => (subject(line), line))
  var seen = bench.latest_event()
  for step in 0..400 {
    (line, is_allowed) = model.step(edit rng, may_disable)
    if is_allowed {
      bench.run(line)
    } else if line.starts_with("DISABLE") {
      expect bench.run(line) fails :cannot_disable(_) | :cut_off(_) | :in_alarm
    } else {
      expect bench.run(line) fails :no_fire | :cause_remains(_)
    }

    events = without_buzzer(bench.events_after(seen))
    seen = bench.latest_event()
    expect events.filter(event => event.starts_with("kept")) == model.kept
    expect line.starts_with("ADVANCE") or events.map(event => place(event)).is_sorted()
    for event in events {
      if event is "silence" | "reset" or event.starts_with("kept") { continue }
      expect monitor.get(subject(event)) is some(known) and known != event  // Each one is news.
      monitor[subject(event)] = event
    }

    expect bench.status()[1..] == model.status()
    expect monitor.values() == model.status()

    // A buzzer that's on hides what would sound it, so most steps are acknowledged.
    expect bench.is_buzzing() == model.is_buzzing
    if step % 4 > 0 {
      bench.run("ACK")
      model.is_buzzing = false
    }
  }
}

// The events after that number, with their times, apart from one sounder's.
fn events_without(sounder: Str, bench: Bench, after: Int) -> List<Text> {
  bench.events_after(after)
    .filter(event => subject(event.text) != "sounder {sounder}")
    .map(event => { "{event.time} {event.text}" })
}

// The model only picks the steps here. Its twin is never told to disable that sounder.
test "disabling a sounder changes no other event, and once it's over the sounder is as ever" {
  sounder = each("bell", "horn")
  var rng = random.new(each(0..20)), model = Model {}, bench = Bench(site()), twin = Bench(site())
  for _ in 0..400 {
    (line, is_allowed) = model.step(edit rng, may_disable: true)
    if not is_allowed { continue }
    (latest, twins_latest) = (bench.latest_event(), twin.latest_event())
    bench.run("{line}\nACK")
    if not line.starts_with("DISABLE {sounder} ") { twin.run("{line}\nACK") }
    expect events_without(sounder, bench, latest) == events_without(sounder, twin, twins_latest)
    for at, shown in bench.status()[1..] {
      is_disabled = subject(shown) == "sounder {sounder}" and shown.contains("disabled-until")
      expect is_disabled or shown == twin.status()[1 + at]
    }
  }
}
