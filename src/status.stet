// What the panel shows: one line for the loop, and one for each zone and device. The history is
// made by comparing two statuses, so no rule has to remember to report what it changed.
import ./device { Device, Kind }
import ./panel { Panel }
import ./wiring { Diagnosis, Fault }
import ./zone { Alarm }

type ZoneStatus = normal | waiting(by: Size) | fire(by: Size) | silenced(by: Size)

pub type DeviceState =
  | unknown  // An input that's cut off.
  // A detector.
  | clear
  | smoke
  // A call point.
  | ready
  | pressed
  | quiet
  | alert
  | evacuate
  | held
  | released
  | open
  | closed

pub data DeviceStatus {
  state: DeviceState,
  is_dirty: Bool = false,
  disabled_until: Int?,
  is_cut_off: Bool = false,
}

fn DeviceStatus.is_disabled(self) -> Bool { @disabled_until is not none }

fn DeviceStatus.shows_alarm(self) -> Bool { @state is :smoke | :pressed and not @is_disabled() }

pub type Status {
  wiring: Diagnosis,
  zones: List<ZoneStatus>,
  pub readonly devices: List<DeviceStatus>,
  kept: List<Size>,  // The devices that are keeping an alarm. No line shows that.
}
  claim every at in @kept { at < @devices.size }

pub fn Status.new(panel: Panel) -> Status {
  Status {
    wiring: panel.wiring.diagnosis,
    zones: panel.zones.map(zone => zone_status(zone.alarm)),
    devices: List.filled_by(panel.devices.size, at => device_status(panel, at)),
    kept: kept_alarms(panel),
  }
}

fn kept_alarms(panel: Panel) -> List<Size> {
  claim every at in result { at < panel.devices.size and panel.devices[at].has_kept_alarm }

  claim every at, device in panel.devices {
    if device.has_kept_alarm { result.has(at) }
  }

  var kept = List<Size>()
  if panel.wiring.diagnosis is not :split(_, _) { return kept }  // Nothing is cut off.
  for at, device in panel.devices {
    if device.has_kept_alarm { kept.push(at) }
  }

  kept
}

fn zone_status(alarm: Alarm) -> ZoneStatus {
  match alarm {
    :normal => :normal
    :waiting(wait) => :waiting(wait.by)
    :fire(fire) => if fire.is_silenced { :silenced(fire.by) } else { :fire(fire.by) }
  }
}

fn device_status(panel: Panel, at: Size) -> DeviceStatus {
  require at < panel.devices.size
  claim result.is_cut_off == not panel.wiring.reaches(at)
  claim result.disabled_until == panel.devices[at].disabled_until

  // A connected sounder does what it's told to, and `evacuate` overrides `alert`.
  spec can_sound = panel.devices[at].kind is :sounder and panel.wiring.reaches(at)
  claim (result.state is :evacuate) == (can_sound and panel.is_told_to(at, :evacuate))
  claim (result.state is :alert)
    == (can_sound and panel.is_told_to(at, :alert) and not panel.is_told_to(at, :evacuate))

  // A connected door or damper follows the table, unless it's disabled.
  spec zone = panel.devices[at].zone
  spec is_enabled = panel.devices[at].disabled_until is none
  claim if panel.devices[at].kind is :door {
    result.state
      == if result.is_cut_off or (is_enabled and panel.orders(:release, zone)) {
        :released
      } else {
        :held
      }
  }

  claim if panel.devices[at].kind is :damper {
    result.state
      == if result.is_cut_off or (is_enabled and panel.orders(:close, zone)) {
        :closed
      } else {
        :open
      }
  }

  device = panel.devices[at]
  disabled_until = device.disabled_until
  if not panel.wiring.reaches(at) {
    return DeviceStatus { state: state_when_cut_off(device.kind), disabled_until, is_cut_off: true }
  }

  DeviceStatus {
    state: device_state(panel, device),
    is_dirty: device.kind is :detector(detector) and detector.is_dirty(),
    disabled_until,
  }
}

// Outputs draw their power from the loop, and doors and dampers fail safe without it.
table state_when_cut_off(kind: Kind) -> DeviceState {
  :detector(_)   => :unknown
  :call_point(_) => :unknown
  :sounder       => :quiet
  :door          => :released
  :damper        => :closed
}

fn device_state(panel: Panel, device: Device) -> DeviceState {
  match device.kind {
    :detector(detector) => if detector.is_tripped { :smoke } else { :clear }
    :call_point(is_pressed) => if is_pressed { :pressed } else { :ready }
    :sounder if panel.sounds(device, :evacuate) => :evacuate
    :sounder if panel.sounds(device, :alert) => :alert
    :sounder => :quiet
    :door => if panel.shuts(device) { :released } else { :held }
    :damper => if panel.shuts(device) { :closed } else { :open }
  }
}

// The devices that were keeping an alarm, and have now been connected.
fn brought_in(before: Status, after: Status) -> List<Size> {
  require before.devices.size == after.devices.size

  before.kept.filter(at => not after.devices[at].is_cut_off)
}

// Whether something has happened that a person has to acknowledge.
pub fn needs_attention(before: Status, after: Status) -> Bool {
  if after.wiring.has_new_fault(before.wiring) { return true }
  for at, zone in after.zones {
    if zone != before.zones[at] and zone is :waiting(_) | :fire(_) { return true }
  }

  for at, device in after.devices {
    earlier = before.devices[at]
    if device.shows_alarm() and not earlier.shows_alarm() { return true }
    if device.is_dirty and not earlier.is_dirty { return true }
  }

  not brought_in(before, after).is_empty()
}

// ## As text

pub fn lines(panel: Panel) -> List<Text> {
  claim result.size == 1 + panel.zones.size + panel.devices.size
  claim result[0] == loop_line(panel, panel.wiring.diagnosis)
  claim every at, zone in panel.zones {
    result[1 + at] == zone_line(panel, at, zone_status(zone.alarm))
  }

  claim every at in 0..panel.devices.size {
    result[1 + panel.zones.size + at] == device_line(panel, at, device_status(panel, at))
  }

  status = Status(panel)
  var shown: List<Text> = [loop_line(panel, status.wiring)]
  for at, zone in status.zones { shown.push(zone_line(panel, at, zone)) }
  for at, device in status.devices { shown.push(device_line(panel, at, device)) }
  shown
}

// Returns the lines that differ, and one for each kept alarm that was brought in. Causes come
// before their effects: the loop, inputs, kept alarms, zones and then outputs.
pub fn changes(panel: Panel, before: Status, after: Status) -> List<Text> {
  require before.zones.size == after.zones.size
  require before.devices.size == after.devices.size == panel.devices.size
  claim if after.wiring != before.wiring { result.has(loop_line(panel, after.wiring)) }
  claim every at, zone in after.zones {
    if zone != before.zones[at] { result.has(zone_line(panel, at, zone)) }
  }

  claim every at, device in after.devices {
    if device != before.devices[at] { result.has(device_line(panel, at, device)) }
  }

  claim every at in brought_in(before, after) { result.has(kept_line(panel, at)) }

  // It has no more lines than that.
  claim result.size
    == (if after.wiring != before.wiring { 1 } else { 0 })
      + range_list(0, after.zones.size).count(at => after.zones[at] != before.zones[at])
      + range_list(0, after.devices.size).count(at => after.devices[at] != before.devices[at])
      + brought_in(before, after).size

  var cable = List<Text>()
  if after.wiring != before.wiring { cable.push(loop_line(panel, after.wiring)) }

  var inputs = List<Text>(), zones = List<Text>(), outputs = List<Text>()
  for at, zone in after.zones {
    invariant every done in 0..at {
      after.zones[done] == before.zones[done]
        or zones.has(zone_line(panel, done, after.zones[done]))
    }

    invariant zones.size == range_list(0, at).count(done => after.zones[done] != before.zones[done])

    if zone != before.zones[at] { zones.push(zone_line(panel, at, zone)) }
  }

  for at, device in after.devices {
    invariant every done in 0..at {
      after.devices[done] == before.devices[done]
        or inputs.has(device_line(panel, done, after.devices[done]))
        or outputs.has(device_line(panel, done, after.devices[done]))
    }

    invariant inputs.size + outputs.size
      == range_list(0, at).count(done => after.devices[done] != before.devices[done])

    if device == before.devices[at] { continue }
    edit group = if panel.devices[at].is_input() { inputs } else { outputs }
    group.push(device_line(panel, at, device))
  }

  kept = brought_in(before, after).map(at => kept_line(panel, at))
  cable + inputs + kept + zones + outputs
}

fn loop_line(panel: Panel, diagnosis: Diagnosis) -> Text {
  match diagnosis {
    :intact => "loop intact"
    :single(fault) => "loop {fault_words(panel, fault)}"
    :split(first, last) => "loop {fault_words(panel, first)} {fault_words(panel, last)}"
  }
}

fn fault_words(panel: Panel, fault: Fault) -> Text {
  require fault.segment <= panel.devices.size
  spec first = panel.joint(fault.segment).word()
  spec second = panel.joint(fault.segment + 1).word()
  claim result == if fault.is_short { "short {first} {second}" } else { "break {first} {second}" }

  at = fault.segment
  from: Str = if at == 0 { "OUT" } else { panel.devices[at - 1].name }
  to: Str = if at == panel.devices.size { "RETURN" } else { panel.devices[at].name }
  "{if fault.is_short { "short" } else { "break" }} {from} {to}"
}

fn zone_line(panel: Panel, at: Size, status: ZoneStatus) -> Text {
  state: Text = match status {
    :normal => "normal"
    :waiting(by) => "waiting {panel.devices[by].name}"
    :fire(by) => "fire {panel.devices[by].name}"
    :silenced(by) => "silenced {panel.devices[by].name}"
  }

  "zone {panel.zones[at].name} {state}"
}

fn device_line(panel: Panel, at: Size, status: DeviceStatus) -> Text {
  require at < panel.devices.size
  claim result.starts_with("{kind_word(panel.devices[at].kind)} {panel.devices[at].name} ")
  claim if status.is_cut_off { result.ends_with(" cut-off") }
  claim if status.disabled_until is some(end) {
    if status.is_cut_off {
      result.ends_with(" disabled-until {end} cut-off")
    } else {
      result.ends_with(" disabled-until {end}")
    }
  }

  device = panel.devices[at]
  var line =
    "{kind_word(device.kind)} {device.name} {panel.zones[device.zone].name} {status.state.name}"
  if status.is_dirty { line.add(" dirty") }
  if status.disabled_until is some(end) { line.add(" disabled-until {end}") }
  if status.is_cut_off { line.add(" cut-off") }
  line
}

pub fn kept_line(panel: Panel, at: Size) -> Text {
  require at < panel.devices.size

  device = panel.devices[at]
  "kept {kind_word(device.kind)} {device.name} {panel.zones[device.zone].name}"
}

pub table kind_word(kind: Kind) -> Str {
  :detector(_)   => "detector"
  :call_point(_) => "callpoint"
  :sounder       => "sounder"
  :door          => "door"
  :damper        => "damper"
}

// ## Terms for claims

// What the history has to tell of a change. rules.stet proves that it leaves nothing out.
pub fn news(before: Panel, after: Panel) -> List<Text> {
  changes(after, Status(before), Status(after))
}
