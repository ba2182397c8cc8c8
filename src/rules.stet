// The spec's rules, from what a caller does to what the status shows. The server doesn't call these
// functions. Each is like a test, but its claim proves it for every site and every state.
//
// A rule about one call is a claim on the function that keeps it, such as `Panel.reset` or
// `Simulator.install`. One that always holds is a claim on Panel, Simulator or Wiring.
import ./buzzer { sounds_buzzer }
import ./panel { Joint, Panel }
import ./status { Status, kind_word }
import ./zone { Delay, Zone }

fn is_evacuating(panel: Panel, sounder: Size) -> Bool {
  Status(panel).devices[sounder].state is :evacuate
}

spec fn is_sounder(panel: Panel, at: Size) -> Bool {
  panel.devices.get(at) is some(device) and device.kind is :sounder
}

// Whether the table has that input evacuate that sounder, and both are connected.
spec fn can_sound(panel: Panel, input: Size, sounder: Size) -> Bool {
  panel.devices.get(input) is some(cause)
    and panel.devices.get(sounder) is some(effect)
    and effect.is_evacuated_by(panel.zones[cause.zone])
    and panel.wiring.reaches(input)
    and panel.wiring.reaches(sounder)
}

// ## A call point alarms without delay

// Every sounder that it can sound shows `evacuate` at once, whatever was waiting, silenced or
// disabled.
pub fn a_press_sounds_each_sounder(start: Panel, call_point: Size, sounder: Size) -> Bool {
  proved require can_sound(start, call_point, sounder) and start.devices[call_point].is_call_point()
  claim succeeds and result

  var panel = start
  panel.press(call_point)
  is_evacuating(panel, sounder)
}

// They go on showing it for as long as the press's alarm lasts, and so they do for a kept press.
pub fn a_full_alarm_sounds_each_sounder(panel: Panel, zone: Size, sounder: Size) -> Bool {
  proved require panel.zones.get(zone) is some(cause) and cause.is_in_full_alarm()
  proved require is_sounder(panel, sounder) and panel.wiring.reaches(sounder)
  proved require panel.devices[sounder].is_evacuated_by(panel.zones[zone])
  claim result

  is_evacuating(panel, sounder)
}

// There always is such a sounder, unless the loop has two faults.
pub fn a_press_is_always_heard(start: Panel, call_point: Size) -> Bool {
  proved require start.devices.get(call_point) is some(device) and device.is_call_point()
  proved require start.wiring.has_one_fault_at_most()
  claim succeeds and result

  var panel = start
  panel.press(call_point)
  Status(panel).devices.any(device => device.state is :evacuate)
}

// ## Silencing never suppresses a later alarm from another zone

// What else happens in one second.
pub data Second { time: Int, has_silence: Bool, is_new_hour: Bool }

// Smoke in a zone that isn't silenced shows as `evacuate` within ten seconds, plus the wait and the
// delay that the table gives. Other zones may be silenced already, and the button may be pressed
// again in any second until that sounder is due. Neither device is disabled.
pub fn smoke_sounds_despite_silence(
  start: Panel,
  at: Size,
  sounder: Size,
  seconds: [Second],
) -> Bool {
  proved require can_sound(start, at, sounder) and is_in_smoke(start, at)
  proved require not zone_of(start, at).is_silenced() and not start.devices[sounder].is_disabled()
  proved require seconds.size >= 10 + zone_of(start, at).wait + delay(start, at, sounder)
  claim result

  stage = delay(start, at, sounder)
  var panel = start
  for elapsed, second in seconds {
    // The seconds that are left are always enough.
    invariant is_due_within(panel, at, stage, seconds.size - elapsed)
    invariant not panel.devices[sounder].is_disabled()

    is_due = zone_of(panel, at).alarm is :fire(fire) and fire.stage >= stage
    if second.has_silence and not is_due {
      panel.silence() catch _ {}
    }

    count_down(edit panel, at, sounder, seconds.size - elapsed, second.time)
    if second.is_new_hour { panel.pass_hour() }
  }

  is_evacuating(panel, sounder)
}

// Passes a second, and shows that it brings the evacuation a second nearer.
fn count_down(edit panel: Panel, at: Size, sounder: Size, seconds: Size, time: Int) {
  proved require can_sound(panel, at, sounder) and is_in_smoke(panel, at)
  proved require is_due_within(panel, at, delay(panel, at, sounder), seconds)
  claim panel.has_same_site(old panel) and identical(panel.wiring, old panel.wiring)
  claim is_in_smoke(panel, at)
  claim (old panel).devices[sounder].is_disabled() or not panel.devices[sounder].is_disabled()
  claim is_due_within(panel, at, delay(old panel, at, sounder), seconds - 1)

  panel.pass_second(time)
}

fn zone_of(panel: Panel, at: Size) -> read Zone { panel.zones[panel.devices[at].zone] }

// Whether it's a detector that sees smoke, and isn't disabled.
spec fn is_in_smoke(panel: Panel, at: Size) -> Bool {
  device = panel.devices[at]
  device.kind is :detector(detector) and detector.sees_smoke() and not device.is_disabled()
}

fn delay(panel: Panel, input: Size, sounder: Size) -> Delay {
  zone_of(panel, input).delay(:evacuate, panel.devices[sounder].zone) else 0
}

// Whether the detector's zone is on course to reach that stage of a fire in that many seconds.
spec fn is_due_within(panel: Panel, at: Size, stage: Delay, seconds: Int) -> Bool {
  :detector(detector) = panel.devices[at].kind else return false
  zone = zone_of(panel, at)
  match zone.alarm {
    :fire(fire) => if fire.stage < stage {
      fire.stage + seconds >= stage
    } else {
      not fire.is_silenced
    }
    :waiting(wait) if wait.by == at and detector.is_tripped => wait.seconds_left + stage <= seconds
    :normal | :waiting(_) => detector.trips_within(seconds - zone.wait - stage)
  }
}

// ## One break loses no device, and is reported between the right two

// Any two neighbors are accepted in either order, and the status names them in the loop's order.
pub fn a_break_is_reported_by_name(start: Panel, segment: Size, one: Joint, other: Joint) -> Bool {
  proved require start.wiring.diagnosis is :intact and start.joins(segment, one, other)
  claim succeeds and result

  var panel = start
  panel.set_cable(panel.segment_between(one, other), :broken)
  expected = "loop break {start.joint(segment).word()} {start.joint(segment + 1).word()}"
  status.lines(panel)[0] == expected and not Status(panel).devices.any(device => device.is_cut_off)
}

// ## The history tells every change, and names what's cut off or kept
// `commands.run` and `Simulator.advance` claim that the history gets each line of `status.news`.

pub fn a_changed_loop_is_news(before: Panel, after: Panel) -> Bool {
  proved require after.has_same_site(before)
  claim result

  line = status.lines(after)[0]
  line == status.lines(before)[0] or status.news(before, after).has(line)
}

pub fn a_changed_zone_is_news(before: Panel, after: Panel, at: Size) -> Bool {
  proved require after.has_same_site(before) and at < after.zones.size
  claim result

  line = status.lines(after)[1 + at]
  line == status.lines(before)[1 + at] or status.news(before, after).has(line)
}

pub fn a_changed_device_is_news(before: Panel, after: Panel, at: Size) -> Bool {
  proved require after.has_same_site(before) and at < after.devices.size
  claim result

  line = status.lines(after)[1 + after.zones.size + at]
  line == status.lines(before)[1 + after.zones.size + at] or status.news(before, after).has(line)
}

pub fn a_cut_off_device_is_named(before: Panel, after: Panel, at: Size) -> Bool {
  proved require after.has_same_site(before) and at < after.devices.size
  proved require before.wiring.reaches(at) and not after.wiring.reaches(at)
  claim result

  device = after.devices[at]
  line = status.lines(after)[1 + after.zones.size + at]
  status.news(before, after).has(line)
    and line.starts_with("{kind_word(device.kind)} {device.name} ")
    and line.ends_with(" cut-off")
}

// Whatever change brings it in, and whatever its device and its zone show then.
pub fn a_kept_alarm_is_named(before: Panel, after: Panel, at: Size) -> Bool {
  proved require after.has_same_site(before) and at < after.devices.size
  proved require before.devices[at].has_kept_alarm and after.wiring.reaches(at)
  claim result

  device = after.devices[at]
  kind = if device.is_call_point() { "callpoint" } else { "detector" }
  prove status.kept_line(after, at) == "kept {kind} {device.name} {after.zones[device.zone].name}"
  status.news(before, after).has("kept {kind} {device.name} {after.zones[device.zone].name}")
}

// ## The panel always shows what's disabled, and until when

pub fn a_disablement_is_shown(panel: Panel, at: Size, end: Int) -> Bool {
  proved require panel.devices.get(at) is some(device) and device.disabled_until == end
  claim result

  line = status.lines(panel)[1 + panel.zones.size + at]
  line.starts_with("{kind_word(panel.devices[at].kind)} {panel.devices[at].name} ")
    and (line.ends_with(" disabled-until {end}") or line.ends_with(" disabled-until {end} cut-off"))
}

// ## Smoke that outlasts a disablement raises the alarm

// In the very second that it ends, whatever was silenced or acknowledged.
pub fn smoke_is_heard_at_the_end(start: Panel, at: Size, end: Int) -> Bool {
  proved require start.devices.get(at) is some(device) and device.disabled_until == end
  proved require start.devices[at].kind is :detector(detector) and detector.sampled().is_tripped
  claim result

  var panel = start
  panel.pass_second(end)
  if not panel.wiring.reaches(at) { return panel.devices[at].has_kept_alarm }
  sounds_buzzer(start, panel) and match zone_of(panel, at).alarm {
    :normal => false
    :waiting(wait) => wait.by == at
    :fire(fire) => not fire.is_silenced
  }
}

// ## A disabled sounder ignores smoke, and changes nothing else

// If a press calls for any sound in its zone, it shows what ENABLE would make it show, so it never
// tells people to wait when they should leave. Otherwise it's quiet.
pub fn a_disabled_sounder_is_right_or_quiet(start: Panel, sounder: Size) -> ProofOnly<Bool> {
  proved require is_sounder(start, sounder) and start.devices[sounder].is_disabled()
  claim succeeds and result

  var enabled = start
  enabled.enable(:device(start.devices[sounder].name))
  target = start.devices[sounder].zone
  spec is_pressed_for = any zone in start.zones {
    zone.has_press() and (zone.calls_for(:alert, target) or zone.calls_for(:evacuate, target))
  }

  shown = Status(start).devices[sounder].state
  if_enabled = Status(enabled).devices[sounder].state
  proof_only(if is_pressed_for { shown == if_enabled } else { shown is :quiet })
}

// No other device shows anything else, no zone's alarm changes, and the buzzer isn't sounded.
spec fn leaves_the_rest(before: Panel, after: Panel, sounder: Size) -> Bool {
  after.has_same_site(before)
    and (every id, zone in before.zones { after.zones[id].alarm == zone.alarm })
    and (every at in 0..before.devices.size {
      at == sounder or Status(after).devices[at] == Status(before).devices[at]
    })
    and not sounds_buzzer(before, after)
}

pub fn disabling_a_sounder_leaves_the_rest(
  start: Panel,
  sounder: Size,
  end: Int,
) -> ProofOnly<Bool> {
  proved require is_sounder(start, sounder)
  claim if succeeds { result }

  var panel = start
  panel.disable(:device(start.devices[sounder].name), end)
  proof_only(leaves_the_rest(start, panel, sounder))
}

pub fn enabling_a_sounder_leaves_the_rest(start: Panel, sounder: Size) -> ProofOnly<Bool> {
  proved require is_sounder(start, sounder)
  claim succeeds and result

  var panel = start
  panel.enable(:device(start.devices[sounder].name))
  proof_only(leaves_the_rest(start, panel, sounder))
}

// ## A fire that outlasts a sounder's disablement sounds it

// In the very second that it ends, for any fire that isn't silenced and has reached that stage.
pub fn a_sounder_joins_in_at_the_end(start: Panel, zone: Size, sounder: Size, end: Int) -> Bool {
  proved require is_sounder(start, sounder) and start.wiring.reaches(sounder)
  proved require start.devices[sounder].disabled_until == end and zone < start.zones.size
  claim result

  var panel = start
  panel.pass_second(end)
  cause = start.zones[zone]
  target = start.devices[sounder].zone
  match Status(panel).devices[sounder].state {
    :evacuate => true
    :alert => not cause.calls_for(:evacuate, target)
    else => not cause.calls_for(:evacuate, target) and not cause.calls_for(:alert, target)
  }
}
