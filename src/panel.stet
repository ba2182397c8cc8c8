// The panel and its building: its state, what always holds of it, and how it hears an alarm. Each
// kind of change has a part in panel/. Nothing here waits or reads a clock.
part panel/start, panel/inputs, panel/cable, panel/outputs
part panel/time, panel/disablements, panel/buttons

import ./detector { Level }
import ./device { Device, have_distinct_names }
import ./name { Name }
import ./refusal { Refusal }
import ./site { Site, every_alarm_sounds }
import ./wiring { Condition, Wiring }
import ./zone { Action, Alarm, Fire, Zone, ZoneId, max_delay }

pub type Panel {
  pub readonly zones: List<Zone>,
  pub readonly devices: List<Device>,
  pub readonly wiring: Wiring,
}
  claim @wiring.segments.size == @devices.size + 1
  claim every device in @devices { device.zone < @zones.size }
  claim have_distinct_names(@devices)
  // Every call point and detector has a sounder to evacuate.
  claim every_alarm_sounds(@zones, @devices)
  // Only a reset ends a fire, or takes back a stage that it has reached.
  claim every method except [reset] { keeps_fires(old @zones, @zones) }
  // Only the button silences a zone.
  claim every method except [silence] { silences_nothing(old @zones, @zones) }
  // Only SILENCE and RESET end a press's alarm, whatever smoke comes after it.
  claim every method except [silence, reset] {
    @zones.size == old @zones.size and every id, zone in old @zones {
      if zone.is_in_full_alarm() { @zones[id].is_in_full_alarm() }
    }
  }
  // Smoke never passes for a press.
  claim every method except [press, set_cable] { adds_no_press(old @zones, @zones) }
  // Between changes, an alarm is kept only while its device is cut off.
  claim every at, device in @devices {
    if device.has_kept_alarm { device.is_input() and not @wiring.reaches(at) }
  }
  // Nothing drops it meanwhile, and it reaches its zone with the change that connects the device.
  claim every method {
    @devices.size == old @devices.size and every at, device in old @devices {
      if device.has_kept_alarm { @has_taken_alarm(at) }
    }
  }
  // A call point can't be disabled, and a device that is keeps no alarm.
  claim every device in @devices {
    if device.is_disabled() {
      device.kind is not :call_point(_) and not device.has_kept_alarm
    }
  }
  // A connected device that's pressed or tripped is never ignored, unless it's disabled.
  claim every at, device in @devices {
    if device.is_alarming() {
      device.has_kept_alarm or @zones[device.zone].is_acting_on(at)
    }
  }
  // A zone's alarm is put down to one of its own inputs, and only an enabled detector's can wait.
  claim every id, zone in @zones { is_raised_in(id, zone.alarm, @devices) }
  // No wait is longer than the table allows.
  claim every zone in @zones {
    if zone.alarm is :waiting(wait) { 0 < wait.seconds_left <= zone.wait }
  }
  // Apart from time, a reset and disabling its detector, nothing ends or restarts a wait but a
  // fire.
  claim every method except [pass_second, reset, disable] {
    every id, zone in old @zones {
      if zone.alarm is :waiting(_) {
        @zones.get(id) is some(now) and (now.alarm == zone.alarm or now.alarm is :fire(_))
      }
    }
  }
  // No command begins a wait or a fire, or ends a silence, on a disabled detector's word.
  claim every method except [pass_second] {
    @zones.size == old @zones.size and every id, zone in @zones {
      if zone.is_newly_raised((old @zones)[id]) { @hears_enabled_device(old self, id) }
    }
  }
  // Only DISABLE, ENABLE and time begin, move or end a disablement.
  claim every method except [disable, enable, pass_second] {
    @devices.size == old @devices.size and every at, device in @devices {
      device.disabled_until == (old @devices)[at].disabled_until
    }
  }
  // While any zone has an alarm, an output's disablement can only run on or end.
  claim every method {
    if any zone in old @zones { zone.alarm is not :normal } {
      @devices.size == old @devices.size and every at, device in @devices {
        device.is_input()
          or device.disabled_until is none
          or device.disabled_until == (old @devices)[at].disabled_until
      }
    }
  }
  // Nothing changes what was installed.
  claim every method { @has_same_site(old self) }

pub fn Panel.empty() -> Panel { Panel { zones: [], devices: [], wiring: Wiring(0) } }

// Returns the device's position on the loop.
pub fn Panel.find(self, name: Name) -> Size {
  claim every at, device in @devices { (device.name == name) == (succeeds and result == at) }
  claim if succeeds { result < @devices.size }

  @devices.find_where(device => device.name == name) else fail Refusal.no_such_device(name)
}

fn Panel.has_alarm_anywhere(self) -> Bool { @zones.any(zone => zone.has_alarm()) }

// Hears the device's alarm, if it's keeping one and isn't cut off. This isn't a method, because the
// panel's claims don't hold until it has run.
fn poll(wiring: Wiring, at: Size, edit device: Device, edit zone: Zone) {
  if not device.has_kept_alarm or not wiring.reaches(at) { return }
  device.has_kept_alarm = false
  if device.is_call_point() { zone.hear_call_point(at) } else { zone.hear_detector(at) }
}

// Polls each device, in the loop's order.
fn poll_all(wiring: Wiring, edit devices: List<Device>, edit zones: List<Zone>) {
  proved require every device in devices { device.zone < zones.size }
  claim have_been_polled(devices.size, wiring, old devices, devices)
  claim have_heard(devices.size, wiring, old devices, old zones, zones)

  for at, edit device in devices {
    // Both claims hold of the devices so far.
    invariant have_been_polled(at, wiring, old devices, devices)
    invariant have_heard(at, wiring, old devices, old zones, zones)

    // Few devices have an alarm, and this saves looking up the others' zones each second.
    if device.has_kept_alarm { poll(wiring, at, edit device, edit zones[device.zone]) }
  }
}

// ## Terms for claims

// Of the first `count` devices, those that are connected have given up their alarms.
spec fn have_been_polled(count: Int, wiring: Wiring, before: [Device], after: [Device]) -> Bool {
  before.size == after.size and every at, device in before {
    after[at] == Device {
      ..device,
      has_kept_alarm: device.has_kept_alarm and (at >= count or not wiring.reaches(at)),
    }
  }
}

// The zones have heard those alarms, and nothing else.
spec fn have_heard(
  count: Int,
  wiring: Wiring,
  devices: [Device],
  before: [Zone],
  after: [Zone],
) -> Bool {
  before.size == after.size
    // Each alarm raises its zone's, and makes a fire of one that the zone already had.
    and (every at, device in devices {
      if at < count and device.has_kept_alarm and wiring.reaches(at) {
        after[device.zone].has_new_alarm()
          and (not device.is_call_point() or after[device.zone].is_in_full_alarm())
          and (before[device.zone].alarm is :normal or after[device.zone].alarm is :fire(_))
      }
    })
    // No other zone changes.
    and (every id, zone in before {
      identical(after[id], zone) or any at, device in devices {
        at < count and device.zone == id and device.has_kept_alarm and wiring.reaches(at)
      }
    })
    // A fire is never silenced and never loses its press, and only a press moves its stage.
    and every id, zone in before {
      if zone.alarm is :fire(earlier) {
        after[id].alarm is :fire(later)
          and (earlier.is_silenced or not later.is_silenced)
          and (later.has_press or not earlier.has_press)
          and (later.stage == earlier.stage or any at, device in devices {
            device.is_call_point() and device.has_kept_alarm and wiring.reaches(at)
          })
      }
    }
}

// A connected device in that zone, which isn't disabled, is a pressed call point, or has brought in
// a kept alarm, or has just tripped or been enabled in smoke.
spec fn Panel.hears_enabled_device(self, before: Panel, zone: Int) -> Bool {
  @devices.size == before.devices.size and any at, device in @devices {
    earlier = before.devices[at]
    device.zone == zone
      and @wiring.reaches(at)
      and device.disabled_until is none
      and (earlier.has_kept_alarm
        or (device.kind.is_active()
          and (device.is_call_point()
            or not earlier.kind.is_active()
            or earlier.disabled_until is not none)))
  }
}

// The device's alarm has just reached its zone, or is kept because the device is cut off.
pub spec fn Panel.has_taken_alarm(self, at: Size) -> Bool {
  device = @devices[at]
  if not @wiring.reaches(at) { return device.has_kept_alarm }
  zone = @zones[device.zone]
  if device.is_call_point() { zone.is_in_full_alarm() } else { zone.has_new_alarm() }
}

spec fn is_raised_in(zone: Int, alarm: Alarm, devices: [Device]) -> Bool {
  match alarm {
    :normal => true
    :waiting(wait) => devices.get(wait.by) is some(by)
      and by.zone == zone
      and by.kind is :detector(_)
      and not by.is_disabled()
    :fire(fire) => devices.get(fire.by) is some(by) and by.zone == zone and by.is_input()
  }
}

pub spec fn Panel.has_same_site(self, other: Panel) -> Bool {
  @zones.size == other.zones.size
    and @devices.size == other.devices.size
    and (every id, zone in @zones { zone.is_installed_as(other.zones[id]) })
    and every at, device in @devices { device.is_installed_as(other.devices[at]) }
}

pub spec fn keeps_fires(before: [Zone], after: [Zone]) -> Bool {
  before.size == after.size and every id in 0..after.size {
    if before[id].alarm is :fire(earlier) {
      after[id].alarm is :fire(later) and later.stage >= earlier.stage
    }
  }
}

pub spec fn silences_nothing(before: [Zone], after: [Zone]) -> Bool {
  before.size == after.size and every id in 0..after.size {
    if after[id].is_silenced() { before[id].is_silenced() }
  }
}

pub spec fn adds_no_press(before: [Zone], after: [Zone]) -> Bool {
  before.size == after.size and every id in 0..after.size {
    if after[id].has_press() { before[id].has_press() }
  }
}
