// SILENCE and RESET.
part of panel

pub fn Panel.silence(edit self) {
  // A zone that isn't in fire yet is left as it was, so its alarm will sound when it comes.
  claim @zones.size == old @zones.size
  claim every id, zone in old @zones { zone.alarm is :fire(_) or identical(@zones[id], zone) }

  // A zone in fire is silenced, and that's all that happens to it.
  claim every id, zone in old @zones {
    if zone.alarm is :fire(fire) {
      @zones[id].alarm == :fire(Fire { ..fire, is_silenced: true, has_press: false })
    }
  }

  claim succeeds == any zone in old @zones { zone.alarm is :fire(_) }

  if not @zones.any(zone => zone.alarm is :fire(_)) { fail Refusal.no_fire }
  for edit zone in @zones { zone.silence() }
}

pub fn Panel.reset(edit self) {
  // It's refused for a connected device with a cause, even in a normal zone unless it's disabled,
  // and for a cut-off input in a zone with an alarm, even with no cause. Nothing else refuses it.
  claim fails == any at in 0..@devices.size { (old self).is_in_the_way(at) }

  // The refusal names each of those devices.
  claim if fails :cause_remains(names) {
    every at, device in @devices {
      if @is_in_the_way(at) { names.has(device.name) }
    }
  } else {
    succeeds
  }

  claim if fails {
    identical(self, old self)
  } else {
    every zone in @zones { zone.alarm is :normal }
  }

  var causes = List<Text>()
  for at, device in @devices {
    if @holds_off_reset(at) { causes.push(device.name) }
  }

  if not causes.is_empty() { fail Refusal.cause_remains(causes) }
  for edit zone in @zones { zone.reset() }
}

fn Panel.holds_off_reset(self, at: Size) -> Bool {
  device = @devices[at]
  zone = @zones[device.zone]
  if @wiring.reaches(at) {
    return device.has_cause() and (zone.has_alarm() or not device.is_disabled())
  }

  // The fire may be what cut it off, so the panel doesn't assume that it has cleared.
  device.is_input() and zone.has_alarm()
}

// ## Terms for claims

// README.md's rule for RESET. It's spelled out, so that it shares no slip with `has_cause`.
pub spec fn Panel.is_in_the_way(self, at: Size) -> Bool {
  device = @devices[at]
  match device.kind {
    :sounder | :door | :damper => false
    _ if not @wiring.reaches(at) => @zones[device.zone].alarm is not :normal
    :call_point(is_pressed) => is_pressed
    _ if device.disabled_until is not none and @zones[device.zone].alarm is :normal => false
    :detector(detector) => detector.is_tripped or detector.sees_smoke()
  }
}
