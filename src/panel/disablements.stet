// DISABLE and ENABLE.
part of panel

// What DISABLE and ENABLE apply to: one device, or each detector in a zone.
pub type Target = device(Name) | zone(Name)

pub fn Panel.disable(edit self, target: Target, end: Int) {
  // It's refused if there's nothing to disable, or any of it is cut off, or it's an output and
  // some zone has an alarm.
  claim succeeds == (old self).may_disable(target)

  // It gives that end to each of the target's devices, and changes no other.
  claim if succeeds {
    every at, device in old @devices {
      @devices[at]
        == if (old self).covers(target, at) {
          Device { ..device, disabled_until: end }
        } else {
          device
        }
    }
  } else {
    identical(self, old self)
  }

  // A wait ends if its own detector is disabled. No other alarm changes, and so no fire ends.
  claim if succeeds {
    every id, zone in old @zones {
      @zones[id].alarm
        == if zone.alarm is :waiting(wait) and (old self).covers(target, wait.by) {
          :normal
        } else {
          zone.alarm
        }
    }
  }

  chosen = @select(target)
  if not chosen.any(at => @devices[at].can_be_disabled()) {
    fail Refusal.cannot_disable(target.word())
  }

  cut_off = chosen.filter(at => not @wiring.reaches(at))
  if not cut_off.is_empty() {
    fail Refusal.cut_off(cut_off.map(at => Text(@devices[at].name)))
  }

  // Even an output that's idle now may be needed by a later stage, or by another zone's alarm.
  if @has_alarm_anywhere() and chosen.any(at => not @devices[at].is_input()) {
    fail Refusal.in_alarm
  }

  for done, at in chosen {
    invariant every other, device in old @devices {
      @devices[other]
        == if chosen[..done].has(other) { Device { ..device, disabled_until: end } } else { device }
    }

    invariant every id, zone in old @zones {
      @zones[id].alarm
        == if zone.alarm is :waiting(wait) and chosen[..done].has(wait.by) {
          :normal
        } else {
          zone.alarm
        }
    }

    edit device = @devices[at]
    device.disabled_until = end
    @zones[device.zone].stop_waiting_on(at)
  }
}

pub fn Panel.enable(edit self, target: Target) {
  // It ends the disablement of each of the target's devices, and no other.
  claim every at, device in old @devices {
    @devices[at].kind == device.kind
      and @devices[at].disabled_until
        == if (old self).covers(target, at) { none } else { device.disabled_until }
  }

  // Smoke that's still there reaches its zone, or is kept if its detector is cut off.
  claim every at, device in old @devices {
    if @devices[at].is_alarming() and not device.is_alarming() { @has_taken_alarm(at) }
  }

  // Without such smoke, no zone changes.
  claim identical(@zones, old @zones)
    or any at, device in old @devices { (old self).covers(target, at) and device.kind.is_active() }

  chosen = @select(target)
  for done, at in chosen {
    invariant every other, device in old @devices {
      @devices[other].disabled_until
        == if chosen[..done].has(other) { none } else { device.disabled_until }
    }

    edit device = @devices[at]
    device.enable()
    poll(@wiring, at, edit device, edit @zones[device.zone])
  }
}

// Returns the positions of the target's devices, in the loop's order.
fn Panel.select(self, target: Target) -> List<Size> {
  claim if succeeds {
    (every at in result { at < @devices.size and @covers(target, at) })
      and every at in 0..@devices.size {
        if @covers(target, at) { result.has(at) }
      }
  } else {
    every at in 0..@devices.size { not @covers(target, at) }
  }

  :zone(name) = target else return [@find(target.word())]
  if not @zones.any(zone => zone.name == name) { fail Refusal.no_such_zone(name) }
  var chosen = List<Size>()
  for at, device in @devices {
    if device.kind is :detector(_) and @zones[device.zone].name == name { chosen.push(at) }
  }

  chosen
}

fn Target.word(self) -> Name {
  match self {
    :device(name) | :zone(name) => name
  }
}

// ## Terms for claims

// Whether the device is the target, or is one of its detectors.
pub spec fn Panel.covers(self, target: Target, at: Size) -> Bool {
  device = @devices[at]
  match target {
    :device(name) => device.name == name
    :zone(name) => device.kind is :detector(_) and @zones[device.zone].name == name
  }
}

// README.md's rule for DISABLE. It's spelled out, so that it shares no slip with `Zone.has_alarm`.
pub spec fn Panel.may_disable(self, target: Target) -> Bool {
  (any at in 0..@devices.size { @covers(target, at) }) and every at, device in @devices {
    if @covers(target, at) {
      @wiring.reaches(at) and match device.kind {
        :call_point(_) => false
        :detector(_) => true
        :sounder | :door | :damper => every zone in @zones { zone.alarm is :normal }
      }
    }
  }
}
