// What each second and each hour does to the panel.
part of panel

pub fn Panel.pass_hour(edit self) {
  claim every at, device in old @devices {
    @devices[at].kind
      == if device.kind is :detector(detector) {
        :detector(detector.an_hour_on())
      } else {
        device.kind
      }
  }

  for edit device in @devices {
    if edit device.kind is :detector(detector) { detector.pass_hour() }
  }
}

// Lives through the second that brings the time to `now`.
pub fn Panel.pass_second(edit self, now: Int) {
  claim if (old self).stays_settled_at(now) { identical(self, old self) }

  // Every detector takes one sample, even if it's cut off.
  claim every at, device in old @devices {
    @devices[at].kind
      == if device.kind is :detector(detector) {
        :detector(detector.sampled())
      } else {
        device.kind
      }
  }

  // A disablement ends in its own second, even if the device is cut off, and no sooner.
  claim every at, device in old @devices {
    @devices[at].disabled_until
      == if device.disabled_until is some(end) and now < end { some(end) } else { none }
  }

  // Every fire comes a second nearer to its later stages.
  claim every id, zone in old @zones {
    if zone.alarm is :fire(before) {
      @zones[id].alarm is :fire(after) and after.stage == min(before.stage + 1, max_delay)
    }
  }

  // A stage of sound comes even if the fire was silenced before it.
  claim every id, zone in old @zones {
    every action: Action, target: ZoneId {
      if action.is_audible and zone.is_next_stage(action, target) { not @zones[id].is_silenced() }
    }
  }

  // A detector's trip reaches its zone in the same second, or is kept if it's cut off. A
  // disablement that ends in smoke counts as a trip, and smoke during one doesn't.
  claim every at, device in old @devices {
    if @devices[at].is_alarming() and not device.is_alarming() { @has_taken_alarm(at) }
  }

  // In a zone that's waiting, a connected detector's trip is a second opinion.
  claim every at, device in old @devices {
    if @devices[at].is_alarming() and not device.is_alarming() and @wiring.reaches(at) {
      (old @zones)[device.zone].alarm is :normal or @zones[device.zone].alarm is :fire(_)
    }
  }

  // A zone can't be kept waiting, whatever its detectors do.
  claim every id, zone in old @zones {
    if zone.alarm is :waiting(before) and @zones[id].alarm is :waiting(after) {
      after.seconds_left < before.seconds_left
    }
  }

  // No fire begins without an enabled detector that shows smoke, unless a wait's own detector is
  // cut off.
  claim every id, zone in old @zones {
    if zone.alarm is not :fire(_) and @zones[id].alarm is :fire(_) {
      (zone.alarm is :waiting(wait) and not @wiring.reaches(wait.by))
        or any at, device in @devices {
          device.zone == id and device.is_alarming() and @wiring.reaches(at)
        }
    }
  }

  // A wait runs down, and ends in a fire unless its detector is connected and has cleared.
  claim every id, zone in old @zones {
    if zone.alarm is :waiting(before) {
      (@zones[id].alarm is :fire(fire) and not fire.is_silenced)
        or if before.seconds_left > 1 {
          @zones[id].alarm is :waiting(after)
            and after.by == before.by
            and after.seconds_left == before.seconds_left - 1
        } else {
          @wiring.reaches(before.by) and not @devices[before.by].kind.is_active()
        }
    }
  }

  // Disabled smoke raises nothing. Without a new alarm from an enabled device, a zone just follows
  // its clock.
  claim every id, zone in old @zones {
    @hears_enabled_device(old self, id) or match zone.alarm {
      :normal => @zones[id].alarm is :normal
      :waiting(wait) => @zones[id].alarm is not :fire(_)
        or (wait.seconds_left == 1
          and (@devices[wait.by].kind.is_active() or not @wiring.reaches(wait.by)))
      :fire(fire) => not fire.is_silenced or @zones[id].is_silenced() or zone.is_about_to_sound()
    }
  }

  // The samples come first, so that a wait's last second counts like any other.
  for edit device in @devices { device.pass_second(now) }

  prove every at, device in @devices {
    before = (old @devices)[at]
    device.zone == before.zone
      and device.has_kept_alarm
        == (before.has_kept_alarm or (device.is_alarming() and not before.is_alarming()))
  }

  prove every at, device in @devices {
    if device.has_kept_alarm {
      device.is_input() and (not @wiring.reaches(at) or not device.is_call_point())
    }
  }

  for id, edit zone in @zones {
    zone.pass_second(
      zone.alarm is :waiting(wait)
        and @wiring.reaches(wait.by)
        and not shows_alarm(@wiring, @devices, id)
    )
  }

  spec sampled = @devices
  spec ticked = @zones
  prove every id, zone in old @zones {
    match zone.alarm {
      :normal => ticked[id].alarm is :normal
      :fire(before) => ticked[id].alarm is :fire(after)
        and after.by == before.by
        and after.stage == min(before.stage + 1, max_delay)
      :waiting(before) => match ticked[id].alarm {
        :waiting(after) => after.by == before.by and after.seconds_left == before.seconds_left - 1
        :fire(fire) => before.seconds_left == 1 and not fire.is_silenced
        :normal => before.seconds_left == 1
          and @wiring.reaches(before.by)
          and not sampled[before.by].kind.is_active()
      }
    }
  }

  for at, edit device in @devices {
    // Hearing a trip neither moves a fire's stage nor silences it.
    invariant every id, zone in ticked {
      if zone.alarm is :fire(before) {
        @zones[id].alarm is :fire(after)
          and after.stage == before.stage
          and (before.is_silenced or not after.is_silenced)
      }
    }

    // A new trip finds its zone's wait still open, and turns it into a fire.
    invariant every other, tripped in sampled {
      if tripped.has_kept_alarm
          and @wiring.reaches(other)
          and (old @zones)[tripped.zone].alarm is not :normal {
        @zones[tripped.zone].alarm is :fire(_)
          or (other >= at and @zones[tripped.zone].alarm is :waiting(_))
      }
    }

    invariant every other, polled in @devices {
      polled == Device {
        ..sampled[other],
        has_kept_alarm: sampled[other].has_kept_alarm
          and (other >= at or not @wiring.reaches(other)),
      }
    }

    // Each trip that has been heard has raised its zone's alarm.
    invariant every other, tripped in sampled {
      if other < at and tripped.has_kept_alarm and @wiring.reaches(other) {
        @zones[tripped.zone].has_new_alarm()
      }
    }

    // Nothing else changes an alarm.
    invariant every id, zone in ticked {
      @zones[id].alarm == zone.alarm or any other, tripped in sampled {
        tripped.zone == id and tripped.has_kept_alarm and @wiring.reaches(other)
      }
    }

    // So no wait begins afresh.
    invariant every id, zone in old @zones {
      if zone.alarm is :waiting(_) and @zones[id].alarm is :waiting(_) {
        @zones[id].alarm == ticked[id].alarm
      }
    }

    poll(@wiring, at, edit device, edit @zones[device.zone])
  }
}

// Whether a connected device in that zone is tripped or pressed, and isn't disabled.
fn shows_alarm(wiring: Wiring, devices: [Device], zone: Int) -> Bool {
  claim result == any at, device in devices {
    device.zone == zone and device.is_alarming() and wiring.reaches(at)
  }

  for at, device in devices {
    if device.zone == zone and device.is_alarming() and wiring.reaches(at) { return true }
  }

  false
}

// Whether `pass_second` would change nothing until a disablement ends, so that the clock can skip
// ahead.
pub fn Panel.is_settled(self) -> Bool {
  @zones.all(zone => zone.is_settled()) and @devices.all(device => device.is_settled())
}

// The first second in which a disablement ends, or `limit` if that's sooner.
pub fn Panel.next_ending(self, limit: Int) -> Int {
  claim result <= limit
  claim every device in @devices {
    if device.disabled_until is some(end) { result <= end }
  }

  claim result == limit or any device in @devices { device.disabled_until == result }

  var first = limit
  for device in @devices {
    if device.disabled_until is some(end) { first = min(first, end) }
  }

  first
}

// ## Terms for claims

// The panel is settled, and no disablement has run out by that second.
pub spec fn Panel.stays_settled_at(self, time: Int) -> Bool {
  @is_settled() and every device in @devices {
    if device.disabled_until is some(end) { time < end }
  }
}
