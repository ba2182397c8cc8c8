// What each second and each hour does to the panel.
part of panel

pub fn Panel.pass_hour(edit self) {
  claim every at, device in old @devices {
    @devices[at].kind
      == if device.kind is :detector(detector) {
        :detector(detector.an_hour_on())
      } else {
        device.kind
      }
  }

  for edit device in @devices {
    if edit device.kind is :detector(detector) { detector.pass_hour() }
  }
}

// Lives through the second that brings the time to `now`.
pub fn Panel.pass_second(edit self, now: Int) {
  spec before = old self
  claim if before.stays_settled_at(now) { identical(self, before) }
  claim samples_each_detector(before, self)
  claim ends_disablements_on_time(before, self, now)
  claim moves_fires_on(before, self)
  claim runs_waits_down(before, self)
  claim takes_each_trip(before, self)
  claim begins_no_fire_without_smoke(before, self)
  claim ignores_disabled_smoke(before, self)

  // The samples come first, so that a wait's last second counts like any other.
  take_samples(edit @devices, now)
  move_zones_on(@wiring, @devices, edit @zones)
  poll_all(@wiring, edit @devices, edit @zones)
}

fn take_samples(edit devices: List<Device>, now: Int) {
  proved require every device in devices { not (device.is_disabled() and device.has_kept_alarm) }

  // A device that trips, or whose disablement ends in smoke, keeps that alarm until it's polled.
  claim devices.size == old devices.size and every at, before in old devices {
    devices[at].is_installed_as(before)
      and devices[at].has_kept_alarm
        == (before.has_kept_alarm or (devices[at].is_alarming() and not before.is_alarming()))
  }

  for edit device in devices { device.pass_second(now) }
}

fn move_zones_on(wiring: Wiring, devices: [Device], edit zones: List<Zone>) {
  claim zones.size == old zones.size and every id, before in old zones {
    zones[id].is_a_second_after(before, is_all_clear(wiring, devices, id, before.alarm))
  }

  for id, edit zone in zones {
    zone.pass_second(is_all_clear(wiring, devices, id, zone.alarm))
  }
}

// Whether the zone has a wait that may end without a fire. A detector that's cut off can't show
// that it has cleared.
fn is_all_clear(wiring: Wiring, devices: [Device], zone: Int, alarm: Alarm) -> Bool {
  alarm is :waiting(wait) and wiring.reaches(wait.by) and not shows_alarm(wiring, devices, zone)
}

// Whether a connected device in that zone is tripped or pressed, and isn't disabled.
fn shows_alarm(wiring: Wiring, devices: [Device], zone: Int) -> Bool {
  claim result == any at, device in devices {
    device.zone == zone and device.is_alarming() and wiring.reaches(at)
  }

  for at, device in devices {
    if device.zone == zone and device.is_alarming() and wiring.reaches(at) { return true }
  }

  false
}

// Whether `pass_second` would change nothing until a disablement ends, so that the clock can skip
// ahead.
pub fn Panel.is_settled(self) -> Bool {
  @zones.all(zone => zone.is_settled()) and @devices.all(device => device.is_settled())
}

// The first second in which a disablement ends, or `limit` if that's sooner.
pub fn Panel.next_ending(self, limit: Int) -> Int {
  claim result <= limit
  claim every device in @devices {
    if device.disabled_until is some(end) { result <= end }
  }

  claim result == limit or any device in @devices { device.disabled_until == result }

  var first = limit
  for device in @devices {
    if device.disabled_until is some(end) { first = min(first, end) }
  }

  first
}

// ## Terms for claims

// The panel is settled, and no disablement has run out by that second.
pub spec fn Panel.stays_settled_at(self, time: Int) -> Bool {
  @is_settled() and every device in @devices {
    if device.disabled_until is some(end) { time < end }
  }
}

// ## The rules of one second

// Every detector takes one sample, even if it's cut off.
spec fn samples_each_detector(before: Panel, after: Panel) -> Bool {
  after.devices.size == before.devices.size and every at, device in before.devices {
    after.devices[at].kind
      == if device.kind is :detector(detector) {
        :detector(detector.sampled())
      } else {
        device.kind
      }
  }
}

// A disablement ends in its own second, even if the device is cut off, and no sooner.
spec fn ends_disablements_on_time(before: Panel, after: Panel, now: Int) -> Bool {
  after.devices.size == before.devices.size and every at, device in before.devices {
    after.devices[at].disabled_until
      == if device.disabled_until is some(end) and now < end { some(end) } else { none }
  }
}

spec fn moves_fires_on(before: Panel, after: Panel) -> Bool {
  after.zones.size == before.zones.size and every id, zone in before.zones {
    // Every fire comes a second nearer to its later stages.
    (if zone.alarm is :fire(earlier) {
      after.zones[id].alarm is :fire(later) and later.stage == min(earlier.stage + 1, max_delay)
    })
      // A stage of sound comes even if the fire was silenced before it.
      and every action: Action, target: ZoneId {
        if action.is_audible and zone.is_next_stage(action, target) {
          not after.zones[id].is_silenced()
        }
      }
  }
}

// A zone can't be kept waiting, whatever its detectors do. Its wait runs down, and ends in a fire
// unless its detector is connected and has cleared.
spec fn runs_waits_down(before: Panel, after: Panel) -> Bool {
  after.has_same_site(before) and every id, zone in before.zones {
    if zone.alarm is :waiting(wait) {
      match after.zones[id].alarm {
        :waiting(later) => wait.seconds_left > 1
          and later.by == wait.by
          and later.seconds_left == wait.seconds_left - 1
        :fire(fire) => not fire.is_silenced
        :normal => wait.seconds_left == 1
          and after.wiring.reaches(wait.by)
          and not after.devices[wait.by].kind.is_active()
      }
    }
  }
}

// A detector's trip reaches its zone in the same second, or is kept if it's cut off. In a zone
// that's waiting, it's a second opinion. A disablement that ends in smoke counts as a trip, and
// smoke during one doesn't.
spec fn takes_each_trip(before: Panel, after: Panel) -> Bool {
  after.has_same_site(before) and every at, device in before.devices {
    if after.devices[at].is_alarming() and not device.is_alarming() {
      after.has_taken_alarm(at)
        and if after.wiring.reaches(at) {
          before.zones[device.zone].alarm is :normal or after.zones[device.zone].alarm is :fire(_)
        }
    }
  }
}

// No fire begins without an enabled detector that shows smoke, unless a wait's own detector is cut
// off.
spec fn begins_no_fire_without_smoke(before: Panel, after: Panel) -> Bool {
  after.has_same_site(before) and every id, zone in before.zones {
    if zone.alarm is not :fire(_) and after.zones[id].alarm is :fire(_) {
      (zone.alarm is :waiting(wait) and not after.wiring.reaches(wait.by))
        or any at, device in after.devices {
          device.zone == id and device.is_alarming() and after.wiring.reaches(at)
        }
    }
  }
}

// Without a new alarm from an enabled device, a zone just follows its clock.
spec fn ignores_disabled_smoke(before: Panel, after: Panel) -> Bool {
  after.has_same_site(before) and every id, zone in before.zones {
    later = after.zones[id]
    after.hears_enabled_device(before, id) or match zone.alarm {
      :normal => later.alarm is :normal
      :waiting(wait) => later.alarm is not :fire(_)
        or (wait.seconds_left == 1
          and (after.devices[wait.by].kind.is_active() or not after.wiring.reaches(wait.by)))
      :fire(fire) => not fire.is_silenced or later.is_silenced() or zone.is_about_to_sound()
    }
  }
}
