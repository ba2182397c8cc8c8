// What the sounders, doors and dampers have to do. That isn't stored. It's worked out from the
// alarms, so it can't be left behind.
part of panel

pub fn Panel.orders(self, action: Action, target: ZoneId) -> Bool {
  // A fire that isn't silenced gets each effect that's due, whatever other zones were silenced.
  claim every zone in @zones {
    if zone.alarm is :fire(fire) and not fire.is_silenced {
      if zone.delay(action, target) is some(delay) and delay <= fire.stage { result }
    }
  }

  // Nothing operates without a fire.
  claim if result {
    any zone in @zones { zone.alarm is :fire(_) }
  }

  @zones.any(zone => zone.calls_for(action, target))
}

// Whether it's a door that the table has released, or a damper that it has closed.
pub fn Panel.shuts(self, device: Device) -> Bool {
  if device.is_disabled() { return false }
  match device.kind {
    :door => @orders(:release, device.zone)
    :damper => @orders(:close, device.zone)
    :detector(_) | :call_point(_) | :sounder => false
  }
}

// Whether it's a sounder that has to make that sound. A call point overrides a disablement, or a
// press could go unheard. It's inline, since every second's status asks it of each sounder.
pub inline fn Panel.sounds(self, device: Device, sound: Action) -> Bool {
  if device.kind is not :sounder { return false }
  if device.is_disabled() and not @zones.any(zone => zone.sounds_for_press(device.zone)) {
    return false
  }

  @orders(sound, device.zone)
}

// ## Terms for claims

// The table gives the sounder's zone that sound now, and if the sounder is disabled, a press calls
// for some sound there.
pub spec fn Panel.is_told_to(self, sounder: Size, sound: Action) -> Bool {
  device = @devices[sounder]
  @orders(sound, device.zone)
    and (device.disabled_until is none or any zone in @zones {
      zone.has_press()
        and (zone.calls_for(:alert, device.zone) or zone.calls_for(:evacuate, device.zone))
    })
}
