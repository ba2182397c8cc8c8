// What happens to call points and detectors.
part of panel

pub fn Panel.press(edit self, at: Size) {
  require at < @devices.size
  claim succeeds == (old @devices)[at].is_call_point()

  // Whatever came before, every effect in its zone's row of the table is ordered at once.
  spec zone = (old @devices)[at].zone
  claim if succeeds and @wiring.reaches(at) {
    every action: Action, target: ZoneId {
      if (old @zones)[zone].has_effect(action, target) { @orders(action, target) }
    }
  }

  // Its zone is in full alarm, or if it's cut off, the press is kept for `set_cable`.
  claim if succeeds { @has_taken_alarm(at) }

  // No other zone changes.
  claim every id, other in old @zones { id == zone or identical(@zones[id], other) }

  edit device = @devices[at]
  if not device.is_call_point() { fail Refusal.not_a_call_point }
  device.kind = :call_point(true)
  device.has_kept_alarm = true
  poll(@wiring, at, edit device, edit @zones[device.zone])
}

// Puts a call point back, as its key does. The alarm stays until the panel is reset.
pub fn Panel.restore(edit self, at: Size) {
  edit device = @devices[at]
  if not device.is_call_point() { fail Refusal.not_a_call_point }
  device.kind = :call_point(false)
}

pub fn Panel.set_smoke(edit self, at: Size, level: Level) {
  :detector(detector) = edit @devices[at].kind else fail Refusal.not_a_detector
  detector.set_smoke(level)
}

pub fn Panel.set_dust(edit self, at: Size, level: Level, per_hour: Level) {
  :detector(detector) = edit @devices[at].kind else fail Refusal.not_a_detector
  detector.set_dust(level, per_hour)
}
