// The panel and its building. Nothing here waits or reads a clock.
import ./detector { Level }
import ./device { Device, have_distinct_names }
import ./name { Name }
import ./refusal { Refusal }
import ./site { Site, every_alarm_sounds }
import ./wiring { Condition, Wiring }
import ./zone { Action, Alarm, Fire, Zone, ZoneId, max_delay }

// A place where a segment of cable ends: a device, or one of the panel's two terminals.
pub type Joint = out | device(Name) | back

// What DISABLE and ENABLE apply to: one device, or each detector in a zone.
pub type Target = device(Name) | zone(Name)

pub type Panel {
  pub readonly zones: List<Zone>,
  pub readonly devices: List<Device>,
  pub readonly wiring: Wiring,
}
  claim @wiring.segments.size == @devices.size + 1
  claim every device in @devices { device.zone < @zones.size }
  claim have_distinct_names(@devices)
  // Every call point and detector has a sounder to evacuate.
  claim every_alarm_sounds(@zones, @devices)
  // Only a reset ends a fire, or takes back a stage that it has reached.
  claim every method except [reset] { keeps_fires(old @zones, @zones) }
  // Only the button silences a zone.
  claim every method except [silence] { silences_nothing(old @zones, @zones) }
  // Only SILENCE and RESET end a press's alarm, whatever smoke comes after it.
  claim every method except [silence, reset] {
    @zones.size == old @zones.size and every id, zone in old @zones {
      if zone.is_in_full_alarm() { @zones[id].is_in_full_alarm() }
    }
  }
  // Smoke never passes for a press.
  claim every method except [press, set_cable] { adds_no_press(old @zones, @zones) }
  // Between changes, an alarm is kept only while its device is cut off.
  claim every at, device in @devices {
    if device.has_kept_alarm { device.is_input() and not @wiring.reaches(at) }
  }
  // Nothing drops it meanwhile, and it reaches its zone with the change that connects the device.
  claim every method {
    @devices.size == old @devices.size and every at, device in old @devices {
      if device.has_kept_alarm { @has_taken_alarm(at) }
    }
  }
  // A call point can't be disabled, and a device that is keeps no alarm.
  claim every device in @devices {
    if device.is_disabled() {
      device.kind is not :call_point(_) and not device.has_kept_alarm
    }
  }
  // A connected device that's pressed or tripped is never ignored, unless it's disabled.
  claim every at, device in @devices {
    if device.is_alarming() {
      device.has_kept_alarm or @zones[device.zone].is_acting_on(at)
    }
  }
  // A zone's alarm is put down to one of its own inputs, and only an enabled detector's can wait.
  claim every id, zone in @zones { is_raised_in(id, zone.alarm, @devices) }
  // No wait is longer than the table allows.
  claim every zone in @zones {
    if zone.alarm is :waiting(wait) { 0 < wait.seconds_left <= zone.wait }
  }
  // Apart from time, a reset and disabling its detector, nothing ends or restarts a wait but a
  // fire.
  claim every method except [pass_second, reset, disable] {
    every id, zone in old @zones {
      if zone.alarm is :waiting(_) {
        @zones.get(id) is some(now) and (now.alarm == zone.alarm or now.alarm is :fire(_))
      }
    }
  }
  // No command begins a wait or a fire, or ends a silence, on a disabled detector's word.
  claim every method except [pass_second] {
    @zones.size == old @zones.size and every id, zone in @zones {
      if zone.is_newly_raised((old @zones)[id]) { @hears_enabled_device(old self, id) }
    }
  }
  // Only DISABLE, ENABLE and time begin, move or end a disablement.
  claim every method except [disable, enable, pass_second] {
    @devices.size == old @devices.size and every at, device in @devices {
      device.disabled_until == (old @devices)[at].disabled_until
    }
  }
  // While any zone has an alarm, an output's disablement can only run on or end.
  claim every method {
    if any zone in old @zones { zone.alarm is not :normal } {
      @devices.size == old @devices.size and every at, device in @devices {
        device.is_input()
          or device.disabled_until is none
          or device.disabled_until == (old @devices)[at].disabled_until
      }
    }
  }
  // Nothing changes what was installed.
  claim every method { @has_same_site(old self) }

pub fn Panel.new(site: Site) -> Panel {
  claim succeeds == every_alarm_sounds(site.zones, site.devices)
  claim if succeeds {
    identical(result.zones, site.zones) and result.devices == site.devices
  }

  site.check_alarms_sound()
  Panel { zones: site.zones, devices: site.devices, wiring: Wiring(site.devices.size) }
}

pub fn Panel.empty() -> Panel { Panel { zones: [], devices: [], wiring: Wiring(0) } }

// Returns the device's position on the loop.
pub fn Panel.find(self, name: Name) -> Size {
  claim every at, device in @devices { (device.name == name) == (succeeds and result == at) }
  claim if succeeds { result < @devices.size }

  @devices.find_where(device => device.name == name) else fail Refusal.no_such_device(name)
}

// Returns the segment between two joints, given in either order.
pub fn Panel.segment_between(self, one: Joint, other: Joint) -> Size {
  claim every segment in 0..=@devices.size {
    @joins(segment, one, other) == (succeeds and result == segment)
  }

  claim if succeeds { result <= @devices.size }

  a = @segments_before(one)
  b = @segments_before(other)
  if (a - b).abs() != 1 { fail Refusal.not_neighbors }
  min(a, b)
}

fn Panel.segments_before(self, joint: Joint) -> Size {
  match joint {
    :out => 0
    :device(name) => @find(name) + 1
    :back => @devices.size + 1
  }
}

// Outputs aren't stored. They're worked out from the alarms, so they can't be left behind.
pub fn Panel.orders(self, action: Action, target: ZoneId) -> Bool {
  // A fire that isn't silenced gets each effect that's due, whatever other zones were silenced.
  claim every zone in @zones {
    if zone.alarm is :fire(fire) and not fire.is_silenced {
      if zone.delay(action, target) is some(delay) and delay <= fire.stage { result }
    }
  }

  // Nothing operates without a fire.
  claim if result {
    any zone in @zones { zone.alarm is :fire(_) }
  }

  @zones.any(zone => zone.calls_for(action, target))
}

// Whether it's a door that the table has released, or a damper that it has closed.
pub fn Panel.shuts(self, device: Device) -> Bool {
  if device.is_disabled() { return false }
  match device.kind {
    :door => @orders(:release, device.zone)
    :damper => @orders(:close, device.zone)
    :detector(_) | :call_point(_) | :sounder => false
  }
}

// Whether it's a sounder that has to make that sound. A call point overrides a disablement, or a
// press could go unheard. It's inline, since every second's status asks it of each sounder.
pub inline fn Panel.sounds(self, device: Device, sound: Action) -> Bool {
  if device.kind is not :sounder { return false }
  if device.is_disabled() and not @zones.any(zone => zone.sounds_for_press(device.zone)) {
    return false
  }

  @orders(sound, device.zone)
}

fn Panel.has_alarm_anywhere(self) -> Bool { @zones.any(zone => zone.has_alarm()) }

// ## What happens in the building

pub fn Panel.press(edit self, at: Size) {
  require at < @devices.size
  claim succeeds == (old @devices)[at].is_call_point()

  // Whatever came before, every effect in its zone's row of the table is ordered at once.
  spec zone = (old @devices)[at].zone
  claim if succeeds and @wiring.reaches(at) {
    every action: Action, target: ZoneId {
      if (old @zones)[zone].has_effect(action, target) { @orders(action, target) }
    }
  }

  // Its zone is in full alarm, or if it's cut off, the press is kept for `set_cable`.
  claim if succeeds { @has_taken_alarm(at) }

  // No other zone changes.
  claim every id, other in old @zones { id == zone or identical(@zones[id], other) }

  edit device = @devices[at]
  if not device.is_call_point() { fail Refusal.not_a_call_point }
  device.kind = :call_point(true)
  device.has_kept_alarm = true
  poll(@wiring, at, edit device, edit @zones[device.zone])
}

// Puts a call point back, as its key does. The alarm stays until the panel is reset.
pub fn Panel.restore(edit self, at: Size) {
  edit device = @devices[at]
  if not device.is_call_point() { fail Refusal.not_a_call_point }
  device.kind = :call_point(false)
}

pub fn Panel.set_smoke(edit self, at: Size, level: Level) {
  :detector(detector) = edit @devices[at].kind else fail Refusal.not_a_detector
  detector.set_smoke(level)
}

pub fn Panel.set_dust(edit self, at: Size, level: Level, per_hour: Level) {
  :detector(detector) = edit @devices[at].kind else fail Refusal.not_a_detector
  detector.set_dust(level, per_hour)
}

pub fn Panel.set_cable(edit self, segment: Size, condition: Condition) {
  // It changes that segment, and no other.
  claim @wiring.segments == (old @wiring.segments).with_item_at(segment, condition)

  // A call point that was pressed while it was cut off alarms as soon as it's connected.
  claim every at, device in old @devices {
    if device.is_call_point() and device.has_kept_alarm and @wiring.reaches(at) {
      device.zone < @zones.size and @zones[device.zone].is_in_full_alarm()
    }
  }

  // Nothing else that it brings in passes for a press.
  claim every id, zone in old @zones {
    if @zones[id].has_press() and not zone.has_press() {
      any at, device in old @devices {
        device.zone == id
          and device.is_call_point()
          and device.has_kept_alarm
          and @wiring.reaches(at)
      }
    }
  }

  // Apart from the alarms that it brings in, it changes no zone and no device's own state.
  claim every at, device in old @devices { @devices[at].kind == device.kind }
  claim identical(@zones, old @zones)
    or any at, device in old @devices { device.has_kept_alarm and @wiring.reaches(at) }

  @wiring.set(segment, condition)
  for at, edit device in @devices {
    invariant every other, before in old @devices {
      @devices[other] == Device {
        ..before,
        has_kept_alarm: before.has_kept_alarm and (other >= at or not @wiring.reaches(other)),
      }
    }

    // Each kept alarm that has been heard has raised its zone's.
    invariant every other, kept in old @devices {
      if other < at and kept.has_kept_alarm and @wiring.reaches(other) {
        @zones[kept.zone].has_new_alarm()
          and (not kept.is_call_point() or @zones[kept.zone].is_in_full_alarm())
      }
    }

    poll(@wiring, at, edit device, edit @zones[device.zone])
  }
}

// Hears the device's alarm, if it's keeping one and isn't cut off. This isn't a method, because the
// panel's claims don't hold until it has run.
fn poll(wiring: Wiring, at: Size, edit device: Device, edit zone: Zone) {
  if not device.has_kept_alarm or not wiring.reaches(at) { return }
  device.has_kept_alarm = false
  if device.is_call_point() { zone.hear_call_point(at) } else { zone.hear_detector(at) }
}

// ## Time

pub fn Panel.pass_hour(edit self) {
  claim every at, device in old @devices {
    @devices[at].kind
      == if device.kind is :detector(detector) {
        :detector(detector.an_hour_on())
      } else {
        device.kind
      }
  }

  for edit device in @devices {
    if edit device.kind is :detector(detector) { detector.pass_hour() }
  }
}

// Lives through the second that brings the time to `now`.
pub fn Panel.pass_second(edit self, now: Int) {
  claim if (old self).stays_settled_at(now) { identical(self, old self) }

  // Every detector takes one sample, even if it's cut off.
  claim every at, device in old @devices {
    @devices[at].kind
      == if device.kind is :detector(detector) {
        :detector(detector.sampled())
      } else {
        device.kind
      }
  }

  // A disablement ends in its own second, even if the device is cut off, and no sooner.
  claim every at, device in old @devices {
    @devices[at].disabled_until
      == if device.disabled_until is some(end) and now < end { some(end) } else { none }
  }

  // Every fire comes a second nearer to its later stages.
  claim every id, zone in old @zones {
    if zone.alarm is :fire(before) {
      @zones[id].alarm is :fire(after) and after.stage == min(before.stage + 1, max_delay)
    }
  }

  // A stage of sound comes even if the fire was silenced before it.
  claim every id, zone in old @zones {
    every action: Action, target: ZoneId {
      if action.is_audible and zone.is_next_stage(action, target) { not @zones[id].is_silenced() }
    }
  }

  // A detector's trip reaches its zone in the same second, or is kept if it's cut off. A
  // disablement that ends in smoke counts as a trip, and smoke during one doesn't.
  claim every at, device in old @devices {
    if @devices[at].is_alarming() and not device.is_alarming() { @has_taken_alarm(at) }
  }

  // In a zone that's waiting, a connected detector's trip is a second opinion.
  claim every at, device in old @devices {
    if @devices[at].is_alarming() and not device.is_alarming() and @wiring.reaches(at) {
      (old @zones)[device.zone].alarm is :normal or @zones[device.zone].alarm is :fire(_)
    }
  }

  // A zone can't be kept waiting, whatever its detectors do.
  claim every id, zone in old @zones {
    if zone.alarm is :waiting(before) and @zones[id].alarm is :waiting(after) {
      after.seconds_left < before.seconds_left
    }
  }

  // No fire begins without an enabled detector that shows smoke, unless a wait's own detector is
  // cut off.
  claim every id, zone in old @zones {
    if zone.alarm is not :fire(_) and @zones[id].alarm is :fire(_) {
      (zone.alarm is :waiting(wait) and not @wiring.reaches(wait.by))
        or any at, device in @devices {
          device.zone == id and device.is_alarming() and @wiring.reaches(at)
        }
    }
  }

  // A wait runs down, and ends in a fire unless its detector is connected and has cleared.
  claim every id, zone in old @zones {
    if zone.alarm is :waiting(before) {
      (@zones[id].alarm is :fire(fire) and not fire.is_silenced)
        or if before.seconds_left > 1 {
          @zones[id].alarm is :waiting(after)
            and after.by == before.by
            and after.seconds_left == before.seconds_left - 1
        } else {
          @wiring.reaches(before.by) and not @devices[before.by].kind.is_active()
        }
    }
  }

  // Disabled smoke raises nothing. Without a new alarm from an enabled device, a zone just follows
  // its clock.
  claim every id, zone in old @zones {
    @hears_enabled_device(old self, id) or match zone.alarm {
      :normal => @zones[id].alarm is :normal
      :waiting(wait) => @zones[id].alarm is not :fire(_)
        or (wait.seconds_left == 1
          and (@devices[wait.by].kind.is_active() or not @wiring.reaches(wait.by)))
      :fire(fire) => not fire.is_silenced or @zones[id].is_silenced() or zone.is_about_to_sound()
    }
  }

  // The samples come first, so that a wait's last second counts like any other.
  for edit device in @devices { device.pass_second(now) }

  prove every at, device in @devices {
    before = (old @devices)[at]
    device.zone == before.zone
      and device.has_kept_alarm
        == (before.has_kept_alarm or (device.is_alarming() and not before.is_alarming()))
  }

  prove every at, device in @devices {
    if device.has_kept_alarm {
      device.is_input() and (not @wiring.reaches(at) or not device.is_call_point())
    }
  }

  for id, edit zone in @zones {
    zone.pass_second(
      zone.alarm is :waiting(wait)
        and @wiring.reaches(wait.by)
        and not shows_alarm(@wiring, @devices, id)
    )
  }

  spec sampled = @devices
  spec ticked = @zones
  prove every id, zone in old @zones {
    match zone.alarm {
      :normal => ticked[id].alarm is :normal
      :fire(before) => ticked[id].alarm is :fire(after)
        and after.by == before.by
        and after.stage == min(before.stage + 1, max_delay)
      :waiting(before) => match ticked[id].alarm {
        :waiting(after) => after.by == before.by and after.seconds_left == before.seconds_left - 1
        :fire(fire) => before.seconds_left == 1 and not fire.is_silenced
        :normal => before.seconds_left == 1
          and @wiring.reaches(before.by)
          and not sampled[before.by].kind.is_active()
      }
    }
  }

  for at, edit device in @devices {
    // Hearing a trip neither moves a fire's stage nor silences it.
    invariant every id, zone in ticked {
      if zone.alarm is :fire(before) {
        @zones[id].alarm is :fire(after)
          and after.stage == before.stage
          and (before.is_silenced or not after.is_silenced)
      }
    }

    // A new trip finds its zone's wait still open, and turns it into a fire.
    invariant every other, tripped in sampled {
      if tripped.has_kept_alarm
          and @wiring.reaches(other)
          and (old @zones)[tripped.zone].alarm is not :normal {
        @zones[tripped.zone].alarm is :fire(_)
          or (other >= at and @zones[tripped.zone].alarm is :waiting(_))
      }
    }

    invariant every other, polled in @devices {
      polled == Device {
        ..sampled[other],
        has_kept_alarm: sampled[other].has_kept_alarm
          and (other >= at or not @wiring.reaches(other)),
      }
    }

    // Each trip that has been heard has raised its zone's alarm.
    invariant every other, tripped in sampled {
      if other < at and tripped.has_kept_alarm and @wiring.reaches(other) {
        @zones[tripped.zone].has_new_alarm()
      }
    }

    // Nothing else changes an alarm.
    invariant every id, zone in ticked {
      @zones[id].alarm == zone.alarm or any other, tripped in sampled {
        tripped.zone == id and tripped.has_kept_alarm and @wiring.reaches(other)
      }
    }

    // So no wait begins afresh.
    invariant every id, zone in old @zones {
      if zone.alarm is :waiting(_) and @zones[id].alarm is :waiting(_) {
        @zones[id].alarm == ticked[id].alarm
      }
    }

    poll(@wiring, at, edit device, edit @zones[device.zone])
  }
}

// Whether a connected device in that zone is tripped or pressed, and isn't disabled.
fn shows_alarm(wiring: Wiring, devices: [Device], zone: Int) -> Bool {
  claim result == any at, device in devices {
    device.zone == zone and device.is_alarming() and wiring.reaches(at)
  }

  for at, device in devices {
    if device.zone == zone and device.is_alarming() and wiring.reaches(at) { return true }
  }

  false
}

// Whether `pass_second` would change nothing until a disablement ends, so that the clock can skip
// ahead.
pub fn Panel.is_settled(self) -> Bool {
  @zones.all(zone => zone.is_settled()) and @devices.all(device => device.is_settled())
}

// The first second in which a disablement ends, or `limit` if that's sooner.
pub fn Panel.next_ending(self, limit: Int) -> Int {
  claim result <= limit
  claim every device in @devices {
    if device.disabled_until is some(end) { result <= end }
  }

  claim result == limit or any device in @devices { device.disabled_until == result }

  var first = limit
  for device in @devices {
    if device.disabled_until is some(end) { first = min(first, end) }
  }

  first
}

// ## Disablements

pub fn Panel.disable(edit self, target: Target, end: Int) {
  // It's refused if there's nothing to disable, or any of it is cut off, or it's an output and
  // some zone has an alarm.
  claim succeeds == (old self).may_disable(target)

  // It gives that end to each of the target's devices, and changes no other.
  claim if succeeds {
    every at, device in old @devices {
      @devices[at]
        == if (old self).covers(target, at) {
          Device { ..device, disabled_until: end }
        } else {
          device
        }
    }
  } else {
    identical(self, old self)
  }

  // A wait ends if its own detector is disabled. No other alarm changes, and so no fire ends.
  claim if succeeds {
    every id, zone in old @zones {
      @zones[id].alarm
        == if zone.alarm is :waiting(wait) and (old self).covers(target, wait.by) {
          :normal
        } else {
          zone.alarm
        }
    }
  }

  chosen = @select(target)
  if not chosen.any(at => @devices[at].can_be_disabled()) {
    fail Refusal.cannot_disable(target.word())
  }

  cut_off = chosen.filter(at => not @wiring.reaches(at))
  if not cut_off.is_empty() {
    fail Refusal.cut_off(cut_off.map(at => Text(@devices[at].name)))
  }

  // Even an output that's idle now may be needed by a later stage, or by another zone's alarm.
  if @has_alarm_anywhere() and chosen.any(at => not @devices[at].is_input()) {
    fail Refusal.in_alarm
  }

  for done, at in chosen {
    invariant every other, device in old @devices {
      @devices[other]
        == if chosen[..done].has(other) { Device { ..device, disabled_until: end } } else { device }
    }

    invariant every id, zone in old @zones {
      @zones[id].alarm
        == if zone.alarm is :waiting(wait) and chosen[..done].has(wait.by) {
          :normal
        } else {
          zone.alarm
        }
    }

    edit device = @devices[at]
    device.disabled_until = end
    @zones[device.zone].stop_waiting_on(at)
  }
}

pub fn Panel.enable(edit self, target: Target) {
  // It ends the disablement of each of the target's devices, and no other.
  claim every at, device in old @devices {
    @devices[at].kind == device.kind
      and @devices[at].disabled_until
        == if (old self).covers(target, at) { none } else { device.disabled_until }
  }

  // Smoke that's still there reaches its zone, or is kept if its detector is cut off.
  claim every at, device in old @devices {
    if @devices[at].is_alarming() and not device.is_alarming() { @has_taken_alarm(at) }
  }

  // Without such smoke, no zone changes.
  claim identical(@zones, old @zones)
    or any at, device in old @devices { (old self).covers(target, at) and device.kind.is_active() }

  chosen = @select(target)
  for done, at in chosen {
    invariant every other, device in old @devices {
      @devices[other].disabled_until
        == if chosen[..done].has(other) { none } else { device.disabled_until }
    }

    edit device = @devices[at]
    device.enable()
    poll(@wiring, at, edit device, edit @zones[device.zone])
  }
}

// Returns the positions of the target's devices, in the loop's order.
fn Panel.select(self, target: Target) -> List<Size> {
  claim if succeeds {
    (every at in result { at < @devices.size and @covers(target, at) })
      and every at in 0..@devices.size {
        if @covers(target, at) { result.has(at) }
      }
  } else {
    every at in 0..@devices.size { not @covers(target, at) }
  }

  :zone(name) = target else return [@find(target.word())]
  if not @zones.any(zone => zone.name == name) { fail Refusal.no_such_zone(name) }
  var chosen = List<Size>()
  for at, device in @devices {
    if device.kind is :detector(_) and @zones[device.zone].name == name { chosen.push(at) }
  }

  chosen
}

fn Target.word(self) -> Name {
  match self {
    :device(name) | :zone(name) => name
  }
}

// ## The panel's buttons

pub fn Panel.silence(edit self) {
  // A zone that isn't in fire yet is left as it was, so its alarm will sound when it comes.
  claim @zones.size == old @zones.size
  claim every id, zone in old @zones { zone.alarm is :fire(_) or identical(@zones[id], zone) }

  // A zone in fire is silenced, and that's all that happens to it.
  claim every id, zone in old @zones {
    if zone.alarm is :fire(fire) {
      @zones[id].alarm == :fire(Fire { ..fire, is_silenced: true, has_press: false })
    }
  }

  claim succeeds == any zone in old @zones { zone.alarm is :fire(_) }

  if not @zones.any(zone => zone.alarm is :fire(_)) { fail Refusal.no_fire }
  for edit zone in @zones { zone.silence() }
}

pub fn Panel.reset(edit self) {
  // It's refused for a connected device with a cause, even in a normal zone unless it's disabled,
  // and for a cut-off input in a zone with an alarm, even with no cause. Nothing else refuses it.
  claim fails == any at in 0..@devices.size { (old self).is_in_the_way(at) }

  // The refusal names each of those devices.
  claim if fails :cause_remains(names) {
    every at, device in @devices {
      if @is_in_the_way(at) { names.has(device.name) }
    }
  } else {
    succeeds
  }

  claim if fails {
    identical(self, old self)
  } else {
    every zone in @zones { zone.alarm is :normal }
  }

  var causes = List<Text>()
  for at, device in @devices {
    if @holds_off_reset(at) { causes.push(device.name) }
  }

  if not causes.is_empty() { fail Refusal.cause_remains(causes) }
  for edit zone in @zones { zone.reset() }
}

fn Panel.holds_off_reset(self, at: Size) -> Bool {
  device = @devices[at]
  zone = @zones[device.zone]
  if @wiring.reaches(at) {
    return device.has_cause() and (zone.has_alarm() or not device.is_disabled())
  }

  // The fire may be what cut it off, so the panel doesn't assume that it has cleared.
  device.is_input() and zone.has_alarm()
}

// Fails if a zone has an alarm, or a device is about to raise one.
pub fn Panel.check_at_rest(self) {
  if @has_alarm_anywhere() { fail Refusal.in_alarm }
  causes = @devices.filter(device => device.holds_off_start())
  if not causes.is_empty() {
    fail Refusal.cause_remains(causes.map(device => Text(device.name)))
  }
}

// ## Terms for claims

// How a caller writes it.
pub fn Joint.word(self) -> Text {
  match self {
    :out => "OUT"
    :device(name) => name
    :back => "RETURN"
  }
}

// The joint that comes after that many segments of the loop.
pub fn Panel.joint(self, segments: Size) -> Joint {
  if segments == 0 { return :out }
  if @devices.get(segments - 1) is some(device) { :device(device.name) } else { :back }
}

// Whether those are the segment's two ends, in either order.
pub spec fn Panel.joins(self, segment: Size, one: Joint, other: Joint) -> Bool {
  segment <= @devices.size
    and ((one == @joint(segment) and other == @joint(segment + 1))
      or (other == @joint(segment) and one == @joint(segment + 1)))
}

// Whether the device is the target, or is one of its detectors.
pub spec fn Panel.covers(self, target: Target, at: Size) -> Bool {
  device = @devices[at]
  match target {
    :device(name) => device.name == name
    :zone(name) => device.kind is :detector(_) and @zones[device.zone].name == name
  }
}

// README.md's rule for DISABLE. It's spelled out, so that it shares no slip with `Zone.has_alarm`.
pub spec fn Panel.may_disable(self, target: Target) -> Bool {
  (any at in 0..@devices.size { @covers(target, at) }) and every at, device in @devices {
    if @covers(target, at) {
      @wiring.reaches(at) and match device.kind {
        :call_point(_) => false
        :detector(_) => true
        :sounder | :door | :damper => every zone in @zones { zone.alarm is :normal }
      }
    }
  }
}

// The table gives the sounder's zone that sound now, and if the sounder is disabled, a press calls
// for some sound there.
pub spec fn Panel.is_told_to(self, sounder: Size, sound: Action) -> Bool {
  device = @devices[sounder]
  @orders(sound, device.zone)
    and (device.disabled_until is none or any zone in @zones {
      zone.has_press()
        and (zone.calls_for(:alert, device.zone) or zone.calls_for(:evacuate, device.zone))
    })
}

// A connected device in that zone, which isn't disabled, is a pressed call point, or has brought in
// a kept alarm, or has just tripped or been enabled in smoke.
spec fn Panel.hears_enabled_device(self, before: Panel, zone: Int) -> Bool {
  @devices.size == before.devices.size and any at, device in @devices {
    earlier = before.devices[at]
    device.zone == zone
      and @wiring.reaches(at)
      and device.disabled_until is none
      and (earlier.has_kept_alarm
        or (device.kind.is_active()
          and (device.is_call_point()
            or not earlier.kind.is_active()
            or earlier.disabled_until is not none)))
  }
}

// The panel is settled, and no disablement has run out by that second.
pub spec fn Panel.stays_settled_at(self, time: Int) -> Bool {
  @is_settled() and every device in @devices {
    if device.disabled_until is some(end) { time < end }
  }
}

// NOTES.md's rule for a reset. It's spelled out, so that it shares no slip with `has_cause`.
pub spec fn Panel.is_in_the_way(self, at: Size) -> Bool {
  device = @devices[at]
  match device.kind {
    :sounder | :door | :damper => false
    _ if not @wiring.reaches(at) => @zones[device.zone].alarm is not :normal
    :call_point(is_pressed) => is_pressed
    _ if device.disabled_until is not none and @zones[device.zone].alarm is :normal => false
    :detector(detector) => detector.is_tripped or detector.sees_smoke()
  }
}

// The device's alarm has just reached its zone, or is kept because the device is cut off.
pub spec fn Panel.has_taken_alarm(self, at: Size) -> Bool {
  device = @devices[at]
  if not @wiring.reaches(at) { return device.has_kept_alarm }
  zone = @zones[device.zone]
  if device.is_call_point() { zone.is_in_full_alarm() } else { zone.has_new_alarm() }
}

spec fn is_raised_in(zone: Int, alarm: Alarm, devices: [Device]) -> Bool {
  match alarm {
    :normal => true
    :waiting(wait) => devices.get(wait.by) is some(by)
      and by.zone == zone
      and by.kind is :detector(_)
      and not by.is_disabled()
    :fire(fire) => devices.get(fire.by) is some(by) and by.zone == zone and by.is_input()
  }
}

pub spec fn Panel.has_same_site(self, other: Panel) -> Bool {
  @zones.size == other.zones.size
    and @devices.size == other.devices.size
    and (every id, zone in @zones { zone.is_installed_as(other.zones[id]) })
    and every at, device in @devices { device.is_installed_as(other.devices[at]) }
}

pub spec fn keeps_fires(before: [Zone], after: [Zone]) -> Bool {
  before.size == after.size and every id in 0..after.size {
    if before[id].alarm is :fire(earlier) {
      after[id].alarm is :fire(later) and later.stage >= earlier.stage
    }
  }
}

pub spec fn silences_nothing(before: [Zone], after: [Zone]) -> Bool {
  before.size == after.size and every id in 0..after.size {
    if after[id].is_silenced() { before[id].is_silenced() }
  }
}

spec fn adds_no_press(before: [Zone], after: [Zone]) -> Bool {
  before.size == after.size and every id in 0..after.size {
    if after[id].has_press() { before[id].has_press() }
  }
}
