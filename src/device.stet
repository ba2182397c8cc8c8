// The things that are wired to the loop.
import ./detector { Detector }
import ./name { Name }
import ./zone { Zone, ZoneId }

pub const max_disablement = 24 * 3600

// How long a disablement lasts, in seconds.
pub type Span = Int where 1 <= it <= max_disablement

pub type Kind = detector(Detector) | call_point(is_pressed: Bool) | sounder | door | damper

// Whether it's a call point that's pressed, or a detector that's tripped.
pub fn Kind.is_active(self) -> Bool {
  match self {
    :detector(detector) => detector.is_tripped
    :call_point(is_pressed) => is_pressed
    :sounder | :door | :damper => false
  }
}

pub data Device {
  name: Name,
  zone: ZoneId,
  kind: Kind,

  // It has been pressed or has tripped, and keeps that alarm until the panel's `poll` hears it.
  // That comes in the same change if it's connected, and otherwise at a repair.
  has_kept_alarm: Bool = false,

  disabled_until: Int? = none,  // The second in which its disablement ends.
}

pub fn Device.can_be_disabled(self) -> Bool { not @is_call_point() }

// Running code asks this. A rule that's spelled out reads the field, so that they share no slip.
pub fn Device.is_disabled(self) -> Bool { @disabled_until is not none }

// A detector that's tripped counts as tripping anew.
pub fn Device.enable(edit self) {
  if not @is_disabled() { return }
  @disabled_until = none
  @has_kept_alarm = @kind.is_active()
}

// Whether it's pressed or tripped, and the panel has to act on that.
pub fn Device.is_alarming(self) -> Bool { @kind.is_active() and not @is_disabled() }

pub fn Device.is_input(self) -> Bool {
  claim result == (@kind is not :sounder | :door | :damper)

  @kind is :detector(_) | :call_point(_)
}

pub fn Device.is_call_point(self) -> Bool { @kind is :call_point(_) }

// Whether the device has a reason to raise the alarm now.
pub fn Device.has_cause(self) -> Bool {
  claim if @kind is :call_point(is_pressed) { result == is_pressed }
  claim if @kind is :detector(detector) and detector.sees_smoke() { result }
  claim if @kind is :detector(detector) and detector.is_tripped { result }

  // Nothing else can hold off a reset.
  claim if result {
    @is_call_point()
      or (@kind is :detector(detector) and (detector.is_tripped or detector.sees_smoke()))
  }

  match @kind {
    :detector(detector) => detector.is_tripped or detector.sees_smoke()
    :call_point(is_pressed) => is_pressed
    :sounder | :door | :damper => false
  }
}

pub fn Device.holds_off_start(self) -> Bool {
  (@has_cause() and not @is_disabled()) or @has_kept_alarm
}

// A disablement ends just after its last second's sample.
pub fn Device.pass_second(edit self, now: Int) {
  if edit @kind is :detector(detector) {
    if detector.sample() and not @is_disabled() { @has_kept_alarm = true }
  }

  if @disabled_until is some(end) and end <= now { @enable() }
}

pub fn Device.is_settled(self) -> Bool {
  if @kind is :detector(detector) { detector.is_settled() } else { true }
}

// ## Terms for claims

pub spec fn Device.is_installed_as(self, other: Device) -> Bool {
  @name == other.name and @zone == other.zone and match @kind {
    :detector(mine) => other.kind is :detector(theirs) and mine.threshold == theirs.threshold
    :call_point(_) => other.kind is :call_point(_)
    :sounder | :door | :damper => @kind == other.kind
  }
}

pub spec fn Device.is_dirty(self) -> Bool { @kind is :detector(detector) and detector.is_dirty() }

// It has been pressed, or has tripped while enabled, been enabled while tripped, or become dirty.
pub spec fn Device.is_newly_troubled(self, before: Device) -> Bool {
  (@is_alarming() and not before.is_alarming()) or (@is_dirty() and not before.is_dirty())
}

// README.md's rule for START. It's spelled out, so that it shares no slip with `has_cause`.
pub spec fn Device.is_about_to_alarm(self) -> Bool {
  @has_kept_alarm
    or (@disabled_until is none and match @kind {
      :call_point(is_pressed) => is_pressed
      :detector(detector) => detector.is_tripped or detector.sees_smoke()
      :sounder | :door | :damper => false
    })
}

pub spec fn Device.is_evacuated_by(self, cause: Zone) -> Bool {
  @kind is :sounder and cause.has_effect(:evacuate, @zone)
}

pub spec fn have_distinct_names(devices: [Device]) -> Bool {
  every later in 0..devices.size {
    every earlier in 0..later { devices[earlier].name != devices[later].name }
  }
}
