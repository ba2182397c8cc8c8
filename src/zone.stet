// A part of the building: the state of its alarm, and its row of the table of causes and effects.
import ./name { Name }

pub const max_zones = 64
pub const max_delay = 600

pub type ZoneId = Int where 0 <= it < max_zones
pub type Delay = Int where 0 <= it <= max_delay  // In seconds.

pub table Action | is_audible: Bool {
  alert          | true   // Sounders pulse, to tell people to get ready.
  evacuate       | true   // Sounders sound without a break.
  release        | false  // Doors that were held open swing shut.
  close          | false  // Dampers close.
}

pub data Fire {
  by: Size,      // The position of the device that raised the alarm most recently.
  stage: Delay,  // The effects with this delay or less are due. It counts the seconds.
  is_silenced: Bool = false,
  has_press: Bool = false,  // A call point has been heard, and hasn't been silenced since.
}

// One detector has tripped, and the zone is waiting for a second opinion.
pub data Wait { by: Size, seconds_left: Delay }

pub type Alarm = normal | waiting(Wait) | fire(Fire)

// For each target zone and action, how long after a fire it's due, if at all.
type Delays = [[Delay?; 4]; max_zones]

const no_delays: Delays = [[none; 4]; max_zones]

pub type Zone {
  pub readonly name: Name,
  pub readonly alarm: Alarm = :normal,
  pub readonly wait: Delay = 0,  // How long a lone detector may wait for a second opinion.

  // It's shared, since every change to the panel copies its zones.
  delays: Frozen<Delays> = Frozen.of(no_delays),
}

pub fn Zone.new(name: Name) -> Zone { Zone { name } }

// ## The table

pub fn Zone.delay(self, action: Action, target: ZoneId) -> Delay? {
  @delays.value[target][Int(action)]
}

pub fn Zone.has_effect(self, action: Action, target: ZoneId) -> Bool {
  @delay(action, target) is not none
}

pub fn Zone.set_effect(edit self, action: Action, target: ZoneId, delay: Delay) {
  @delays.edit_value(delays => { delays[target][Int(action)] = delay })
}

pub fn Zone.set_wait(edit self, wait: Delay) { @wait = wait }

// Whether this zone's alarm needs that action in the target zone now. Silence belongs to the zone
// that has the fire, and not to a sounder, so it can't hold back another zone's alarm.
pub fn Zone.calls_for(self, action: Action, target: ZoneId) -> Bool {
  :fire(fire) = @alarm else return false
  if action.is_audible and fire.is_silenced { return false }
  @delay(action, target) is some(delay) and delay <= fire.stage
}

pub fn Zone.has_press(self) -> Bool { @alarm is :fire(fire) and fire.has_press }

pub fn Zone.sounds_for_press(self, target: ZoneId) -> Bool {
  @has_press() and (@calls_for(:alert, target) or @calls_for(:evacuate, target))
}

fn Zone.has_sound_at(self, stage: Delay) -> Bool {
  @delays.value.any(row => row[Int(Action.alert)] == stage or row[Int(Action.evacuate)] == stage)
}

// ## The alarm

// Whether it's waiting, in fire or silenced.
pub fn Zone.has_alarm(self) -> Bool { @alarm is not :normal }

// A person has seen the fire, so every stage is due at once.
pub fn Zone.hear_call_point(edit self, by: Size) {
  @alarm = :fire(Fire { by, stage: max_delay, has_press: true })
}

// The second opinion can be the same detector tripping again, or smoke that came and went could
// outlast every wait.
pub fn Zone.hear_detector(edit self, by: Size) {
  // Only the first detector can wait, and only as long as the table allows.
  claim if old @alarm is :normal and @wait > 0 {
    @alarm is :waiting(wait) and wait.seconds_left == @wait
  } else {
    @alarm is :fire(fire) and not fire.is_silenced
  }

  @alarm = match @alarm {
    :normal if @wait > 0 => :waiting(Wait { by, seconds_left: @wait })
    :normal | :waiting(_) => :fire(Fire { by, stage: 0 })
    :fire(fire) => :fire(Fire { ..fire, by, is_silenced: false })
  }
}

// `is_all_clear` says whether the detector that began a wait is connected, and no connected
// detector in the zone shows smoke, unless it's disabled.
pub fn Zone.pass_second(edit self, is_all_clear: Bool) {
  // A wait always runs down, and ends in a fire unless its detector has cleared.
  claim if old @alarm is :waiting(before) {
    match @alarm {
      :waiting(after) => 0 < after.seconds_left < before.seconds_left
      :fire(fire) => not fire.is_silenced
      :normal => is_all_clear
    }
  }

  // A fire doesn't go out by itself.
  claim if old @alarm is :fire(before) { @alarm is :fire(after) and after.stage >= before.stage }

  // Silence doesn't cancel a stage of sound that was still to come.
  claim every action: Action, target: ZoneId {
    if action.is_audible and (old self).is_next_stage(action, target) { @calls_for(action, target) }
  }

  @alarm = match @alarm {
    :normal => :normal
    :waiting(wait) if wait.seconds_left > 1 =>
      :waiting(Wait { ..wait, seconds_left: wait.seconds_left - 1 })
    :waiting(_) if is_all_clear => :normal
    :waiting(wait) => :fire(Fire { by: wait.by, stage: 0 })
    :fire(fire) if fire.stage == max_delay => :fire(fire)
    :fire(fire) => {
      stage = fire.stage + 1
      :fire(Fire { ..fire, stage, is_silenced: fire.is_silenced and not @has_sound_at(stage) })
    }
  }
}

// Whether `pass_second` would change nothing.
pub fn Zone.is_settled(self) -> Bool {
  match @alarm {
    :normal => true
    :waiting(_) => false
    :fire(fire) => fire.stage == max_delay
  }
}

// This lasts until the zone's next alarm, or its next stage of sound.
pub fn Zone.silence(edit self) {
  if edit @alarm is :fire(fire) {
    fire.is_silenced = true
    fire.has_press = false
  }
}

pub fn Zone.stop_waiting_on(edit self, detector: Size) {
  if @alarm is :waiting(wait) and wait.by == detector { @alarm = :normal }
}

pub fn Zone.reset(edit self) { @alarm = :normal }

// ## Terms for claims

pub spec fn Zone.is_silenced(self) -> Bool { @alarm is :fire(fire) and fire.is_silenced }

// The zone is in fire, and that effect is due in one second.
pub spec fn Zone.is_next_stage(self, action: Action, target: ZoneId) -> Bool {
  @alarm is :fire(fire) and @delay(action, target) is some(delay) and delay == fire.stage + 1
}

// The zone is in fire, and a stage of sound is due in one second.
pub spec fn Zone.is_about_to_sound(self) -> Bool {
  any target in 0..max_zones {
    @is_next_stage(:alert, target) or @is_next_stage(:evacuate, target)
  }
}

// All that a second does to a zone that hears no new alarm.
pub spec fn Zone.is_a_second_after(self, before: Zone, is_all_clear: Bool) -> Bool {
  @is_installed_as(before) and match before.alarm {
    :normal => @alarm is :normal
    :waiting(earlier) if earlier.seconds_left > 1 => @alarm is :waiting(later)
      and later.by == earlier.by
      and later.seconds_left == earlier.seconds_left - 1
    :waiting(_) if is_all_clear => @alarm is :normal
    :waiting(wait) => @alarm == :fire(Fire { by: wait.by, stage: 0 })
    :fire(earlier) => @alarm is :fire(later)
      and later.by == earlier.by
      and later.has_press == earlier.has_press
      and later.stage == min(earlier.stage + 1, max_delay)
      and later.is_silenced == (earlier.is_silenced and not before.is_about_to_sound())
  }
}

// The zone is in fire for a press, with nothing silenced and no stage still to come.
pub spec fn Zone.is_in_full_alarm(self) -> Bool {
  @alarm is :fire(fire) and fire.has_press and not fire.is_silenced and fire.stage == max_delay
}

// The zone is in fire and isn't silenced, or is at the start of a wait that its table allows.
pub spec fn Zone.has_new_alarm(self) -> Bool {
  match @alarm {
    :normal => false
    :waiting(wait) => 0 < wait.seconds_left == @wait
    :fire(fire) => not fire.is_silenced
  }
}

// The zone is in fire, or is waiting for a second opinion on this very device.
pub spec fn Zone.is_acting_on(self, device: Int) -> Bool {
  @alarm is :fire(_) or (@alarm is :waiting(wait) and wait.by == device)
}

// The zone has begun a wait or a fire, or its fire is no longer silenced.
pub spec fn Zone.is_newly_raised(self, before: Zone) -> Bool {
  match @alarm {
    :normal => false
    :waiting(_) => before.alarm is not :waiting(_)
    :fire(fire) => not fire.is_silenced and (before.alarm is not :fire(_) or before.is_silenced())
  }
}

pub spec fn Zone.is_installed_as(self, other: Zone) -> Bool {
  @name == other.name and @wait == other.wait and identical(@delays, other.delays)
}
