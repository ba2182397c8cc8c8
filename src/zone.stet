// A part of the building: the state of its alarm, and its row of the table of causes and effects.
import ./name { Name }

pub const max_zones = 64

pub type ZoneId = Int where 0 <= it < max_zones

pub table Action | is_sound: Bool {
  alert          | true   // Sounders pulse, to tell people to get ready.
  evacuate       | true   // Sounders sound without a break.
  release        | false  // Doors that were held open swing shut.
  close          | false  // Dampers close.
}

// `by` is the position of the device that raised the alarm most recently.
pub type Alarm = normal | fire(by: Size)

pub type Zone {
  pub readonly name: Name,
  pub readonly alarm: Alarm = :normal,

  // For each target zone and action, whether a fire here calls for it.
  effects: [[Bool; 4]; max_zones] = [[false; 4]; max_zones],
}

pub fn Zone.new(name: Name) -> Zone { Zone { name } }

// ## The table

pub fn Zone.has_effect(self, action: Action, target: ZoneId) -> Bool {
  @effects[target][Int(action)]
}

pub fn Zone.set_effect(edit self, action: Action, target: ZoneId) {
  @effects[target][Int(action)] = true
}

// Whether this zone's alarm needs that action in the target zone now.
pub fn Zone.calls_for(self, action: Action, target: ZoneId) -> Bool {
  @alarm is :fire(_) and @has_effect(action, target)
}

// ## The alarm

pub fn Zone.hear_call_point(edit self, by: Size) { @alarm = :fire(by) }

pub fn Zone.hear_detector(edit self, by: Size) { @alarm = :fire(by) }

pub fn Zone.reset(edit self) { @alarm = :normal }
