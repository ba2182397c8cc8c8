// Why a request was refused.

pub type Refusal =
  | unknown_command
  | bad_arguments          // There are too many words, or too few.
  | bad_value(word: Text)  // A word is malformed or out of range.
  | no_such_event
  | not_loading  // This connection hasn't sent SITE, or its draft was dropped.
  | duplicate(name: Text)
  | no_such_zone(name: Text)
  | too_many_zones
  | too_many_devices
  | never_sounds(zone: Text)  // A fire in this zone would evacuate nobody.
  | in_alarm
  | no_such_device(name: Text)
  | not_a_call_point
  | not_a_detector
  | not_neighbors
  | no_fire  // There is nothing to silence.
  | cause_remains(devices: List<Text>)
  | cannot_disable(name: Text)
  | cut_off(devices: List<Text>)
  | stopping  // The server is shutting down, and only part of the time has passed.

// What the client is told, after "ERR".
pub fn Refusal.message(self) -> Text {
  match self {
    :unknown_command => "unknown-command"
    :bad_arguments => "bad-arguments"
    :bad_value(word) => "bad-value {word}"
    :no_such_event => "no-such-event"
    :not_loading => "not-loading"
    :duplicate(name) => "duplicate {name}"
    :no_such_zone(name) => "no-such-zone {name}"
    :too_many_zones => "too-many-zones"
    :too_many_devices => "too-many-devices"
    :never_sounds(zone) => "never-sounds {zone}"
    :in_alarm => "in-alarm"
    :no_such_device(name) => "no-such-device {name}"
    :not_a_call_point => "not-a-callpoint"
    :not_a_detector => "not-a-detector"
    :not_neighbors => "not-neighbors"
    :no_fire => "no-fire"
    :cause_remains(devices) => "cause-remains {devices.join(" ")}"
    :cannot_disable(name) => "cannot-disable {name}"
    :cut_off(devices) => "cut-off {devices.join(" ")}"
    :stopping => "stopping"
  }
}
