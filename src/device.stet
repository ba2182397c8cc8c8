// The things that are wired to the loop.
import ./name { Name }
import ./zone { ZoneId }

pub type Kind = call_point(is_pressed: Bool) | sounder | door | damper

pub data Device { name: Name, zone: ZoneId, kind: Kind }

pub fn Device.is_input(self) -> Bool { @kind is :call_point(_) }

// Whether the device has a reason to raise the alarm now.
pub fn Device.has_cause(self) -> Bool {
  match @kind {
    :call_point(is_pressed) => is_pressed
    :sounder | :door | :damper => false
  }
}
