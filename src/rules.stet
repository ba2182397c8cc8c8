// The spec's rules, from what a caller does to what the status shows. The server doesn't call these
// functions. Each is like a test, but its claim proves it for every site and every state.
import ./panel { Panel }
import ./status { Status }

fn is_evacuating(panel: Panel, sounder: Size) -> Bool {
  Status(panel).devices[sounder].state is :evacuate
}

// Whether the table has that input evacuate that sounder, and both are connected.
spec fn can_sound(panel: Panel, input: Size, sounder: Size) -> Bool {
  panel.devices.get(input) is some(cause)
    and panel.devices.get(sounder) is some(effect)
    and effect.is_evacuated_by(panel.zones[cause.zone])
    and panel.wiring.reaches(input)
    and panel.wiring.reaches(sounder)
}

// ## A call point alarms without delay

// Every sounder that it can sound shows `evacuate` at once, whatever was waiting or silenced.
pub fn a_press_sounds_each_sounder(start: Panel, call_point: Size, sounder: Size) -> Bool {
  proved require can_sound(start, call_point, sounder) and start.devices[call_point].is_call_point()
  claim succeeds and result

  var panel = start
  panel.press(call_point)
  is_evacuating(panel, sounder)
}

// There always is such a sounder, unless the loop has two faults.
pub fn a_press_is_always_heard(start: Panel, call_point: Size) -> Bool {
  proved require start.devices.get(call_point) is some(device) and device.is_call_point()
  proved require start.wiring.has_one_fault_at_most()
  claim succeeds and result

  var panel = start
  panel.press(call_point)
  Status(panel).devices.any(device => device.state is :evacuate)
}
