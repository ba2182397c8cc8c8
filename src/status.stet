// What the panel shows: one line for each zone and device.
import ./device { Device }
import ./panel { Panel }

pub fn lines(panel: Panel) -> List<Text> {
  panel.zones.map(zone => "zone {zone.name} normal")
    + panel.devices.map(device => device_line(panel, device))
}

fn device_line(panel: Panel, device: Device) -> Text {
  (kind, state) = match device.kind {
    :call_point => ("callpoint", "ready")
    :sounder => ("sounder", "quiet")
    :door => ("door", "held")
    :damper => ("damper", "open")
  }

  "{kind} {device.name} {panel.zones[device.zone].name} {state}"
}
