// What START asks of the new site, and of the panel that it replaces.
part of panel

pub fn Panel.new(site: Site) -> Panel {
  claim succeeds == every_alarm_sounds(site.zones, site.devices)
  claim if succeeds {
    identical(result.zones, site.zones) and result.devices == site.devices
  }

  site.check_alarms_sound()
  Panel { zones: site.zones, devices: site.devices, wiring: Wiring(site.devices.size) }
}

// Fails if a zone has an alarm, or a device is about to raise one.
pub fn Panel.check_at_rest(self) {
  if @has_alarm_anywhere() { fail Refusal.in_alarm }
  causes = @devices.filter(device => device.holds_off_start())
  if not causes.is_empty() {
    fail Refusal.cause_remains(causes.map(device => Text(device.name)))
  }
}
