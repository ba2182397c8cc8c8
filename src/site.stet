// A site that an installer is loading. It belongs to one connection until it's started, so nobody
// else ever sees half of one.
import ./device { Device, Kind }
import ./name { Name }
import ./refusal { Refusal }
import ./zone { Zone, ZoneId, max_zones }

const max_devices = 500

pub type Site {
  pub readonly zones: List<Zone> = [],
  pub readonly devices: List<Device> = [],  // In the order that they're wired.
}
  claim every device in @devices { device.zone < @zones.size }

pub fn Site.new(zone_names: [Name]) -> Site {
  if zone_names.size > max_zones { fail Refusal.too_many_zones }
  var zones = List<Zone>()
  for name in zone_names {
    if zones.any(zone => zone.name == name) { fail Refusal.duplicate(name) }
    zones.push(Zone { name })
  }

  Site { zones }
}

fn Site.find_zone(self, name: Name) -> ZoneId {
  claim if succeeds { result < @zones.size }

  @zones.find_where(zone => zone.name == name) else fail Refusal.no_such_zone(name)
}

pub fn Site.add_device(edit self, name: Name, zone_name: Name, kind: Kind) {
  if @devices.size >= max_devices { fail Refusal.too_many_devices }
  if @devices.any(device => device.name == name) { fail Refusal.duplicate(name) }
  @devices.push(Device { name, zone: @find_zone(zone_name), kind })
}
