// The panel and its building. Nothing here waits or reads a clock.
import ./device { Device }
import ./site { Site }
import ./zone { Zone }

pub type Panel { pub readonly zones: List<Zone>, pub readonly devices: List<Device> }
  claim every device in @devices { device.zone < @zones.size }

pub fn Panel.new(site: Site) -> Panel { Panel { zones: site.zones, devices: site.devices } }

pub fn Panel.empty() -> Panel { Panel { zones: [], devices: [] } }
