// A site that an installer is loading. It belongs to one connection until it's started, so nobody
// else ever sees half of one.
import ./device { Device, Kind, have_distinct_names }
import ./name { Name }
import ./refusal { Refusal }
import ./zone { Action, Delay, Zone, ZoneId, max_zones }

const max_devices = 500

pub type Zones = one(Name) | all

// How many `*` a row of the table has. Where rows overlap, the one with fewest wins, so that an
// exception stands wherever it's written. Among equals, the later wins.
type Stars = u8 where it <= 2

fn Zones.stars(self) -> Stars {
  if self is :all { 1 } else { 0 }
}

// The stars of the rows that gave a zone its wait, and its delay for each target and action. Any
// row can replace what it begins with.
data Winners { wait: Stars = 2, delays: [[Stars; 4]; max_zones] = [[2; 4]; max_zones] }

pub type Site {
  pub readonly zones: List<Zone> = [],
  pub readonly devices: List<Device> = [],  // In the order that they're wired.
  winners: List<Winners>,                   // One for each zone.
}
  claim @winners.size == @zones.size
  claim every device in @devices { device.zone < @zones.size }
  claim every device in @devices { not device.kind.is_active() and not device.has_kept_alarm }
  claim every device in @devices { not device.is_disabled() }
  claim have_distinct_names(@devices)
  claim every zone in @zones { zone.alarm is :normal }
  // Only another row can change what a row with no `*` gave.
  claim every method except [add_effect] { @keeps_named_rows(old self) }

pub fn Site.new(zone_names: [Name]) -> Site {
  if zone_names.size > max_zones { fail Refusal.too_many_zones }
  var zones = List<Zone>()
  for name in zone_names {
    if zones.any(zone => zone.name == name) { fail Refusal.duplicate(name) }
    zones.push(Zone(name))
  }

  Site { zones, winners: List.filled(zones.size, Winners {}) }
}

fn Site.find_zone(self, name: Name) -> ZoneId {
  claim if succeeds { result < @zones.size }

  @zones.find_where(zone => zone.name == name) else fail Refusal.no_such_zone(name)
}

pub fn Site.add_device(edit self, name: Name, zone_name: Name, kind: Kind) {
  require not kind.is_active()

  if @devices.size >= max_devices { fail Refusal.too_many_devices }
  if @devices.any(device => device.name == name) { fail Refusal.duplicate(name) }
  @devices.push(Device { name, zone: @find_zone(zone_name), kind })
}

fn Site.select(self, zones: Zones) -> List<ZoneId> {
  match zones {
    :one(name) => [@find_zone(name)]
    :all => List.filled_by(@zones.size, id => ZoneId(id))
  }
}

pub fn Site.add_effect(edit self, causes: Zones, action: Action, targets: Zones, delay: Delay) {
  // A row that names its zones takes effect, whatever came before it.
  claim if succeeds and causes is :one(from) and targets is :one(to) {
    @has_named_row(@find_zone(from), action, @find_zone(to), delay)
  }

  // No row with `*` undoes it.
  claim if causes is :all or targets is :all { @keeps_named_rows(old self) }

  cause_ids = @select(causes)
  target_ids = @select(targets)
  stars = causes.stars() + targets.stars()
  for causes_done, cause in cause_ids {
    invariant if stars > 0 {
      @keeps_named_rows(old self)
    } else {
      causes_done == 0 or @has_named_row(cause_ids[0], action, target_ids[0], delay)
    }

    for targets_done, target in target_ids {
      invariant if stars > 0 {
        @keeps_named_rows(old self)
      } else {
        targets_done == 0 or @has_named_row(cause, action, target_ids[0], delay)
      }

      edit fewest = @winners[cause].delays[target][Int(action)]
      if stars > fewest { continue }
      fewest = stars
      @zones[cause].set_effect(action, target, delay)
    }
  }
}

pub fn Site.allow_wait(edit self, zones: Zones, wait: Delay) {
  for id in @select(zones) {
    if zones.stars() > @winners[id].wait { continue }
    @winners[id].wait = zones.stars()
    @zones[id].set_wait(wait)
  }
}

// Refuses a table under which some call point or detector could raise an alarm that nobody hears.
pub fn Site.check_alarms_sound(self) {
  claim succeeds == every_alarm_sounds(@zones, @devices)

  sounders = @devices.filter(device => device.kind is :sounder)
  for device in @devices {
    zone = @zones[device.zone]
    if device.is_input() and not sounders.any(sounder => zone.has_effect(:evacuate, sounder.zone)) {
      fail Refusal.never_sounds(zone.name)
    }
  }
}

// ## Terms for claims

// The table has that delay, from a row with no `*`.
spec fn Site.has_named_row(
  self,
  cause: ZoneId,
  action: Action,
  target: ZoneId,
  delay: Delay,
) -> Bool {
  cause < @zones.size
    and @winners[cause].delays[target][Int(action)] == 0
    and @zones[cause].delay(action, target) == delay
}

spec fn Site.keeps_named_rows(self, before: Site) -> Bool {
  every cause: ZoneId, action: Action, target: ZoneId, delay: Delay {
    if before.has_named_row(cause, action, target, delay) {
      @has_named_row(cause, action, target, delay)
    }
  }
}

pub spec fn every_alarm_sounds(zones: [Zone], devices: [Device]) -> Bool {
  every device in devices {
    if device.is_input() {
      zones.get(device.zone) is some(zone)
        and any sounder in devices { sounder.is_evacuated_by(zone) }
    }
  }
}
