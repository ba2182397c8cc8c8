// When the buzzer has to sound. Only claims use this: the server asks `status.needs_attention`, and
// this ties that to what has really happened to the panel.
import ./panel { Panel }
import ./status { Status, needs_attention }
import ./wiring

// A device is connected again that has kept an alarm, or is dirty, or is pressed or tripped and
// isn't disabled.
pub spec fn brings_back_trouble(before: Panel, after: Panel) -> Bool {
  before.devices.size == after.devices.size and any at, device in after.devices {
    not before.wiring.reaches(at)
      and after.wiring.reaches(at)
      and (before.devices[at].has_kept_alarm or device.is_alarming() or device.is_dirty())
  }
}

// Something that nobody can have acknowledged yet. It's spelled out on the panel itself, so that it
// shares no slip with what the status shows.
pub spec fn has_new_trouble(before: Panel, after: Panel) -> Bool {
  after.has_same_site(before)
    and (after.wiring.shows_new_fault(before.wiring)
      or brings_back_trouble(before, after)
      or (any id, zone in after.zones { zone.is_newly_raised(before.zones[id]) })
      or any at, device in after.devices {
        after.wiring.reaches(at) and device.is_newly_troubled(before.devices[at])
      })
}

// Whether a change has to sound the buzzer.
pub fn sounds_buzzer(before: Panel, after: Panel) -> Bool {
  proved require after.has_same_site(before)
  claim never panics
  claim if has_new_trouble(before, after) { result }

  needs_attention(Status(before), Status(after))
}

pub proof fn a_cable_sounds_only_for_news(before: Panel, after: Panel) {
  require after.has_same_site(before)
  require every at, device in before.devices {
    after.devices[at].kind == device.kind
      and after.devices[at].disabled_until == device.disabled_until
  }

  require identical(after.zones, before.zones)
    or any at, device in before.devices { device.has_kept_alarm and after.wiring.reaches(at) }
  claim sounds_buzzer(before, after)
    == (after.wiring.shows_new_fault(before.wiring) or brings_back_trouble(before, after))

  wiring.new_faults_are_found(before.wiring, after.wiring)
}
