// Faults and repairs, and the joints by which a caller says where they are.
part of panel

// A place where a segment of cable ends: a device, or one of the panel's two terminals.
pub type Joint = out | device(Name) | back

// Returns the segment between two joints, given in either order.
pub fn Panel.segment_between(self, one: Joint, other: Joint) -> Size {
  claim every segment in 0..=@devices.size {
    @joins(segment, one, other) == (succeeds and result == segment)
  }

  claim if succeeds { result <= @devices.size }

  a = @segments_before(one)
  b = @segments_before(other)
  if (a - b).abs() != 1 { fail Refusal.not_neighbors }
  min(a, b)
}

fn Panel.segments_before(self, joint: Joint) -> Size {
  match joint {
    :out => 0
    :device(name) => @find(name) + 1
    :back => @devices.size + 1
  }
}

pub fn Panel.set_cable(edit self, segment: Size, condition: Condition) {
  // It changes that segment, and no other.
  claim @wiring.segments == (old @wiring.segments).with_item_at(segment, condition)

  // A call point that was pressed while it was cut off alarms as soon as it's connected.
  claim every at, device in old @devices {
    if device.is_call_point() and device.has_kept_alarm and @wiring.reaches(at) {
      device.zone < @zones.size and @zones[device.zone].is_in_full_alarm()
    }
  }

  // Nothing else that it brings in passes for a press.
  claim every id, zone in old @zones {
    if @zones[id].has_press() and not zone.has_press() {
      any at, device in old @devices {
        device.zone == id
          and device.is_call_point()
          and device.has_kept_alarm
          and @wiring.reaches(at)
      }
    }
  }

  // Apart from the alarms that it brings in, it changes no zone and no device's own state.
  claim every at, device in old @devices { @devices[at].kind == device.kind }
  claim identical(@zones, old @zones)
    or any at, device in old @devices { device.has_kept_alarm and @wiring.reaches(at) }

  @wiring.set(segment, condition)
  poll_all(@wiring, edit @devices, edit @zones)
}

// ## Terms for claims

// How a caller writes it.
pub fn Joint.word(self) -> Text {
  match self {
    :out => "OUT"
    :device(name) => name
    :back => "RETURN"
  }
}

// The joint that comes after that many segments of the loop.
pub fn Panel.joint(self, segments: Size) -> Joint {
  if segments == 0 { return :out }
  if @devices.get(segments - 1) is some(device) { :device(device.name) } else { :back }
}

// Whether those are the segment's two ends, in either order.
pub spec fn Panel.joins(self, segment: Size, one: Joint, other: Joint) -> Bool {
  segment <= @devices.size
    and ((one == @joint(segment) and other == @joint(segment + 1))
      or (other == @joint(segment) and one == @joint(segment + 1)))
}
