// The loop of cable, which leaves the panel, passes through each device and comes back. Segment i
// leads to device i, and the last segment returns to the panel. Every device has an isolator, so a
// short takes out just its own segment, as a break does.

pub type Condition = whole | broken | shorted

pub data Fault { segment: Size, is_short: Bool }

// With more than one fault, the panel can only see the nearest to each end.
pub type Diagnosis = intact | single(Fault) | split(first: Fault, last: Fault)

// Whether it has a fault, of that kind and in that place, that the earlier one didn't.
pub fn Diagnosis.has_new_fault(self, before: Diagnosis) -> Bool {
  match self {
    :intact => false
    :single(fault) => not before.has(fault)
    :split(first, last) => not before.has(first) or not before.has(last)
  }
}

fn Diagnosis.has(self, fault: Fault) -> Bool {
  match self {
    :intact => false
    :single(only) => fault == only
    :split(first, last) => fault == first or fault == last
  }
}

// All that the panel learns by driving the loop from one end: how many devices answer, counting its
// own other terminal as one more, and whether it was a short that stopped it there.
data Probe { answers: Size, is_short: Bool }

pub type Wiring { pub readonly segments: List<Condition>, pub readonly diagnosis: Diagnosis }
  claim @segments.size >= 1 and is_right(@diagnosis, @segments)

pub fn Wiring.new(device_count: Size) -> Wiring {
  claim result.segments.size == device_count + 1

  Wiring { segments: List.filled(device_count + 1, Condition.whole), diagnosis: :intact }
}

pub fn Wiring.set(edit self, segment: Size, condition: Condition) {
  require segment < @segments.size
  claim @segments.size == old @segments.size and @segments[segment] == condition
  claim every other in 0..@segments.size {
    other == segment or @segments[other] == (old @segments)[other]
  }

  @segments[segment] = condition
  @diagnosis = diagnose(@segments.size, probe(@segments), probe(@segments.reversed()))
}

pub fn Wiring.reaches(self, device: Size) -> Bool {
  // A device is connected exactly when there's whole cable from it to either end.
  claim if device < @segments.size - 1 {
    result
      == (is_whole(@segments, 0, device + 1) or is_whole(@segments, device + 1, @segments.size))
  }

  match @diagnosis {
    :intact | :single(_) => true
    :split(first, last) => device < first.segment or device >= last.segment
  }
}

fn probe(segments: [Condition]) -> Probe {
  answers = segments.find_where(segment => segment is not :whole) else segments.size
  Probe { answers, is_short: segments.get(answers) == :shorted }
}

// Works out where the faults are from the two probes alone.
fn diagnose(segment_count: Size, outward: Probe, backward: Probe) -> Diagnosis {
  if outward.answers == segment_count { return :intact }
  first = Fault { segment: outward.answers, is_short: outward.is_short }
  last = Fault { segment: segment_count - 1 - backward.answers, is_short: backward.is_short }
  if first.segment == last.segment { :single(first) } else { :split(first, last) }
}

// ## What's proved

spec fn is_whole(segments: [Condition], from: Int, to: Int) -> Bool {
  every at in 0..segments.size {
    if from <= at < to { segments[at] is :whole }
  }
}

spec fn is_real(fault: Fault, segments: [Condition]) -> Bool {
  fault.segment < segments.size
    and segments[fault.segment] == if fault.is_short { :shorted } else { :broken }
}

// Each fault that's reported is really there, and the cable outside of them is whole.
spec fn is_right(diagnosis: Diagnosis, segments: [Condition]) -> Bool {
  match diagnosis {
    :intact => is_whole(segments, 0, segments.size)
    :single(fault) => are_outermost(fault, fault, segments)
    :split(first, last) => first.segment < last.segment and are_outermost(first, last, segments)
  }
}

spec fn are_outermost(first: Fault, last: Fault, segments: [Condition]) -> Bool {
  is_real(first, segments)
    and is_real(last, segments)
    and is_whole(segments, 0, first.segment)
    and is_whole(segments, last.segment + 1, segments.size)
}

pub spec fn Wiring.has_one_fault_at_most(self) -> Bool {
  every later in 0..@segments.size { @segments[later] is :whole or is_whole(@segments, 0, later) }
}

// The panel shows a fault that has whole cable from it to either end.
spec fn Wiring.shows(self, segment: Int, fault: Condition) -> Bool {
  fault is not :whole
    and @segments.get(segment) == fault
    and (is_whole(@segments, 0, segment) or is_whole(@segments, segment + 1, @segments.size))
}

pub spec fn Wiring.shows_new_fault(self, before: Wiring) -> Bool {
  any segment, fault in @segments { @shows(segment, fault) and not before.shows(segment, fault) }
}

pub proof fn new_faults_are_found(before: Wiring, after: Wiring) {
  claim after.diagnosis.has_new_fault(before.diagnosis) == after.shows_new_fault(before)
}

pub proof fn one_break_loses_nothing(wiring: Wiring, segment: Size, device: Size) {
  require segment < wiring.segments.size and wiring.segments[segment] is :broken
  require every at, other in wiring.segments { at == segment or other is :whole }

  claim wiring.reaches(device)
  claim wiring.diagnosis == :single(Fault { segment, is_short: false })
}
