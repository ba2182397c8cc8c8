// A smoke detector, which weighs what it sees over time so that a puff doesn't empty the building.
// Levels are in hundredths of a percent of light lost per meter.

const max_level = 10_000
pub const default_threshold = 300

// How long smoke that's just at the threshold takes to trip a detector. Thicker smoke is quicker.
const seconds_at_threshold = 10

// The allowance for dust rises this slowly, and only this far, so that it can't follow a fire.
const allowance_per_hour = 5
const max_allowance = 500

pub type Level = Int where 0 <= it <= max_level
pub type Threshold = Int where 100 <= it <= 1_000

pub type Detector {
  pub readonly threshold: Threshold,
  pub readonly smoke: Level = 0,
  pub readonly is_tripped: Bool = false,
  evidence: Int = 0,
  dust: Level = 0,
  dust_per_hour: Level = 0,
  allowance: Level = 0,  // How much of the reading is put down to dust.
}
  claim @allowance <= max_allowance and @allowance <= @smoke + @dust
  claim 0 <= @evidence <= @threshold * seconds_at_threshold

pub Detector is Equal

pub fn Detector.new(threshold: Threshold) -> Detector { Detector { threshold } }

// The chamber can't tell smoke from dust, except by how fast it came.
fn Detector.reading(self) -> Int { @smoke + @dust }

fn Detector.signal(self) -> Int { @reading() - @allowance }

// Whether the allowance is used up, so that more dust brings a false alarm closer.
pub fn Detector.is_dirty(self) -> Bool { @allowance == max_allowance }

pub fn Detector.sees_smoke(self) -> Bool { @signal() >= @threshold }

// Whether more samples would change nothing.
pub fn Detector.is_settled(self) -> Bool {
  if @sees_smoke() {
    @is_tripped and @evidence == @threshold * seconds_at_threshold
  } else {
    not @is_tripped and @evidence == 0
  }
}

pub fn Detector.set_smoke(edit self, level: Level) {
  // However dirty the detector is, it sees smoke that rises by its threshold.
  claim if level >= old @smoke + @threshold { @sees_smoke() }

  // Smoke that creeps up can pass for dust, but only so far.
  claim if level >= @threshold + 500 { @sees_smoke() }

  @allowance = min(@allowance, level + @dust)
  @smoke = level
}

pub fn Detector.set_dust(edit self, level: Level, per_hour: Level) {
  // A detector that has been cleaned isn't left allowing for dust that's gone.
  claim if @smoke >= @threshold { @sees_smoke() }

  @dust = level
  @dust_per_hour = per_hour
  @allowance = min(@allowance, level)
}

pub fn Detector.pass_hour(edit self) {
  // Smoke that has been seen is never written off as dust.
  claim if (old self).sees_smoke() { @sees_smoke() }

  was_quiet = not @sees_smoke() and not @is_tripped
  @dust = min(@dust + @dust_per_hour, max_level)  // By then the chamber is full.
  if was_quiet {
    @allowance = min(min(@allowance + allowance_per_hour, max_allowance), @reading())
  }
}

// Takes one second's sample, and returns whether that tripped the detector. Evidence drains
// gradually, so smoke that comes in waves adds up, and a tripped detector doesn't flicker.
pub fn Detector.sample(edit self) -> Bool {
  claim result == (@is_tripped and not old @is_tripped)
  claim if (old self).is_settled() { self == old self }

  was_tripped = @is_tripped
  enough = @threshold * seconds_at_threshold
  if @sees_smoke() {
    @evidence = min(@evidence + @signal(), enough)
    if @evidence == enough { @is_tripped = true }
  } else {
    @evidence = max(@evidence - @threshold, 0)
    if @evidence == 0 { @is_tripped = false }
  }

  @is_tripped and not was_tripped
}

// This is here for its claim: whatever a detector has been through, smoke that it sees for ten
// seconds leaves it tripped.
pub fn trips_in_ten_seconds(start: Detector) -> Bool {
  require start.sees_smoke()
  claim result

  var detector = start
  for second in 0..10 {
    invariant detector.sees_smoke() and detector.evidence >= second * detector.threshold

    _ = detector.sample()
  }

  detector.is_tripped
}

// ## Terms for claims

pub fn Detector.sampled(self) -> Detector {
  var next = self
  _ = next.sample()
  next
}

pub fn Detector.an_hour_on(self) -> Detector {
  var next = self
  next.pass_hour()
  next
}

// Whether that many more samples at the threshold would be enough evidence.
pub spec fn Detector.trips_within(self, seconds: Int) -> Bool {
  seconds >= 1 and @evidence + seconds * @threshold >= @threshold * seconds_at_threshold
}
