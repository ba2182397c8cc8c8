// A smoke detector, which weighs what it sees over time so that a puff doesn't empty the building.
// Levels are in hundredths of a percent of light lost per meter.

const max_level = 10_000
pub const default_threshold = 300

// How long smoke that's just at the threshold takes to trip a detector. Thicker smoke is quicker.
const seconds_at_threshold = 10

pub type Level = Int where 0 <= it <= max_level
pub type Threshold = Int where 100 <= it <= 1_000

pub type Detector {
  pub readonly threshold: Threshold,
  pub readonly smoke: Level = 0,
  pub readonly is_tripped: Bool = false,
  evidence: Int = 0,
}
  claim 0 <= @evidence <= @threshold * seconds_at_threshold

pub Detector is Equal

pub fn Detector.new(threshold: Threshold) -> Detector { Detector { threshold } }

fn Detector.signal(self) -> Int { @smoke }

pub fn Detector.sees_smoke(self) -> Bool { @signal() >= @threshold }

// Whether more samples would change nothing.
pub fn Detector.is_settled(self) -> Bool {
  if @sees_smoke() {
    @is_tripped and @evidence == @threshold * seconds_at_threshold
  } else {
    not @is_tripped and @evidence == 0
  }
}

pub fn Detector.set_smoke(edit self, level: Level) { @smoke = level }

// Takes one second's sample, and returns whether that tripped the detector. Evidence drains
// gradually, so smoke that comes in waves adds up, and a tripped detector doesn't flicker.
pub fn Detector.sample(edit self) -> Bool {
  claim result == (@is_tripped and not old @is_tripped)
  claim if (old self).is_settled() { self == old self }

  was_tripped = @is_tripped
  enough = @threshold * seconds_at_threshold
  if @sees_smoke() {
    @evidence = min(@evidence + @signal(), enough)
    if @evidence == enough { @is_tripped = true }
  } else {
    @evidence = max(@evidence - @threshold, 0)
    if @evidence == 0 { @is_tripped = false }
  }

  @is_tripped and not was_tripped
}
