// Holds the smoke at a level, and returns which sample trips the detector, within a minute.
fn Detector.seconds_to_trip(edit self, smoke: Level) -> Int? {
  @set_smoke(smoke)
  for second in 1..=60 {
    if @sample() { return second }
  }

  none
}

fn Detector.hold(edit self, smoke: Level, seconds: Int) {
  @set_smoke(smoke)
  for _ in 0..seconds { _ = @sample() }
}

test "thicker smoke trips a detector sooner, and thin smoke never does" {
  (smoke, seconds) =
    each((299, none), (300, some(10)), (600, some(5)), (2_999, some(2)), (3_000, some(1)))
  var detector = Detector(300)
  expect detector.seconds_to_trip(smoke) == seconds
}

test "a puff is forgotten, but waves of smoke add up" {
  var puffed = Detector(300), waved = Detector(300)
  puffed.hold(600, 4)
  puffed.hold(0, 8)
  expect puffed == Detector(300)

  waved.hold(600, 4)
  waved.hold(0, 2)
  expect waved.seconds_to_trip(600) == 2
}

test "a tripped detector clears after ten seconds of clean air" {
  var detector = Detector(300)
  detector.hold(10_000, 60)
  detector.hold(0, 9)
  expect detector.is_tripped
  detector.hold(0, 1)
  expect not detector.is_tripped
}

// ## Dust

fn dusty(hours: Int) -> Detector {
  var detector = Detector(300)
  detector.set_dust(0, 5)
  for _ in 0..hours { detector.pass_hour() }
  detector
}

test "a dusty detector is exactly as sensitive as a clean one" {
  var detector = dusty(each(1, 60, 100))
  expect detector.seconds_to_trip(299) is none
  expect detector.seconds_to_trip(300) == 10
}

test "a detector that's cleaned with smoke in it sees that smoke" {
  var detector = dusty(100)
  detector.set_smoke(300)
  detector.set_dust(0, 0)
  expect detector.seconds_to_trip(300) == 10 and not detector.is_dirty()
}

test "setting the dust reveals smoke that had passed for it" {
  var detector = Detector(300)
  detector.set_smoke(250)
  for _ in 0..50 { detector.pass_hour() }
  expect detector.seconds_to_trip(400) is none
  detector.set_dust(0, 1)
  expect detector.seconds_to_trip(400) == 8
}

test "a sudden cloud of dust looks like smoke" {
  var detector = Detector(300)
  detector.set_dust(300, 0)
  expect detector.seconds_to_trip(0) == 10
}

test "a fire that smolders as slowly as dust settles is still seen in the end" {
  var detector = Detector(300)
  while not detector.sees_smoke() {
    detector.set_smoke(detector.smoke + 5)
    detector.pass_hour()
  }

  expect detector.smoke == 800
}
