import ./helpers { Bench }

const staged = """
  SITE hall foyer
  DETECTOR stage hall
  DETECTOR floor hall
  CALLPOINT exit hall
  SOUNDER bell hall
  SOUNDER horn foyer
  DAMPER duct foyer
  EFFECT * evacuate * 2m
  EFFECT hall evacuate hall
  EFFECT hall alert foyer 30s
  EFFECT hall close foyer 10m
  """

// Thick enough to trip a detector in one second.
fn smoke(detector: Str) -> Text { "SMOKE {detector} 3000\nADVANCE 1s" }

test "each stage comes at its second, counted from the zone's first alarm" {
  var bench = Bench(staged)
  expect bench.after(smoke("stage")).last() == "sounder bell hall evacuate"
  expect bench.after("ADVANCE 29s").is_empty()
  expect bench.after("ADVANCE 1s") == ["sounder horn foyer alert"]
  expect bench.after(smoke("floor")) == ["detector floor hall smoke", "zone hall fire floor"]
  expect bench.after("ADVANCE 88s").is_empty()
  expect bench.after("ADVANCE 1s") == ["sounder horn foyer evacuate"]
  expect bench.after("ADVANCE 479s").is_empty()
  expect bench.after("ADVANCE 1s") == ["damper duct foyer closed"]
}

test "a call point skips every delay, even one that's already running" {
  var bench = Bench(staged)
  bench.run(each("", smoke("stage")))
  bench.run("PRESS exit")
  expect bench.status().last_items(3)
    == ["sounder bell hall evacuate", "sounder horn foyer evacuate", "damper duct foyer closed"]
}
