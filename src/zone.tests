import ./helpers { Bench }

const staged = """
  SITE hall foyer
  DETECTOR stage hall
  DETECTOR floor hall
  CALLPOINT exit hall
  SOUNDER bell hall
  SOUNDER horn foyer
  DAMPER duct foyer
  EFFECT * evacuate * 2m
  EFFECT hall evacuate hall
  EFFECT hall alert foyer 30s
  EFFECT hall close foyer 10m
  """

// Thick enough to trip a detector in one second.
fn smoke(detector: Str) -> Text { "SMOKE {detector} 3000\nADVANCE 1s" }

test "each stage comes at its second, counted from the zone's first alarm" {
  var bench = Bench(staged)
  expect bench.events_without_buzzer(smoke("stage")).last() == "sounder bell hall evacuate"
  expect bench.events_without_buzzer("ADVANCE 29s").is_empty()
  expect bench.events_without_buzzer("ADVANCE 1s") == ["sounder horn foyer alert"]
  expect bench.events_without_buzzer(smoke("floor"))
    == ["detector floor hall smoke", "zone hall fire floor"]
  expect bench.events_without_buzzer("ADVANCE 88s").is_empty()
  expect bench.events_without_buzzer("ADVANCE 1s") == ["sounder horn foyer evacuate"]
  expect bench.events_without_buzzer("ADVANCE 479s").is_empty()
  expect bench.events_without_buzzer("ADVANCE 1s") == ["damper duct foyer closed"]
}

test "a call point skips every delay, even one that's already running" {
  var bench = Bench(staged)
  bench.run(each("", smoke("stage")))
  bench.run("PRESS exit")
  expect bench.status().last_items(3)
    == ["sounder bell hall evacuate", "sounder horn foyer evacuate", "damper duct foyer closed"]
}

test "silence lasts until the next stage of sound" {
  var bench = Bench(staged)
  bench.run("{smoke("stage")}\nSILENCE")
  expect bench.events_without_buzzer("ADVANCE 29s").is_empty()
  expect bench.events_without_buzzer("ADVANCE 1s")
    == ["zone hall fire stage", "sounder bell hall evacuate", "sounder horn foyer alert"]
  bench.run("ADVANCE 2m\nSILENCE")
  expect bench.events_without_buzzer("ADVANCE 1h") == ["damper duct foyer closed"]
}

// ## A second opinion

// Returns a bench whose hall has just begun a minute's wait.
fn waiting_hall() -> Bench {
  var bench = Bench("{staged}\nDETECTOR lobby foyer\nCONFIRM * 1m")
  expect bench.events_without_buzzer(smoke("stage"))
    == ["detector stage hall smoke", "zone hall waiting stage"]
  bench
}

test "another detector in the zone ends the wait, and one elsewhere doesn't" {
  var bench = waiting_hall()
  expect bench.events_without_buzzer(smoke("lobby"))
    == ["detector lobby foyer smoke", "zone foyer waiting lobby"]
  expect bench.events_without_buzzer(smoke("floor"))
    == ["detector floor hall smoke", "zone hall fire floor", "sounder bell hall evacuate"]
}

test "a call point doesn't wait" {
  var bench = waiting_hall()
  expect bench.events_without_buzzer("PRESS exit").has("sounder bell hall evacuate")
}

test "a lone detector is believed if its smoke outlasts the wait" {
  var bench = waiting_hall()
  expect bench.events_without_buzzer("ADVANCE 59s").is_empty()
  expect bench.events_without_buzzer("ADVANCE 1s")
    == ["zone hall fire stage", "sounder bell hall evacuate"]
}

test "smoke that clears during the wait sounds nothing" {
  var bench = waiting_hall()
  expect bench.events_without_buzzer("SMOKE stage 0\nADVANCE 59s") == ["detector stage hall clear"]
  expect bench.events_without_buzzer("ADVANCE 1s") == ["zone hall normal"]
}

test "a wait ends on what its detector shows in its last second" {
  (smoky, rest, zone) =
    each(("50s", "10s", "zone hall normal"), ("51s", "9s", "zone hall fire stage"))
  var bench = waiting_hall()
  expect bench.events_without_buzzer("ADVANCE {smoky}\nSMOKE stage 0\nADVANCE {rest}").has(zone)
}

test "a puff that's too short to trip the detector doesn't turn its wait into a fire" {
  var bench = waiting_hall()
  expect bench.events_without_buzzer("SMOKE stage 0\nADVANCE 59s") == ["detector stage hall clear"]
  expect bench.events_without_buzzer("SMOKE stage 300\nADVANCE 1s\nSMOKE stage 0\nADVANCE 1h")
    == ["zone hall normal"]
}

test "smoke that clears and comes back is its own second opinion" {
  var bench = waiting_hall()
  bench.run("SMOKE stage 0\nADVANCE 20s")
  expect bench.events_without_buzzer(smoke("stage")).has("zone hall fire stage")
}

test "smoke that comes back too late to trip in the wait begins another, and then sounds" {
  var bench = waiting_hall()
  expect bench.events_without_buzzer(
    "SMOKE stage 0\nADVANCE 55s\nSMOKE stage 300\nADVANCE 69s"
  )[1..] == ["zone hall normal", "detector stage hall smoke", "zone hall waiting stage"]
  expect bench.events_without_buzzer("ADVANCE 1s")
    == ["zone hall fire stage", "sounder bell hall evacuate"]
}

test "a trip is a second opinion up to the wait's last second, and after that begins a new wait" {
  (gap, zones) = each(
    ("58s", "zone hall fire floor"),
    ("59s", "zone hall fire floor"),
    ("60s", "zone hall normal, zone hall waiting floor"),
  )
  var bench = waiting_hall()
  news = bench.events_without_buzzer("SMOKE stage 0\nADVANCE {gap}\n{smoke("floor")}")
  expect news.filter(event => event.starts_with("zone")).join(", ") == zones
}

test "silencing another zone doesn't touch a wait" {
  var bench = Bench("{staged}\nDETECTOR lobby foyer\nEFFECT foyer evacuate foyer\nCONFIRM foyer 1m")
  bench.run("{smoke("lobby")}\nPRESS exit\nSILENCE")
  expect bench.events_without_buzzer("ADVANCE 1m")
    == ["zone foyer fire lobby", "sounder horn foyer evacuate"]
}

test "silencing doesn't cancel the evacuation of a zone that's in fire, and hasn't sounded yet" {
  var bench = Bench("{staged}\nDETECTOR lobby foyer")
  bench.run("PRESS exit\n{smoke("lobby")}\nSILENCE")
  expect bench.events_without_buzzer("ADVANCE 119s").is_empty()
  expect bench.events_without_buzzer("ADVANCE 1s")
    == ["zone foyer fire lobby", "sounder bell hall evacuate", "sounder horn foyer evacuate"]
}
