import ./helpers { Bench, sample_after, sample_site }

const venue = """
  SITE hall kitchen
  CALLPOINT exit hall
  SOUNDER bell hall
  DOOR servery hall
  CALLPOINT back kitchen
  SOUNDER horn kitchen
  DAMPER duct kitchen
  DETECTOR stage hall
  DETECTOR range kitchen 600
  EFFECT hall evacuate hall
  EFFECT kitchen evacuate kitchen
  EFFECT * alert *
  EFFECT * release hall
  EFFECT kitchen close kitchen
  """

test "a call point operates the outputs that the table gives for its zone" {
  var bench = Bench(venue)
  expect bench.events_without_buzzer("PRESS exit") == [
    "callpoint exit hall pressed",
    "zone hall fire exit",
    "sounder bell hall evacuate",
    "door servery hall released",
    "sounder horn kitchen alert",
  ]
  expect bench.events_without_buzzer("PRESS back") == [
    "callpoint back kitchen pressed",
    "zone kitchen fire back",
    "sounder horn kitchen evacuate",
    "damper duct kitchen closed",
  ]
  expect bench.run("PRESS bell") fails :not_a_call_point
  expect bench.run("RESTORE bell") fails :not_a_call_point
  expect bench.run("PRESS nothing") fails :no_such_device("nothing")
}

test "an alarm stays until it's reset, which is refused while a call point is pressed" {
  var bench = Bench(venue)
  bench.run("PRESS exit\nPRESS back")
  expect bench.run("RESET") fails :cause_remains(["exit", "back"])
  expect bench.events_without_buzzer("RESTORE exit") == ["callpoint exit hall ready"]
  expect bench.run("RESET") fails :cause_remains(["back"])
  expect bench.events_without_buzzer("RESTORE back\nRESET")[1..4]
    == ["reset", "zone hall normal", "zone kitchen normal"]
  expect bench.status()[1..] == Bench(venue).status()[1..]
}

test "loading a site isn't a way to end an alarm" {
  var bench = Bench(venue)
  expect bench.run("PRESS exit\nRESTORE exit\nSITE attic\nSTART") fails :in_alarm
  expect bench.events_without_buzzer("RESET\nSITE attic\nSTART").last_items(3)
    == ["loaded", "loop intact", "zone attic normal"]
}

test "START names the devices that hold it off, unless a zone shows an alarm" {
  var bench = sample_after("BREAK OUT front-door\nBREAK front-door foyer-bell")
  bench.run("PRESS front-door\nRESTORE front-door\nSMOKE range 6000")
  expect bench.run(sample_site) fails :cause_remains(["front-door", "range"])
  expect bench.run("SITE attic\nCALLPOINT hatch attic\nSTART") fails :never_sounds("attic")
  bench.run("ADVANCE 1s")
  expect bench.run(sample_site) fails :in_alarm
}

test "a kept alarm holds off START until a repair and then a reset" {
  var bench = sample_after("BREAK OUT front-door\nBREAK front-door foyer-bell")
  bench.run("PRESS front-door\nRESTORE front-door\nRESET")
  expect bench.run(sample_site) fails :cause_remains(["front-door"])
  expect bench.run("REPAIR OUT front-door\n{sample_site}") fails :in_alarm
  expect bench.events_without_buzzer("RESET\n{sample_site}").has("loaded")
}

test "a detector raises its zone's alarm, and holds off a reset until it has cleared" {
  var bench = Bench(venue)
  expect bench.events_without_buzzer("SMOKE range 599\nSMOKE stage 300\nADVANCE 9s").is_empty()
  expect bench.events_without_buzzer("ADVANCE 1s")[..2]
    == ["detector stage hall smoke", "zone hall fire stage"]

  // Smoke that was seen stays a cause. Smoke that lingers below the threshold passes for dust.
  expect bench.events_without_buzzer("ADVANCE 30d") == ["detector range kitchen clear dirty"]
  expect bench.run("RESET") fails :cause_remains(["stage"])
  expect bench.events_without_buzzer("SMOKE stage 0\nADVANCE 9s").is_empty()
  expect bench.run("RESET") fails :cause_remains(["stage"])
  expect bench.events_without_buzzer("ADVANCE 1s") == ["detector stage hall clear"]

  // Smoke that has come back counts, though it hasn't tripped the detector again yet.
  expect bench.run("SMOKE stage 300\nRESET") fails :cause_remains(["stage"])
  expect bench.events_without_buzzer("SMOKE stage 299\nRESET").has("zone hall normal")
  expect bench.run("SMOKE exit 300") fails :not_a_detector
}

test "silencing stops the sounders, and leaves doors and dampers as they are" {
  var bench = Bench(venue)
  expect bench.run("SILENCE") fails :no_fire
  bench.run("PRESS back")
  expect bench.events_without_buzzer("SILENCE") == [
    "silence",
    "zone kitchen silenced back",
    "sounder bell hall quiet",
    "sounder horn kitchen quiet",
  ]
  expect bench.events_without_buzzer("ADVANCE 30d").is_empty()
}

test "a later alarm from another zone sounds the very sounders that were silenced" {
  var bench = Bench(venue)
  bench.run("PRESS back\nSILENCE")
  expect bench.events_without_buzzer(each("PRESS exit", "SMOKE stage 300\nADVANCE 10s"))
      .last_items(2)
    == ["sounder bell hall evacuate", "sounder horn kitchen alert"]
}

test "so does a new alarm from the silenced zone" {
  var bench = Bench(venue)
  bench.run("PRESS exit\nSILENCE")
  expect bench.events_without_buzzer(each("PRESS exit", "SMOKE stage 300\nADVANCE 10s"))
    .has("sounder bell hall evacuate")
}

test "the buzzer sounds for each new alarm, until it's acknowledged" {
  var bench = Bench(venue)
  bench.run("PRESS exit\nSILENCE")
  expect bench.is_buzzing()
  bench.run("ACK\nACK")
  expect not bench.is_buzzing()
  bench.run("RESTORE exit\nRESET")
  expect not bench.is_buzzing()
  bench.run("PRESS back")
  expect bench.is_buzzing()
  buzzer = bench.events_after(0).filter(event => event.text.starts_with("buzzer"))
  expect buzzer.map(event => event.text) == ["buzzer on", "buzzer off", "buzzer on"]
}

test "slow dust is allowed for, then reported, and only then raises a false alarm" {
  var bench = Bench(venue)
  expect bench.events_without_buzzer("DUST stage 0 5\nADVANCE 99h").is_empty()
  expect bench.events_without_buzzer("ADVANCE 1h") == ["detector stage hall clear dirty"]
    and bench.is_buzzing()
  expect bench.events_without_buzzer("ADVANCE 60h\nADVANCE 9s").is_empty()
  expect bench.events_without_buzzer("ADVANCE 1s")[..2]
    == ["detector stage hall smoke dirty", "zone hall fire stage"]
  expect bench.run("RESET") fails :cause_remains(["stage"])
  expect bench.events_without_buzzer("DUST stage 0\nADVANCE 10s\nRESET")[..3]
    == ["detector stage hall smoke", "detector stage hall clear", "reset"]
}

test "START clears the faults, smoke and dust, and keeps the time, the history and the buzzer" {
  var bench = sample_after("BREAK stage ballroom-horn\nSMOKE stage 299\nDUST range 0 100")
  bench.run("ADVANCE 90s")
  expect bench.timed_events(sample_site)[..2] == ["90 loaded", "90 loop intact"]
  expect bench.timed_events("ADVANCE 30d").is_empty()
  expect bench.status()[0] == "panel time 2592090 event 35 buzzer on"
}
