import ../helpers { Bench, around_stage, kitchen_fire, sample_after, sample_site, venue }

const fog = "SMOKE stage 600\nSMOKE dance-floor 400"

// ## A call point or a detector raises its zone's alarm

test "a call point operates the outputs that the table gives for its zone" {
  var bench = Bench(venue)
  expect bench.events_without_buzzer("PRESS exit") == [
    "callpoint exit hall pressed",
    "zone hall fire exit",
    "sounder bell hall evacuate",
    "door servery hall released",
    "sounder horn kitchen alert",
  ]
  expect bench.events_without_buzzer("PRESS back") == [
    "callpoint back kitchen pressed",
    "zone kitchen fire back",
    "sounder horn kitchen evacuate",
    "damper duct kitchen closed",
  ]
  expect bench.run("PRESS bell") fails :not_a_call_point
  expect bench.run("RESTORE bell") fails :not_a_call_point
  expect bench.run("PRESS nothing") fails :no_such_device("nothing")
}

test "a detector raises its zone's alarm, and holds off a reset until it has cleared" {
  var bench = Bench(venue)
  expect bench.events_without_buzzer("SMOKE range 599\nSMOKE stage 300\nADVANCE 9s").is_empty()
  expect bench.events_without_buzzer("ADVANCE 1s")[..2]
    == ["detector stage hall smoke", "zone hall fire stage"]

  // Smoke that was seen stays a cause. Smoke that lingers below the threshold passes for dust.
  expect bench.events_without_buzzer("ADVANCE 30d") == ["detector range kitchen clear dirty"]
  expect bench.run("RESET") fails :cause_remains(["stage"])
  expect bench.events_without_buzzer("SMOKE stage 0\nADVANCE 9s").is_empty()
  expect bench.run("RESET") fails :cause_remains(["stage"])
  expect bench.events_without_buzzer("ADVANCE 1s") == ["detector stage hall clear"]

  // Smoke that has come back counts, though it hasn't tripped the detector again yet.
  expect bench.run("SMOKE stage 300\nRESET") fails :cause_remains(["stage"])
  expect bench.events_without_buzzer("SMOKE stage 299\nRESET").has("zone hall normal")
  expect bench.run("SMOKE exit 300") fails :not_a_detector
}

test "slow dust is allowed for, then reported, and only then raises a false alarm" {
  var bench = Bench(venue)
  expect bench.events_without_buzzer("DUST stage 0 5\nADVANCE 99h").is_empty()
  expect bench.events_without_buzzer("ADVANCE 1h") == ["detector stage hall clear dirty"]
    and bench.is_buzzing()
  expect bench.events_without_buzzer("ADVANCE 60h\nADVANCE 9s").is_empty()
  expect bench.events_without_buzzer("ADVANCE 1s")[..2]
    == ["detector stage hall smoke dirty", "zone hall fire stage"]
  expect bench.run("RESET") fails :cause_remains(["stage"])
  expect bench.events_without_buzzer("DUST stage 0\nADVANCE 10s\nRESET")[..3]
    == ["detector stage hall smoke", "detector stage hall clear", "reset"]
}

// ## A disabled detector never begins or confirms an alarm

test "fog in a disabled zone is shown, and raises nothing" {
  var bench = sample_after("")
  expect bench.timed_events("DISABLE ZONE ballroom 20m") == [
    "0 detector dance-floor ballroom clear disabled-until 1200",
    "0 detector stage ballroom clear disabled-until 1200",
  ]
  expect bench.timed_events("{fog}\nADVANCE 10m") == [
    "5 detector stage ballroom smoke disabled-until 1200",
    "8 detector dance-floor ballroom smoke disabled-until 1200",
  ]
  expect bench.timed_events("SMOKE stage 0\nSMOKE dance-floor 0\nADVANCE 30d") == [
    "610 detector dance-floor ballroom clear disabled-until 1200",
    "610 detector stage ballroom clear disabled-until 1200",
    "1200 detector dance-floor ballroom clear",
    "1200 detector stage ballroom clear",
  ]
}

test "disabling a wait's detector ends the wait, and enabling it in smoke begins another" {
  var bench = sample_after("SMOKE stage 600\nADVANCE 30s\nACK")
  expect bench.timed_events("DISABLE stage 1h")
    == ["30 detector stage ballroom smoke disabled-until 3630", "30 zone ballroom normal"]
  expect bench.timed_events("ADVANCE 5m").is_empty()
  expect bench.timed_events("DISABLE stage 10m")
    == ["330 detector stage ballroom smoke disabled-until 930"]
  expect bench.timed_events("ENABLE stage")
    == ["330 detector stage ballroom smoke", "330 zone ballroom waiting stage", "330 buzzer on"]
  expect bench.timed_events("ENABLE stage").is_empty()
  expect bench.timed_events("ADVANCE 2m").first() == "450 zone ballroom fire stage"
}

test "a disabled detector confirms no other's wait, even when that runs out" {
  var bench = sample_after("SMOKE stage 600\nADVANCE 5s\nSMOKE stage 0\nACK")
  expect bench.timed_events("DISABLE dance-floor 1h\nSMOKE dance-floor 3000\nADVANCE 10m") == [
    "5 detector dance-floor ballroom clear disabled-until 3605",
    "6 detector dance-floor ballroom smoke disabled-until 3605",
    "15 detector stage ballroom clear",
    "125 zone ballroom normal",
  ]
}

test "a disabled detector's trip ends no silence, but the end of its disablement does" {
  var bench = sample_after("DISABLE stage 1m\nPRESS garden-exit\nSILENCE\nACK")
  expect bench.timed_events("SMOKE stage 600\nADVANCE 59s")
    == ["5 detector stage ballroom smoke disabled-until 60"]
  expect bench.timed_events("ADVANCE 1s")[..2]
    == ["60 detector stage ballroom smoke", "60 zone ballroom fire stage"]
}

test "a disabled detector's smoke isn't kept, sounds nothing at a repair, and allows a START" {
  var bench = sample_after("DISABLE stage 1h\n{around_stage}\nSMOKE stage 600\nACK\nADVANCE 1m")
  expect bench.timed_events("REPAIR dance-floor stage")
    == ["60 loop break stage ballroom-horn", "60 detector stage ballroom smoke disabled-until 3600"]
  bench.run(sample_site)
  expect bench.status().has("detector stage ballroom clear")
  expect bench.timed_events("ADVANCE 2h").is_empty()
}

// ## Smoke that outlasts a disablement raises the alarm

test "fog that outlasts a zone's disablement is a fire, with its second opinion" {
  var bench = sample_after("DISABLE ZONE ballroom 1m\n{fog}\nADVANCE 59s")
  (ending, time) = each(("ADVANCE 1s", 60), ("ENABLE ZONE ballroom", 59))
  expect bench.timed_events(ending) == [
    "{time} detector dance-floor ballroom smoke",
    "{time} detector stage ballroom smoke",
    "{time} zone ballroom fire stage",
    "{time} sounder foyer-bell foyer alert",
    "{time} door ballroom-doors ballroom released",
    "{time} sounder ballroom-horn ballroom evacuate",
    "{time} door servery kitchen released",
    "{time} sounder kitchen-bell kitchen alert",
    "{time} buzzer on",
  ]
}

test "a disablement ends just after its last second's sample" {
  var trips = sample_after("DISABLE stage 5s\nSMOKE stage 600")
  expect trips.timed_events("ADVANCE 1m")
    == ["5 detector stage ballroom smoke", "5 zone ballroom waiting stage", "5 buzzer on"]

  var clears = sample_after("DISABLE stage 15s\nSMOKE stage 600\nADVANCE 5s\nSMOKE stage 0")
  expect clears.timed_events("ADVANCE 1m") == ["15 detector stage ballroom clear"]
}

test "a disablement that ends in smoke is a second opinion up to the wait's last second" {
  (time, zones) = each(
    ("120s", "125 zone ballroom fire dance-floor"),
    ("121s", "125 zone ballroom normal, 126 zone ballroom waiting dance-floor"),
  )
  var bench = sample_after("SMOKE stage 600\nADVANCE 5s\nSMOKE stage 0")
  events = bench.timed_events("DISABLE dance-floor {time}\nSMOKE dance-floor 600\nADVANCE 130s")
  expect events.filter(event => event.contains(" zone ")).join(", ") == zones
}

test "a disablement's end and a trip in the same second are heard in the loop's order" {
  disabled = each("stage", "dance-floor")
  var bench = sample_after("DISABLE {disabled} 5s\nSMOKE stage 600\nSMOKE dance-floor 600")
  expect bench.timed_events("ADVANCE 5s").has("5 zone ballroom fire stage")
}

test "disabling leaves a fire sounding, and enabling in smoke sounds the buzzer again" {
  var bench = sample_after("{kitchen_fire}\nACK")
  expect bench.timed_events("DISABLE range 1m")
    == ["1 detector range kitchen smoke disabled-until 61"]
  (ending, time) = each(("ENABLE range", 1), ("ADVANCE 1m", 61))
  expect bench.timed_events(ending) == ["{time} detector range kitchen smoke", "{time} buzzer on"]
}

test "a disablement that ends in smoke while it's cut off keeps the alarm for its repair" {
  var bench = sample_after("DISABLE stage 1m\n{around_stage}")
  expect bench.status().has("detector stage ballroom unknown disabled-until 60 cut-off")
  bench.run("SMOKE stage 600\nACK")
  expect bench.timed_events("ADVANCE 1m") == ["60 detector stage ballroom unknown cut-off"]
  bench.run("SMOKE stage 0\nADVANCE 1m")
  expect bench.timed_events("REPAIR dance-floor stage") == [
    "120 loop break stage ballroom-horn",
    "120 detector stage ballroom clear",
    "120 kept detector stage ballroom",
    "120 zone ballroom waiting stage",
    "120 buzzer on",
  ]
}
