import ../helpers { Bench, ring, sample_after, venue }

// ## Silencing never suppresses a later alarm

test "silencing stops the sounders, and leaves doors and dampers as they are" {
  var bench = Bench(venue)
  expect bench.run("SILENCE") fails :no_fire
  bench.run("PRESS back")
  expect bench.events_without_buzzer("SILENCE") == [
    "silence",
    "zone kitchen silenced back",
    "sounder bell hall quiet",
    "sounder horn kitchen quiet",
  ]
  expect bench.events_without_buzzer("ADVANCE 30d").is_empty()
}

test "a later alarm from another zone sounds the very sounders that were silenced" {
  var bench = Bench(venue)
  bench.run("PRESS back\nSILENCE")
  expect bench.events_without_buzzer(each("PRESS exit", "SMOKE stage 300\nADVANCE 10s"))
      .last_items(2)
    == ["sounder bell hall evacuate", "sounder horn kitchen alert"]
}

test "a new alarm from a silenced zone sounds its sounders again" {
  var bench = Bench(venue)
  bench.run("PRESS exit\nSILENCE")
  expect bench.events_without_buzzer(each("PRESS exit", "SMOKE stage 300\nADVANCE 10s"))
    .has("sounder bell hall evacuate")
}

// ## Reset is refused while the cause remains

test "an alarm stays until it's reset, which is refused while a call point is pressed" {
  var bench = Bench(venue)
  bench.run("PRESS exit\nPRESS back")
  expect bench.run("RESET") fails :cause_remains(["exit", "back"])
  expect bench.events_without_buzzer("RESTORE exit") == ["callpoint exit hall ready"]
  expect bench.run("RESET") fails :cause_remains(["back"])
  expect bench.events_without_buzzer("RESTORE back\nRESET")[1..4]
    == ["reset", "zone hall normal", "zone kitchen normal"]
  expect bench.status()[1..] == Bench(venue).status()[1..]
}

test "smoke that hasn't tripped its detector holds off the reset of another zone" {
  var bench = Bench(ring)
  bench.run("PRESS front\nRESTORE front\nSMOKE stage 300")
  expect bench.status().has("zone hall normal")
  expect bench.run("RESET") fails :cause_remains(["stage"])
}

test "cutting off the cause doesn't allow a reset" {
  var bench = Bench(ring)
  bench.run("PRESS exit\nBREAK OUT exit\nBREAK exit stage\nRESTORE exit")
  expect bench.run("RESET") fails :cause_remains(["exit"])
  expect bench.events_without_buzzer("REPAIR OUT exit\nRESET").has("zone hall normal")
}

test "a cut-off input holds off a reset with no cause, but only if its own zone has an alarm" {
  var bench = Bench(ring)
  bench.run("PRESS exit\nRESTORE exit\nBREAK exit stage\nBREAK horn RETURN")
  expect bench.run("RESET") fails :cause_remains(["stage"])
  expect bench.events_without_buzzer("BREAK stage servery\nREPAIR exit stage\nRESET")
    .has("zone hall normal")
}

test "a disabled detector holds off a reset only while its own zone has an alarm" {
  var bench = sample_after("DISABLE stage 1h\nSMOKE stage 600\nADVANCE 5s")
  bench.run("PRESS front-door\nRESTORE front-door\nRESET")
  expect bench.status().has("detector stage ballroom smoke disabled-until 3600")
  expect bench.timed_events("PRESS garden-exit").count(event => event.ends_with(" evacuate")) == 3
  expect bench.run("RESTORE garden-exit\nRESET") fails :cause_remains(["stage"])
  expect bench.events_without_buzzer("SMOKE stage 0\nADVANCE 10s\nRESET")
    .has("zone ballroom normal")
}
