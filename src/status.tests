import ./helpers { Bench, sample_after }

const two_breaks = "BREAK OUT front-door\nBREAK range extract"
const around_garden_exit = "BREAK ballroom-horn garden-exit\nBREAK garden-exit servery"

// ## Kept alarms

test "a repair names a press that was restored, though its zone names a later device" {
  var bench = Bench("""
    SITE hall
    CALLPOINT exit hall
    DETECTOR bar hall
    SOUNDER bell hall
    EFFECT hall evacuate hall 3m
    CONFIRM hall 1m
    """)
  bench.run("BREAK OUT exit\nBREAK bar bell\nPRESS exit\nRESTORE exit")
  bench.run("SMOKE bar 3000\nADVANCE 1s\nACK")
  expect bench.timed_events("REPAIR OUT exit") == [
    "1 loop break bar bell",
    "1 callpoint exit hall ready",
    "1 detector bar hall smoke",
    "1 kept callpoint exit hall",
    "1 kept detector bar hall",
    "1 zone hall fire bar",
    "1 sounder bell hall evacuate",
    "1 buzzer on",
  ]
}

test "presses while cut off are named once, even if they change nothing in their zone" {
  var bench = sample_after("PRESS garden-exit\nRESTORE garden-exit\n{around_garden_exit}\nACK")
  expect bench.timed_events("PRESS garden-exit\nRESTORE garden-exit\n".repeat(2)).is_empty()
  expect bench.timed_events("REPAIR garden-exit servery") == [
    "0 loop break ballroom-horn garden-exit",
    "0 callpoint garden-exit ballroom ready",
    "0 kept callpoint garden-exit ballroom",
    "0 buzzer on",
  ]

  bench.run("BREAK garden-exit servery\nACK")
  expect bench.timed_events("REPAIR garden-exit servery")
    == ["0 loop break ballroom-horn garden-exit", "0 callpoint garden-exit ballroom ready"]
}

test "a kept alarm is named by the repair that connects its own device" {
  var bench = sample_after("BREAK OUT front-door\nBREAK stage ballroom-horn\nBREAK range extract")
  alarms = "PRESS front-door\nSMOKE range 6000\nADVANCE 1s\nSMOKE range 0\nADVANCE 1m"
  expect bench.timed_events(alarms).is_empty()
  expect bench.events_without_buzzer("REPAIR OUT front-door")
      .filter(event => event.starts_with("kept"))
    == ["kept callpoint front-door foyer"]
  expect bench.events_without_buzzer("REPAIR stage ballroom-horn")
      .filter(event => event.starts_with("kept"))
    == ["kept detector range kitchen"]
}

// ## The buzzer, at a repair

test "mending one of two faults leaves the buzzer off" {
  var bench = sample_after("{two_breaks}\nACK")
  expect bench.timed_events("REPAIR range extract") == [
    "0 loop break OUT front-door",
    "0 callpoint front-door foyer ready",
    "0 detector dance-floor ballroom clear",
    "0 detector stage ballroom clear",
    "0 callpoint garden-exit ballroom ready",
    "0 detector range kitchen clear",
    "0 sounder foyer-bell foyer quiet",
    "0 door ballroom-doors ballroom held",
    "0 sounder ballroom-horn ballroom quiet",
    "0 door servery kitchen held",
  ]
  expect bench.status()[0].ends_with("buzzer off")
}

test "a repair never stops the buzzer" {
  expect sample_after("{two_breaks}\nREPAIR range extract\nREPAIR OUT front-door").is_buzzing()
}

test "a repair sounds it for a fault that wasn't shown before" {
  var bench = sample_after("{two_breaks}\nSHORT stage ballroom-horn\nACK")
  events = bench.timed_events("REPAIR range extract")
  expect events.first() == "0 loop break OUT front-door short stage ballroom-horn"
  expect events.last() == "0 buzzer on"
}

test "a repair sounds it for a call point that comes back pressed, whose zone stays silenced" {
  var bench = sample_after("PRESS garden-exit\nSILENCE\n{around_garden_exit}\nACK")
  expect bench.timed_events("REPAIR garden-exit servery") == [
    "0 loop break ballroom-horn garden-exit",
    "0 callpoint garden-exit ballroom pressed",
    "0 buzzer on",
  ]
  expect bench.status().has("zone ballroom silenced garden-exit")
}

test "a repair sounds it for a detector that comes back in smoke or dirty" {
  (cause, shown) = each(
    ("SMOKE range 6000\nADVANCE 1s", "detector range kitchen smoke"),
    ("DUST range 0 5\nADVANCE 100h", "detector range kitchen clear dirty"),
  )
  var bench = sample_after("{cause}\nBREAK servery range\nBREAK range extract\nACK")
  expect bench.events_without_buzzer("REPAIR range extract") == ["loop break servery range", shown]
  expect bench.is_buzzing()
}

// ## The buzzer, after an ACK

test "a wait that runs out sounds the buzzer again" {
  var bench = sample_after("SMOKE stage 600\nADVANCE 5s\nACK")
  expect bench.timed_events("ADVANCE 2m").last() == "125 buzzer on"
}

test "so does a second press of a restored call point" {
  var bench = sample_after("PRESS front-door\nRESTORE front-door\nACK")
  expect bench.timed_events("PRESS front-door")
    == ["0 callpoint front-door foyer pressed", "0 buzzer on"]
}

test "so does a detector that trips again" {
  var bench = sample_after("SMOKE range 6000\nADVANCE 1s\nSMOKE range 0\nADVANCE 10s\nACK")
  expect bench.timed_events("SMOKE range 6000\nADVANCE 1s")
    == ["12 detector range kitchen smoke", "12 buzzer on"]
}

test "so does a fault that changes its kind" {
  var bench = sample_after("{two_breaks}\nACK")
  expect bench.timed_events("SHORT range extract")
    == ["0 loop break OUT front-door short range extract", "0 buzzer on"]
}

test "a call point that's still pressed is only news if pressing it again changes its zone" {
  var bench = sample_after("PRESS front-door\nACK")
  expect bench.timed_events("PRESS front-door").is_empty()
  expect bench.timed_events("SILENCE\nPRESS front-door").last() == "0 buzzer on"
}

test "a call point that's still pressed sounds the buzzer again if its zone named another device" {
  var bench = sample_after("PRESS garden-exit\nSMOKE stage 6000\nADVANCE 1s\nACK")
  expect bench.timed_events("PRESS garden-exit")
    == ["1 zone ballroom fire garden-exit", "1 buzzer on"]
}
