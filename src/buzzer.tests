import ./helpers { Bench, around_garden_exit, around_stage, ring, sample_after, venue }

const two_breaks = "BREAK OUT front-door\nBREAK range extract"

// ## Every new alarm or fault sounds the buzzer, whatever was acknowledged

test "the buzzer sounds for each new alarm, until it's acknowledged" {
  var bench = Bench(venue)
  bench.run("PRESS exit\nSILENCE")
  expect bench.is_buzzing()
  bench.run("ACK\nACK")
  expect not bench.is_buzzing()
  bench.run("RESTORE exit\nRESET")
  expect not bench.is_buzzing()
  bench.run("PRESS back")
  expect bench.is_buzzing()
  buzzer = bench.events_after(0).filter(event => event.text.starts_with("buzzer"))
  expect buzzer.map(event => event.text) == ["buzzer on", "buzzer off", "buzzer on"]
}

test "a wait that runs out sounds the buzzer again" {
  var bench = sample_after("SMOKE stage 600\nADVANCE 5s\nACK")
  expect bench.timed_events("ADVANCE 2m").last() == "125 buzzer on"
}

test "a second press of a restored call point sounds the buzzer again" {
  var bench = sample_after("PRESS front-door\nRESTORE front-door\nACK")
  expect bench.timed_events("PRESS front-door")
    == ["0 callpoint front-door foyer pressed", "0 buzzer on"]
}

test "a detector that trips again sounds the buzzer again" {
  var bench = sample_after("SMOKE range 6000\nADVANCE 1s\nSMOKE range 0\nADVANCE 10s\nACK")
  expect bench.timed_events("SMOKE range 6000\nADVANCE 1s")
    == ["12 detector range kitchen smoke", "12 buzzer on"]
}

test "a fault that changes its kind sounds the buzzer again" {
  var bench = sample_after("{two_breaks}\nACK")
  expect bench.timed_events("SHORT range extract")
    == ["0 loop break OUT front-door short range extract", "0 buzzer on"]
}

test "a call point that's still pressed is only news if pressing it again changes its zone" {
  var bench = sample_after("PRESS front-door\nACK")
  expect bench.timed_events("PRESS front-door").is_empty()
  expect bench.timed_events("SILENCE\nPRESS front-door").last() == "0 buzzer on"
}

test "a call point that's still pressed sounds the buzzer again if its zone named another device" {
  var bench = sample_after("PRESS garden-exit\nSMOKE stage 6000\nADVANCE 1s\nACK")
  expect bench.timed_events("PRESS garden-exit")
    == ["1 zone ballroom fire garden-exit", "1 buzzer on"]
}

test "a disabled detector that becomes dirty sounds the buzzer, and again at a repair" {
  var bench = sample_after("DUST stage 0 5\nADVANCE 99h\nDISABLE stage 2h")
  dirty = "360000 detector stage ballroom clear dirty disabled-until 363600"
  expect bench.timed_events("ADVANCE 1h") == [dirty, "360000 buzzer on"]
  bench.run("{around_stage}\nACK")
  expect bench.timed_events("REPAIR dance-floor stage")[1..] == [dirty, "360000 buzzer on"]
}

// ## A repair sounds it only for news

test "mending one of two faults leaves the buzzer off" {
  var bench = sample_after("{two_breaks}\nACK")
  expect bench.timed_events("REPAIR range extract") == [
    "0 loop break OUT front-door",
    "0 callpoint front-door foyer ready",
    "0 detector dance-floor ballroom clear",
    "0 detector stage ballroom clear",
    "0 callpoint garden-exit ballroom ready",
    "0 detector range kitchen clear",
    "0 sounder foyer-bell foyer quiet",
    "0 door ballroom-doors ballroom held",
    "0 sounder ballroom-horn ballroom quiet",
    "0 door servery kitchen held",
  ]
  expect bench.status()[0].ends_with("buzzer off")
}

test "a repair doesn't sound the buzzer for a fault that was already shown" {
  var bench = Bench(ring)
  bench.run("BREAK OUT exit\nBREAK stage servery\nACK\nREPAIR OUT exit")
  expect not bench.is_buzzing()
  bench.run("ACK\nREPAIR stage servery")
  expect not bench.is_buzzing()
}

test "a repair never stops the buzzer" {
  expect sample_after("{two_breaks}\nREPAIR range extract\nREPAIR OUT front-door").is_buzzing()
}

test "a repair sounds the buzzer for a fault that wasn't shown before" {
  var bench = sample_after("{two_breaks}\nSHORT stage ballroom-horn\nACK")
  events = bench.timed_events("REPAIR range extract")
  expect events.first() == "0 loop break OUT front-door short stage ballroom-horn"
  expect events.last() == "0 buzzer on"
}

test "a repair sounds the buzzer for a call point that comes back pressed, but ends no silence" {
  var bench = sample_after("PRESS garden-exit\nSILENCE\n{around_garden_exit}\nACK")
  expect bench.timed_events("REPAIR garden-exit servery") == [
    "0 loop break ballroom-horn garden-exit",
    "0 callpoint garden-exit ballroom pressed",
    "0 buzzer on",
  ]
  expect bench.status().has("zone ballroom silenced garden-exit")
}

test "a repair sounds the buzzer for a detector that comes back in smoke or dirty" {
  (cause, shown) = each(
    ("SMOKE range 6000\nADVANCE 1s", "detector range kitchen smoke"),
    ("DUST range 0 5\nADVANCE 100h", "detector range kitchen clear dirty"),
  )
  var bench = sample_after("{cause}\nBREAK servery range\nBREAK range extract\nACK")
  expect bench.events_without_buzzer("REPAIR range extract") == ["loop break servery range", shown]
  expect bench.is_buzzing()
}
