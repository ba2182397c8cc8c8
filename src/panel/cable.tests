import ../helpers { Bench, around_garden_exit, ring, sample_after }

const joints: List<Text> = [
  "OUT", "exit", "stage", "servery", "bell", "duct", "front", "horn", "RETURN",
]

// ## One fault loses no device, and is reported between the right two

test "one fault is reported between the right two, and every device still works" {
  at = each(0..8)
  (verb, word) = each(("BREAK", "break"), ("SHORT", "short"))
  between = "{joints[at]} {joints[at + 1]}"
  var bench = Bench(ring), intact = Bench(ring)
  expect bench.events_without_buzzer("{verb} {between}") == ["loop {word} {between}"]
    and bench.is_buzzing()

  alarms = "SMOKE stage 300\nADVANCE 10s\nPRESS exit\nPRESS front"
  expect bench.events_without_buzzer(alarms) == intact.events_without_buzzer(alarms)
  expect bench.events_without_buzzer("REPAIR {joints[at + 1]} {joints[at]}") == ["loop intact"]
}

test "a fault has to be between neighbors" {
  var bench = Bench(ring)
  pair = each("exit servery", "exit exit", "OUT RETURN", "OUT horn", "exit RETURN")
  expect bench.run("BREAK {pair}") fails :not_neighbors
}

test "a loop with no devices has its fault between the two terminals" {
  var bench = Bench("SITE a")
  expect bench.timed_events("SHORT RETURN OUT") == ["0 loop short OUT RETURN", "0 buzzer on"]
  expect bench.timed_events("REPAIR OUT RETURN") == ["0 loop intact"]
}

// ## Two faults cut off the devices between them

test "two faults name each device between them, and doors and dampers fail safe" {
  var bench = Bench(ring)
  bench.run("BREAK exit stage")
  expect bench.events_without_buzzer("SHORT front horn") == [
    "loop break exit stage short front horn",
    "detector stage hall unknown cut-off",
    "callpoint front foyer unknown cut-off",
    "door servery hall released cut-off",
    "sounder bell hall quiet cut-off",
    "damper duct foyer closed cut-off",
  ]
  expect bench.events_without_buzzer("PRESS exit")
    == ["callpoint exit hall pressed", "zone hall fire exit", "sounder horn foyer evacuate"]
  expect bench.events_without_buzzer("REPAIR exit stage").has("sounder bell hall evacuate")
}

test "a fault between two others can't be seen until one of those is repaired" {
  var bench = Bench(ring)
  bench.run("BREAK exit stage\nSHORT duct front")
  expect bench.status().has("loop break exit stage short duct front")
  expect bench.events_without_buzzer("BREAK servery bell").is_empty()
  expect bench.events_without_buzzer("REPAIR exit stage")[0]
    == "loop break servery bell short duct front"
}

test "two faults can leave a press with no sounder, and no other stands in" {
  var bench = Bench(ring.replace("* evacuate *", "hall evacuate hall\nEFFECT foyer evacuate foyer"))
  bench.run("BREAK servery bell\nBREAK bell duct\nACK")
  expect bench.timed_events("PRESS exit")
    == ["0 callpoint exit hall pressed", "0 zone hall fire exit", "0 buzzer on"]
}

test "a wait ends in a fire if its detector has been cut off" {
  var bench = Bench("{ring}\nCONFIRM hall 1m")
  bench.run("SMOKE stage 300\nADVANCE 10s\nBREAK exit stage\nBREAK stage servery\nSMOKE stage 0")
  expect bench.events_without_buzzer("ADVANCE 1m").has("zone hall fire stage")
}

// ## A repair brings in each kept alarm, and the history names its device

test "an alarm from a device that's cut off is heard as soon as it's connected" {
  (alarm, by) = each(
    ("PRESS exit", "exit"),
    ("PRESS exit\nRESTORE exit\nRESET", "exit"),
    ("PRESS exit\nRESTORE exit\nADVANCE 30d\nRESET\nADVANCE 1s", "exit"),
    ("SMOKE stage 300\nADVANCE 1m", "stage"),
    ("SMOKE stage 300\nADVANCE 1m\nSMOKE stage 0\nDUST stage 0\nADVANCE 30d\nRESET", "stage"),
  )
  var bench = Bench(ring)
  bench.run("BREAK OUT exit\nBREAK stage servery")
  expect bench.events_without_buzzer(alarm).all(event => event == "reset")
  expect bench.run("SITE attic\nSTART") fails :cause_remains([named]) and named == by
  expect bench.events_without_buzzer("REPAIR OUT exit").has("zone hall fire {by}")
}

test "of the alarms that a repair brings in, a zone names the last on the loop" {
  var bench = Bench("{ring}\nCONFIRM hall 1m")
  bench.run("BREAK OUT exit\nBREAK stage servery\nSMOKE stage 300\nADVANCE 1m\nPRESS exit")
  news = bench.events_without_buzzer("RESTORE exit\nREPAIR OUT exit")
  expect news.has("zone hall fire stage") and news.has("sounder bell hall evacuate")
}

test "a repair names a press that was restored, though its zone names a later device" {
  var bench = Bench("""
    SITE hall
    CALLPOINT exit hall
    DETECTOR bar hall
    SOUNDER bell hall
    EFFECT hall evacuate hall 3m
    CONFIRM hall 1m
    """)
  bench.run("BREAK OUT exit\nBREAK bar bell\nPRESS exit\nRESTORE exit")
  bench.run("SMOKE bar 3000\nADVANCE 1s\nACK")
  expect bench.timed_events("REPAIR OUT exit") == [
    "1 loop break bar bell",
    "1 callpoint exit hall ready",
    "1 detector bar hall smoke",
    "1 kept callpoint exit hall",
    "1 kept detector bar hall",
    "1 zone hall fire bar",
    "1 sounder bell hall evacuate",
    "1 buzzer on",
  ]
}

test "presses while cut off are named once, even if they change nothing in their zone" {
  var bench = sample_after("PRESS garden-exit\nRESTORE garden-exit\n{around_garden_exit}\nACK")
  expect bench.timed_events("PRESS garden-exit\nRESTORE garden-exit\n".repeat(2)).is_empty()
  expect bench.timed_events("REPAIR garden-exit servery") == [
    "0 loop break ballroom-horn garden-exit",
    "0 callpoint garden-exit ballroom ready",
    "0 kept callpoint garden-exit ballroom",
    "0 buzzer on",
  ]

  bench.run("BREAK garden-exit servery\nACK")
  expect bench.timed_events("REPAIR garden-exit servery")
    == ["0 loop break ballroom-horn garden-exit", "0 callpoint garden-exit ballroom ready"]
}

test "a kept alarm is named by the repair that connects its own device" {
  var bench = sample_after("BREAK OUT front-door\nBREAK stage ballroom-horn\nBREAK range extract")
  alarms = "PRESS front-door\nSMOKE range 6000\nADVANCE 1s\nSMOKE range 0\nADVANCE 1m"
  expect bench.timed_events(alarms).is_empty()
  expect bench.events_without_buzzer("REPAIR OUT front-door")
      .filter(event => event.starts_with("kept"))
    == ["kept callpoint front-door foyer"]
  expect bench.events_without_buzzer("REPAIR stage ballroom-horn")
      .filter(event => event.starts_with("kept"))
    == ["kept detector range kitchen"]
}

test "a repair doesn't sound an alarm again that was heard and silenced" {
  var bench = Bench(ring)
  bench.run("PRESS exit\nSILENCE\nBREAK OUT exit\nBREAK exit stage\nREPAIR OUT exit")
  expect bench.status().has("zone hall silenced exit")
}
