import ./helpers { Bench, sample_after }

// ## Kept alarms

test "a repair names a press that was restored, though its zone names a later device" {
  var bench = Bench("""
    SITE hall
    CALLPOINT exit hall
    DETECTOR bar hall
    SOUNDER bell hall
    EFFECT hall evacuate hall 3m
    CONFIRM hall 1m
    """)
  bench.run("BREAK OUT exit\nBREAK bar bell\nPRESS exit\nRESTORE exit")
  bench.run("SMOKE bar 3000\nADVANCE 1s\nACK")
  expect bench.added_by("REPAIR OUT exit") == [
    "1 loop break bar bell",
    "1 callpoint exit hall ready",
    "1 detector bar hall smoke",
    "1 kept callpoint exit hall",
    "1 kept detector bar hall",
    "1 zone hall fire bar",
    "1 sounder bell hall evacuate",
    "1 buzzer on",
  ]
}

test "presses while cut off are named once, even if they change nothing in their zone" {
  var bench = sample_after("PRESS garden-exit\nRESTORE garden-exit")
  bench.run("BREAK ballroom-horn garden-exit\nBREAK garden-exit servery\nACK")
  expect bench.added_by("PRESS garden-exit\nRESTORE garden-exit\n".repeat(2)).is_empty()
  expect bench.added_by("REPAIR garden-exit servery") == [
    "0 loop break ballroom-horn garden-exit",
    "0 callpoint garden-exit ballroom ready",
    "0 kept callpoint garden-exit ballroom",
    "0 buzzer on",
  ]
}

test "a kept alarm is named by the repair that connects its own device" {
  var bench = sample_after("BREAK OUT front-door\nBREAK stage ballroom-horn\nBREAK range extract")
  bench.run("PRESS front-door\nSMOKE range 6000\nADVANCE 1s\nSMOKE range 0\nADVANCE 1m")
  expect bench.after("REPAIR OUT front-door").filter(event => event.starts_with("kept"))
    == ["kept callpoint front-door foyer"]
  expect bench.after("REPAIR stage ballroom-horn").filter(event => event.starts_with("kept"))
    == ["kept detector range kitchen"]
}
