import ../helpers {
  Bench, around_stage, kitchen_fire, no_sounders, sample_after, sample_site, three_buildings,
}

// ## What DISABLE and ENABLE apply to

test "a wrong DISABLE is refused, and a day is the longest" {
  var bench = sample_after("")
  expect bench.run("DISABLE stage 0s") fails :bad_value("0s")
  expect bench.run("DISABLE stage 25h") fails :bad_value("25h")
  expect bench.run("DISABLE stage") fails :bad_arguments
  expect bench.run("DISABLE ballroom 1m") fails :no_such_device("ballroom")
  expect bench.run("ENABLE ballroom") fails :no_such_device("ballroom")
  expect bench.timed_events("DISABLE stage 1d")
    == ["0 detector stage ballroom clear disabled-until 86400"]
}

test "DISABLE ZONE has to name a zone, which has to have a detector" {
  var bench = sample_after("")
  expect bench.run("DISABLE ZONE foyer 1m") fails :cannot_disable("foyer")
  expect bench.run(each("DISABLE ZONE attic 1m", "ENABLE ZONE attic")) fails :no_such_zone("attic")
  expect bench.run(each("DISABLE ZONE ballroom", "ENABLE ZONE")) fails :bad_arguments
}

test "a call point can't be disabled, even if it's cut off or there's an alarm" {
  var bench = sample_after(each("", "BREAK OUT front-door\nBREAK range extract", kitchen_fire))
  expect bench.run("DISABLE front-door 1m") fails :cannot_disable("front-door")
  expect bench.timed_events("ENABLE front-door").is_empty()
}

test "DISABLE ZONE is refused whole if any detector is cut off, and names each of those" {
  var bench = sample_after("DISABLE stage 1m\n{around_stage}")
  expect bench.run("DISABLE ZONE ballroom 1h") fails :cut_off(["stage"])
  expect bench.status().has("detector dance-floor ballroom clear")
  expect bench.run("BREAK OUT front-door\nDISABLE ZONE ballroom 1h") fails :cut_off([
    "dance-floor", "stage",
  ])
}

test "ENABLE ends a detector's disablement however it began, and a zone's doesn't cover a door" {
  var bench = sample_after("DISABLE ballroom-doors 1h\nDISABLE range 1h\nDISABLE ZONE ballroom 1h")
  expect bench.timed_events("ENABLE stage") == ["0 detector stage ballroom clear"]
  expect bench.timed_events("DISABLE stage 1m\nENABLE ZONE ballroom")[1..]
    == ["0 detector dance-floor ballroom clear", "0 detector stage ballroom clear"]
  expect bench.timed_events("ENABLE ZONE ballroom\nENABLE ZONE foyer").is_empty()
}

test "DISABLE ZONE and ENABLE ZONE don't cover sounders, and START enables them" {
  var bench = sample_after("DISABLE foyer-bell 1h")
  expect bench.timed_events("ENABLE ZONE foyer").is_empty()
  expect bench.run("DISABLE ZONE foyer 1m") fails :cannot_disable("foyer")
  bench.run(sample_site)
  expect bench.status().has("sounder foyer-bell foyer quiet")
}

test "a device that has its zone's name is disabled apart from that zone" {
  var bench = Bench("SITE hall\nSOUNDER hall hall\nDETECTOR bar hall\nEFFECT hall evacuate hall")
  expect bench.timed_events("DISABLE hall 1m") == ["0 sounder hall hall quiet disabled-until 60"]
  expect bench.timed_events("DISABLE ZONE hall 2m")
    == ["0 detector bar hall clear disabled-until 120"]
  expect bench.timed_events("ENABLE hall") == ["0 sounder hall hall quiet"]
}

// ## No output is disabled during an alarm

test "no output's disablement can be begun, shortened or lengthened during any kind of alarm" {
  alarm = each(
    "SMOKE stage 600\nADVANCE 5s",
    kitchen_fire,
    "{kitchen_fire}\nACK",
    "{kitchen_fire}\nADVANCE 59s",  // A minute's disablement has just run out.
    "{kitchen_fire}\nADVANCE 2m",
    "PRESS garden-exit",
    "SMOKE stage 600\nADVANCE 5s\nPRESS garden-exit",
    "SMOKE stage 600\nADVANCE 20m\nSILENCE\nPRESS garden-exit",
  )
  before =
    each("", "DISABLE extract 1m", "DISABLE servery 1m", "DISABLE kitchen-bell 1m", no_sounders)
  var bench = sample_after("{before}\n{alarm}")
  for output in ["foyer-bell", "kitchen-bell", "servery", "extract"] {
    for time in ["1s", "1m", "2m", "1h", "2h"] {
      expect bench.run("DISABLE {output} {time}") fails :in_alarm
    }
  }
}

test "an alarm stops a sounder from being disabled, whether or not it sounds that one" {
  var bench = Bench(three_buildings)
  bench.run("DISABLE horn 1h\nDISABLE gong 1h\nSMOKE bar 3000\nADVANCE 1s\nPRESS exit")
  expect bench.run("DISABLE {each("horn", "gong")} 2h") fails :in_alarm
}

test "an output that's cut off during an alarm is refused as cut off" {
  var bench = sample_after("DISABLE servery 1m\nBREAK garden-exit servery\nBREAK servery range")
  bench.run("ADVANCE 1h\nPRESS front-door")
  expect bench.run("DISABLE servery 1h") fails :cut_off(["servery"])
}

test "a silenced fire doesn't let an output be disabled, so a later alarm still operates it" {
  var bench = sample_after("PRESS front-door\nSILENCE")
  before = bench.status()
  expect bench.run("DISABLE kitchen-bell 1h") fails :in_alarm
  expect bench.run("DISABLE extract 1h") fails :in_alarm
  expect bench.status() == before
  bench.run("DISABLE stage 1h\n{kitchen_fire}")
  expect bench.status().has("sounder kitchen-bell kitchen evacuate")
  expect bench.status().has("damper extract kitchen closed")
}

test "a wait stops a door from being disabled for longer, until its zone is normal again" {
  var bench = sample_after("DISABLE ballroom-doors 1h\nSMOKE stage 6000\nADVANCE 1s")
  expect bench.run("DISABLE ballroom-doors 24h") fails :in_alarm
  expect bench.status().has("door ballroom-doors ballroom held disabled-until 3600")
  expect bench.events_without_buzzer("DISABLE stage 1h").has("zone ballroom normal")
  expect bench.timed_events("DISABLE ballroom-doors 24h")
    == ["1 door ballroom-doors ballroom held disabled-until 86401"]
}

test "an alarm that's only kept doesn't stop an output from being disabled" {
  var bench = sample_after("BREAK OUT front-door\nBREAK front-door foyer-bell")
  bench.run("PRESS front-door\nRESTORE front-door\nACK")
  bench.run("DISABLE kitchen-bell 1h\nDISABLE servery 1h\nREPAIR OUT front-door")
  status = bench.status()
  expect status[0] == "panel time 0 event 33 buzzer on"
  expect status.has("zone foyer fire front-door")
  expect status.has("sounder kitchen-bell kitchen evacuate disabled-until 3600")
  expect status.has("door servery kitchen held disabled-until 3600")
}

// ## Nothing stays disabled past its time

test "each disablement ends in its own second, which is the last one that it was given" {
  (time, end) = each(("1s", 18), ("3583s", 3_600), ("3584s", 3_601), ("23h", 82_817))
  var bench = sample_after("DISABLE servery 2h\nADVANCE 17s\nDISABLE extract 1d")
  expect bench.timed_events("DISABLE servery {time}\nADVANCE 30d") == [
    "17 door servery kitchen held disabled-until {end}",
    "{end} door servery kitchen held",
    "86417 damper extract kitchen open",
  ]
}

test "a sounder is disabled until its time is up" {
  var bench = sample_after("")
  expect bench.timed_events("DISABLE ballroom-horn 10m")
    == ["0 sounder ballroom-horn ballroom quiet disabled-until 600"]
  expect bench.timed_events("ADVANCE 30d") == ["600 sounder ballroom-horn ballroom quiet"]
}

test "a disabled door that's cut off is released, and its time still runs out" {
  var bench = sample_after("DISABLE servery 1m\nBREAK garden-exit servery\nBREAK servery range")
  expect bench.status().has("door servery kitchen released disabled-until 60 cut-off")
  expect bench.run("DISABLE servery 1h") fails :cut_off(["servery"])
  expect bench.timed_events("ADVANCE 1h") == ["60 door servery kitchen released cut-off"]
}

test "a sounder that's cut off can't be disabled, and its time still runs out" {
  var bench = sample_after("DISABLE ballroom-horn 1m")
  bench.run("BREAK stage ballroom-horn\nBREAK ballroom-horn garden-exit")
  expect bench.status().has("sounder ballroom-horn ballroom quiet disabled-until 60 cut-off")
  expect bench.run("DISABLE ballroom-horn 1h") fails :cut_off(["ballroom-horn"])
  expect bench.timed_events("ADVANCE 1m") == ["60 sounder ballroom-horn ballroom quiet cut-off"]
}
