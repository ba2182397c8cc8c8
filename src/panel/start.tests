import ../helpers { Bench, sample_after, sample_site, venue }

test "loading a site isn't a way to end an alarm" {
  var bench = Bench(venue)
  expect bench.run("PRESS exit\nRESTORE exit\nSITE attic\nSTART") fails :in_alarm
  expect bench.events_without_buzzer("RESET\nSITE attic\nSTART").last_items(3)
    == ["loaded", "loop intact", "zone attic normal"]
}

test "START names the devices that hold it off, unless a zone shows an alarm" {
  var bench = sample_after("BREAK OUT front-door\nBREAK front-door foyer-bell")
  bench.run("PRESS front-door\nRESTORE front-door\nSMOKE range 6000")
  expect bench.run(sample_site) fails :cause_remains(["front-door", "range"])
  expect bench.run("SITE attic\nCALLPOINT hatch attic\nSTART") fails :never_sounds("attic")
  bench.run("ADVANCE 1s")
  expect bench.run(sample_site) fails :in_alarm
}

test "a kept alarm holds off START until a repair and then a reset" {
  var bench = sample_after("BREAK OUT front-door\nBREAK front-door foyer-bell")
  bench.run("PRESS front-door\nRESTORE front-door\nRESET")
  expect bench.run(sample_site) fails :cause_remains(["front-door"])
  expect bench.run("REPAIR OUT front-door\n{sample_site}") fails :in_alarm
  expect bench.events_without_buzzer("RESET\n{sample_site}").has("loaded")
}

test "START clears the faults, smoke and dust, and keeps the time, the history and the buzzer" {
  var bench = sample_after("BREAK stage ballroom-horn\nSMOKE stage 299\nDUST range 0 100")
  bench.run("ADVANCE 90s")
  expect bench.timed_events(sample_site)[..2] == ["90 loaded", "90 loop intact"]
  expect bench.timed_events("ADVANCE 30d").is_empty()
  expect bench.status()[0] == "panel time 2592090 event 35 buzzer on"
}
