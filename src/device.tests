// Disablements, on the sample site.
import ./helpers { sample_after }

const kitchen_fire = "SMOKE range 6000\nADVANCE 1s"

// ## Doors and dampers

test "a disabled damper stays open in a fire, and closes when its time is up" {
  var bench = sample_after("DISABLE extract 1m\n{kitchen_fire}")
  expect bench.status().has("zone kitchen fire range")
  expect bench.status().has("door servery kitchen released")
  expect bench.status().has("damper extract kitchen open disabled-until 60")
  expect bench.run("DISABLE servery 1m") fails :in_alarm
  expect bench.added_by("ADVANCE 59s") == ["60 damper extract kitchen closed"]
  expect bench.run("DISABLE extract 1m") fails :in_alarm
}

test "a disabled door can be held for longer in a fire, and ENABLE releases it without the buzzer" {
  var bench = sample_after("DISABLE servery 1m\n{kitchen_fire}\nACK")
  expect bench.added_by("DISABLE servery 1h") == ["1 door servery kitchen held disabled-until 3601"]
  expect bench.added_by("ENABLE servery") == ["1 door servery kitchen released"]
  expect bench.added_by("ENABLE servery").is_empty()
}

test "a disabled door that's cut off is released, and its time still runs out" {
  var bench = sample_after("DISABLE servery 1m\nBREAK garden-exit servery\nBREAK servery range")
  expect bench.status().has("door servery kitchen released disabled-until 60 cut-off")
  expect bench.run("DISABLE servery 1h") fails :cut_off(["servery"])
  expect bench.added_by("ADVANCE 1h") == ["60 door servery kitchen released cut-off"]

  // Being cut off comes before being released.
  expect bench.run("PRESS front-door\nDISABLE servery 1h") fails :cut_off(["servery"])
}

test "each disablement ends in its own second, which is the last one that it was given" {
  (time, end) = each(("1s", 18), ("3583s", 3_600), ("3584s", 3_601), ("23h", 82_817))
  var bench = sample_after("DISABLE servery 2h\nADVANCE 17s\nDISABLE extract 1d")
  expect bench.added_by("DISABLE servery {time}\nADVANCE 30d") == [
    "17 door servery kitchen held disabled-until {end}",
    "{end} door servery kitchen held",
    "86417 damper extract kitchen open",
  ]
}

test "a call point or a sounder can't be disabled, whether or not it's cut off" {
  var bench = sample_after(each("", "BREAK OUT front-door\nBREAK range extract"))
  device = each("front-door", "foyer-bell")
  expect bench.run("DISABLE {device} 1m") fails :cannot_disable(named) and named == device
  expect bench.added_by("ENABLE {device}").is_empty()
}
