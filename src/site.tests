import ./helpers { Bench }

test "a loaded site is shown in the order that it's wired" {
  bench = Bench("SITE hall foyer\nDOOR main foyer\nSOUNDER bell hall\nDAMPER duct hall")
  expect bench.status()[1..] == [
    "loop intact",
    "zone hall normal",
    "zone foyer normal",
    "door main foyer held",
    "sounder bell hall quiet",
    "damper duct hall open",
  ]
}

test "names have to be well formed, distinct and known" {
  expect Bench("SITE Hall") fails :bad_value("Hall")
  expect Bench("SITE hall hall") fails :duplicate("hall")
  expect Bench("SITE hall\nDOOR a hall\nDAMPER a hall") fails :duplicate("a")
  expect Bench("SITE hall\nDOOR a attic") fails :no_such_zone("attic")
  expect Bench("SITE") fails :bad_arguments
  expect Bench("DOOR a hall") fails :not_loading
}

test "a site can have 64 zones and 500 devices" {
  zones = List.filled_by(64, n => "z{n}").join(" ")
  doors = List.filled_by(500, n => "DOOR d{n} z63").join("\n")
  expect Bench("SITE {zones}\n{doors}").status().has("door d499 z63 held")
  expect Bench("SITE {zones} more") fails :too_many_zones
  expect Bench("SITE {zones}\n{doors}\nDOOR more z0") fails :too_many_devices
}

test "a site can't start if one of its alarms would evacuate nobody" {
  expect Bench(
    "SITE hall\nDETECTOR stage hall\nDOOR main hall\nEFFECT * evacuate *"
  ) fails :never_sounds("hall")

  site = "SITE hall foyer\nCALLPOINT exit hall\nSOUNDER bell foyer"
  expect Bench(site) fails :never_sounds("hall")
  expect Bench("{site}\nEFFECT hall evacuate hall") fails :never_sounds("hall")
  expect Bench("{site}\nEFFECT hall alert foyer") fails :never_sounds("hall")
  expect Bench("{site}\nEFFECT foyer evacuate foyer") fails :never_sounds("hall")
  expect Bench("{site}\nEFFECT * evacuate *").status().has("callpoint exit hall ready")
}
