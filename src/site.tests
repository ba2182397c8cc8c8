import ./helpers { Bench, sample_site }

test "a loaded site is shown in the order that it's wired" {
  bench = Bench("SITE hall foyer\nDOOR main foyer\nSOUNDER bell hall\nDAMPER duct hall")
  expect bench.status()[1..] == [
    "loop intact",
    "zone hall normal",
    "zone foyer normal",
    "door main foyer held",
    "sounder bell hall quiet",
    "damper duct hall open",
  ]
}

test "names have to be well formed, distinct and known" {
  expect Bench("SITE Hall") fails :bad_value("Hall")
  expect Bench("SITE hall hall") fails :duplicate("hall")
  expect Bench("SITE hall\nDOOR a hall\nDAMPER a hall") fails :duplicate("a")
  expect Bench("SITE hall\nDOOR a attic") fails :no_such_zone("attic")
  expect Bench("SITE") fails :bad_arguments
  expect Bench("DOOR a hall") fails :not_loading
}

test "a site can have 64 zones and 500 devices" {
  zones = List.filled_by(64, n => "z{n}").join(" ")
  doors = List.filled_by(500, n => "DOOR d{n} z63").join("\n")
  expect Bench("SITE {zones}\n{doors}").status().has("door d499 z63 held")
  expect Bench("SITE {zones} more") fails :too_many_zones
  expect Bench("SITE {zones}\n{doors}\nDOOR more z0") fails :too_many_devices
}

test "a site can't start if one of its alarms would evacuate nobody" {
  expect Bench(
    "SITE hall\nDETECTOR stage hall\nDOOR main hall\nEFFECT * evacuate *"
  ) fails :never_sounds("hall")

  site = "SITE hall foyer\nCALLPOINT exit hall\nSOUNDER bell foyer"
  expect Bench(site) fails :never_sounds("hall")
  expect Bench("{site}\nEFFECT hall evacuate hall") fails :never_sounds("hall")
  expect Bench("{site}\nEFFECT hall alert foyer") fails :never_sounds("hall")
  expect Bench("{site}\nEFFECT foyer evacuate foyer") fails :never_sounds("hall")
  expect Bench("{site}\nEFFECT * evacuate *").status().has("callpoint exit hall ready")
}

// A zone's number in a row of the table, where 3 stands for `*`.
type Pick = Int where 0 <= it <= 3

fn word(pick: Pick) -> Text {
  if pick == 3 { "*" } else { "z{pick}" }
}

fn stars(picks: [Pick]) -> Int { picks.count(pick => pick == 3) }

test "each delay and wait comes from the last of the rows that cover it with fewest *" (
  effects: List<(Pick, Action, Pick, Delay)>,
  confirms: List<(Pick, Delay)>,
) {
  var lines: Text = "SITE z0 z1 z2"
  for (cause, action, target, delay) in effects {
    lines.add("\nEFFECT {word(cause)} {action.name} {word(target)} {delay}s")
  }

  for (zone, wait) in confirms { lines.add("\nCONFIRM {word(zone)} {wait}s") }
  bench = Bench(lines)
  for id, zone in bench.simulator.panel.zones {
    waits = confirms.filter(row => row.0 == id or row.0 == 3).sorted_by(row => -stars([row.0]))
    expect zone.wait == (waits.last().map(row => row.1) else 0)
    for action in Action.all {
      for target in 0..3 {
        rows = effects.filter(
          row => (row.0 == id or row.0 == 3) and row.1 == action and (row.2 == target or row.2 == 3)
        )
        winner = rows.sorted_by(row => -stars([row.0, row.2])).last()
        expect zone.delay(action, target) == winner.map(row => row.3)
      }
    }
  }
}

// ## Exceptions

test "a general row doesn't undo an exception that came before it" {
  general = "EFFECT * evacuate * 3m\n"
  var bench = Bench(sample_site.replace(general, "").replace("\nSTART", "\n{general}CONFIRM * 0s"))
  bench.run("SMOKE range 6000\nSMOKE stage 6000\nADVANCE 1s")
  expect bench.status().has("zone ballroom waiting stage")
  expect bench.status().filter(line => line.starts_with("sounder")) == [
    "sounder foyer-bell foyer alert",
    "sounder ballroom-horn ballroom alert",
    "sounder kitchen-bell kitchen evacuate",
  ]
}

test "of two rows with one * each, the later wins" {
  (rows, foyer_time) = each(
    ("EFFECT kitchen evacuate * 1m\nEFFECT * evacuate foyer 2m", 121),
    ("EFFECT * evacuate foyer 2m\nEFFECT kitchen evacuate * 1m", 61),
  )
  var bench = Bench(sample_site.replace("\nSTART", "\n{rows}"))
  events = bench.timed_events("SMOKE range 6000\nADVANCE 5m")
  expect events.has("1 sounder kitchen-bell kitchen evacuate")
  expect events.has("61 sounder ballroom-horn ballroom evacuate")
  expect events.has("{foyer_time} sounder foyer-bell foyer evacuate")
}
