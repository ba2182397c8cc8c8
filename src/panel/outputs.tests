import ../helpers { Bench, kitchen_fire, no_sounders, sample_after, three_buildings }

// ## A disabled output ignores smoke

test "a detector can be tried quietly, and a reset leaves the sounders disabled" {
  var bench = sample_after("{no_sounders}\nSMOKE range 6000")
  expect bench.timed_events("ADVANCE 5m") == [
    "1 detector range kitchen smoke",
    "1 zone kitchen fire range",
    "1 door ballroom-doors ballroom released",
    "1 door servery kitchen released",
    "1 damper extract kitchen closed",
    "1 buzzer on",
  ]
  bench.run("SMOKE range 0\nADVANCE 10s\nRESET")
  expect bench.status().filter(line => line.starts_with("sounder")) == [
    "sounder foyer-bell foyer quiet disabled-until 3600",
    "sounder ballroom-horn ballroom quiet disabled-until 3600",
    "sounder kitchen-bell kitchen quiet disabled-until 3600",
  ]
}

test "a disabled sounder sits out the stage that ends a silence" {
  var bench = sample_after("DISABLE foyer-bell 1h\n{kitchen_fire}\nSILENCE")
  expect bench.timed_events("ADVANCE 2h") == [
    "181 zone kitchen fire range",
    "181 sounder ballroom-horn ballroom evacuate",
    "181 sounder kitchen-bell kitchen evacuate",
    "3600 sounder foyer-bell foyer evacuate",
  ]
}

// ## An output follows the table again as soon as its disablement ends

test "a disabled damper stays open in a fire, and closes when its time is up" {
  var bench = sample_after("DISABLE extract 1m\n{kitchen_fire}")
  expect bench.status().has("zone kitchen fire range")
  expect bench.status().has("door servery kitchen released")
  expect bench.status().has("damper extract kitchen open disabled-until 60")
  expect bench.timed_events("ADVANCE 59s") == ["60 damper extract kitchen closed"]
}

test "ENABLE releases a door in a fire, without the buzzer" {
  var bench = sample_after("DISABLE servery 1m\n{kitchen_fire}\nACK")
  expect bench.timed_events("ENABLE servery") == ["1 door servery kitchen released"]
  expect bench.timed_events("ENABLE servery").is_empty()
}

test "a sounder's disablement runs on in a fire, and the fire sounds it when its time is up" {
  var bench = sample_after("DISABLE kitchen-bell 1m\n{kitchen_fire}")
  expect bench.status().has("sounder foyer-bell foyer alert")
  expect bench.status().has("sounder kitchen-bell kitchen quiet disabled-until 60")
  expect bench.timed_events("ADVANCE 2m") == ["60 sounder kitchen-bell kitchen evacuate"]
}

test "a sounder that's enabled in a fire joins it at its stage, without the buzzer" {
  var bench = sample_after("DISABLE foyer-bell 1h\nSMOKE range 6000\nADVANCE 10s\nACK")
  expect bench.timed_events("ENABLE foyer-bell") == ["10 sounder foyer-bell foyer alert"]
  expect bench.timed_events("ADVANCE 3m").has("181 sounder foyer-bell foyer evacuate")
}

test "the end of a sounder's disablement ends no silence" {
  var bench = sample_after("DISABLE kitchen-bell 1m\nSMOKE range 6000\nADVANCE 10s\nSILENCE")
  expect bench.timed_events("ADVANCE 1m") == ["60 sounder kitchen-bell kitchen quiet"]
}

// ## A call point still sounds a disabled sounder

// What each sounder shows, in the loop's order.
fn sounds(bench: Bench) -> Text {
  lines = bench.status().filter(line => line.starts_with("sounder"))
  lines.map(line => Text(line.words().list()[3])).join(" ")
}

test "a press sounds disabled sounders at once, whatever smoke came before" {
  before = each("", "SMOKE stage 600\nADVANCE 5s", "SMOKE stage 600\nADVANCE 20m\nSILENCE")
  var bench = sample_after("{no_sounders}\n{before}\nPRESS garden-exit")
  expect sounds(bench) == "evacuate evacuate evacuate"
  expect bench.status().has("sounder foyer-bell foyer evacuate disabled-until 3600")
}

test "a press sounds disabled sounders until SILENCE or RESET, though its zone names a detector" {
  var bench = sample_after("{no_sounders}\nPRESS garden-exit\nRESTORE garden-exit")
  bench.run("SMOKE stage 600\nADVANCE 5s\nSMOKE stage 0\nADVANCE 20m")
  expect bench.status().has("zone ballroom fire stage")
  expect sounds(bench) == "evacuate evacuate evacuate"
  bench.run(each("SILENCE", "RESET"))
  expect sounds(bench) == "quiet quiet quiet"

  // From then on smoke doesn't sound them, and another press does.
  expect bench.events_without_buzzer("SMOKE stage 600\nADVANCE 5m").has("zone ballroom fire stage")
  expect sounds(bench) == "quiet quiet quiet"
  bench.run("PRESS garden-exit")
  expect sounds(bench) == "evacuate evacuate evacuate"
}

test "a kept press sounds disabled sounders at its repair, though a kept trip is heard after it" {
  var bench = Bench("""
    SITE hall
    CALLPOINT exit hall
    DETECTOR bar hall
    SOUNDER bell hall
    EFFECT hall evacuate hall
    """)
  bench.run("DISABLE bell 1h\nBREAK OUT exit\nBREAK bar bell\nPRESS exit\nRESTORE exit")
  bench.run("SMOKE bar 3000\nADVANCE 1s")
  expect sounds(bench) == "quiet"
  expect bench.events_without_buzzer("REPAIR OUT exit").last_items(2)
    == ["zone hall fire bar", "sounder bell hall evacuate disabled-until 3600"]
}

test "a press sounds only the disabled sounders in its own row of the table" {
  var bench = Bench(three_buildings)
  bench.run("DISABLE horn 1h\nDISABLE gong 1h\nSMOKE bar 3000\nADVANCE 1s\nPRESS exit")
  expect sounds(bench) == "evacuate evacuate quiet"
  bench.run("ENABLE horn")
  expect sounds(bench) == "evacuate evacuate quiet"
}

test "a disabled sounder that a press is sounding tells a burning zone to leave, until SILENCE" {
  var bench = Bench("""
    SITE a b
    CALLPOINT pa a
    SOUNDER sa a
    DETECTOR db b
    SOUNDER sb b
    EFFECT * alert *
    EFFECT a evacuate a
    EFFECT b evacuate b
    """)
  bench.run("DISABLE sb 1h\nPRESS pa")
  expect bench.status().has("sounder sb b alert disabled-until 3600")
  expect bench.timed_events("SMOKE db 6000\nADVANCE 1s")
    == ["1 detector db b smoke", "1 zone b fire db", "1 sounder sb b evacuate disabled-until 3600"]
  bench.run("SILENCE\nSMOKE db 0\nADVANCE 10s\nSMOKE db 6000\nADVANCE 1s")
  expect bench.status().has("zone b fire db")
  expect bench.status().has("sounder sa a alert")
  expect bench.status().has("sounder sb b quiet disabled-until 3600")
}

type Side = a | b | c
type Sound = alert | evacuate
type Step = press(Side) | smoke(Side) | silence | wait

// The model's walks seldom have a press and a fire in different zones while a sounder is disabled.
test "whatever the table, a disabled sounder is as an enabled one for a press, and else quiet" (
  rows: List<(Side, Sound, Side, Bool)>,
  steps: List<Step>,
) {
  var site: Text = "SITE a b c"
  for zone in Side.all.map(side => side.name) {
    site.add("\nCALLPOINT p{zone} {zone}\nDETECTOR d{zone} {zone}\nSOUNDER s{zone} {zone}")
    site.add("\nEFFECT {zone} evacuate {zone}")
  }

  for (cause, sound, target, is_late) in rows {
    site.add("\nEFFECT {cause.name} {sound.name} {target.name} {if is_late { "1m" } else { "0s" }}")
  }

  var bench = Bench(site), twin = Bench(site), presses = Set<Side>()
  bench.run("DISABLE sa 24h\nDISABLE sb 24h\nDISABLE sc 24h")
  for step in steps {
    lines: Text = match step {
      :press(side) => "PRESS p{side.name}"
      :smoke(side) => "SMOKE d{side.name} 3000\nADVANCE 1s\nSMOKE d{side.name} 0\nADVANCE 10s"
      :silence => "PRESS pa\nSILENCE"  // It's refused without a fire.
      :wait => "ADVANCE 1m"
    }

    bench.run(lines)
    twin.run(lines)
    if step is :press(side) { presses.add(side) } else if step is :silence { presses = Set() }
    for at, side in Side.all {
      is_pressed_for = presses.has(side) or rows.any(row => presses.has(row.0) and row.2 == side)
      expect sounds(bench).words().get(at)
        == if is_pressed_for { sounds(twin).words().get(at) } else { "quiet" }
    }
  }
}
