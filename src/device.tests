// Disablements, on the sample site.
import ./helpers { Bench, sample_after, sample_site }

const kitchen_fire = "SMOKE range 6000\nADVANCE 1s"
const three_buildings = """
  SITE hall annex shed
  CALLPOINT exit hall
  DETECTOR bar annex
  SOUNDER bell hall
  SOUNDER horn annex
  SOUNDER gong shed
  EFFECT hall evacuate hall
  EFFECT hall alert annex 5m
  EFFECT annex evacuate *
  """
const around_stage = "BREAK dance-floor stage\nBREAK stage ballroom-horn"

// ## Doors and dampers

test "a disabled damper stays open in a fire, and closes when its time is up" {
  var bench = sample_after("DISABLE extract 1m\n{kitchen_fire}")
  expect bench.status().has("zone kitchen fire range")
  expect bench.status().has("door servery kitchen released")
  expect bench.status().has("damper extract kitchen open disabled-until 60")
  expect bench.timed_events("ADVANCE 59s") == ["60 damper extract kitchen closed"]
}

test "ENABLE releases a door in a fire, without the buzzer" {
  var bench = sample_after("DISABLE servery 1m\n{kitchen_fire}\nACK")
  expect bench.timed_events("ENABLE servery") == ["1 door servery kitchen released"]
  expect bench.timed_events("ENABLE servery").is_empty()
}

test "a disabled door that's cut off is released, and its time still runs out" {
  var bench = sample_after("DISABLE servery 1m\nBREAK garden-exit servery\nBREAK servery range")
  expect bench.status().has("door servery kitchen released disabled-until 60 cut-off")
  expect bench.run("DISABLE servery 1h") fails :cut_off(["servery"])
  expect bench.timed_events("ADVANCE 1h") == ["60 door servery kitchen released cut-off"]
}

test "each disablement ends in its own second, which is the last one that it was given" {
  (time, end) = each(("1s", 18), ("3583s", 3_600), ("3584s", 3_601), ("23h", 82_817))
  var bench = sample_after("DISABLE servery 2h\nADVANCE 17s\nDISABLE extract 1d")
  expect bench.timed_events("DISABLE servery {time}\nADVANCE 30d") == [
    "17 door servery kitchen held disabled-until {end}",
    "{end} door servery kitchen held",
    "86417 damper extract kitchen open",
  ]
}

test "a call point can't be disabled, even if it's cut off or there's an alarm" {
  var bench = sample_after(each("", "BREAK OUT front-door\nBREAK range extract", kitchen_fire))
  expect bench.run("DISABLE front-door 1m") fails :cannot_disable("front-door")
  expect bench.timed_events("ENABLE front-door").is_empty()
}

// ## Detectors

test "disabling a wait's detector ends the wait, and enabling it in smoke begins another" {
  var bench = sample_after("SMOKE stage 600\nADVANCE 30s\nACK")
  expect bench.timed_events("DISABLE stage 1h")
    == ["30 detector stage ballroom smoke disabled-until 3630", "30 zone ballroom normal"]
  expect bench.timed_events("ADVANCE 5m").is_empty()
  expect bench.timed_events("DISABLE stage 10m")
    == ["330 detector stage ballroom smoke disabled-until 930"]
  expect bench.timed_events("ENABLE stage")
    == ["330 detector stage ballroom smoke", "330 zone ballroom waiting stage", "330 buzzer on"]
  expect bench.timed_events("ENABLE stage").is_empty()
  expect bench.timed_events("ADVANCE 2m").first() == "450 zone ballroom fire stage"
}

test "a disabled detector confirms no other's wait, even when that runs out" {
  var bench = sample_after("SMOKE stage 600\nADVANCE 5s\nSMOKE stage 0\nACK")
  expect bench.timed_events("DISABLE dance-floor 1h\nSMOKE dance-floor 3000\nADVANCE 10m") == [
    "5 detector dance-floor ballroom clear disabled-until 3605",
    "6 detector dance-floor ballroom smoke disabled-until 3605",
    "15 detector stage ballroom clear",
    "125 zone ballroom normal",
  ]
}

test "an ending in smoke is a second opinion up to the wait's last second" {
  (time, zones) = each(
    ("120s", "125 zone ballroom fire dance-floor"),
    ("121s", "125 zone ballroom normal, 126 zone ballroom waiting dance-floor"),
  )
  var bench = sample_after("SMOKE stage 600\nADVANCE 5s\nSMOKE stage 0")
  events = bench.timed_events("DISABLE dance-floor {time}\nSMOKE dance-floor 600\nADVANCE 130s")
  expect events.filter(event => event.contains(" zone ")).join(", ") == zones
}

test "a disablement ends just after its last second's sample" {
  var trips = sample_after("DISABLE stage 5s\nSMOKE stage 600")
  expect trips.timed_events("ADVANCE 1m")
    == ["5 detector stage ballroom smoke", "5 zone ballroom waiting stage", "5 buzzer on"]

  var clears = sample_after("DISABLE stage 15s\nSMOKE stage 600\nADVANCE 5s\nSMOKE stage 0")
  expect clears.timed_events("ADVANCE 1m") == ["15 detector stage ballroom clear"]
}

test "an ending and a trip in the same second are heard in the loop's order" {
  disabled = each("stage", "dance-floor")
  var bench = sample_after("DISABLE {disabled} 5s\nSMOKE stage 600\nSMOKE dance-floor 600")
  expect bench.timed_events("ADVANCE 5s").has("5 zone ballroom fire stage")
}

test "disabling leaves a fire sounding, and an ending in smoke sounds the buzzer again" {
  var bench = sample_after("{kitchen_fire}\nACK")
  expect bench.timed_events("DISABLE range 1m")
    == ["1 detector range kitchen smoke disabled-until 61"]
  (ending, time) = each(("ENABLE range", 1), ("ADVANCE 1m", 61))
  expect bench.timed_events(ending) == ["{time} detector range kitchen smoke", "{time} buzzer on"]
}

test "a disabled detector's trip ends no silence, but its ending does" {
  var bench = sample_after("DISABLE stage 1m\nPRESS garden-exit\nSILENCE\nACK")
  expect bench.timed_events("SMOKE stage 600\nADVANCE 59s")
    == ["5 detector stage ballroom smoke disabled-until 60"]
  expect bench.timed_events("ADVANCE 1s")[..2]
    == ["60 detector stage ballroom smoke", "60 zone ballroom fire stage"]
}

test "a disabled detector that becomes dirty sounds the buzzer, and again at a repair" {
  var bench = sample_after("DUST stage 0 5\nADVANCE 99h\nDISABLE stage 2h")
  dirty = "360000 detector stage ballroom clear dirty disabled-until 363600"
  expect bench.timed_events("ADVANCE 1h") == [dirty, "360000 buzzer on"]
  bench.run("{around_stage}\nACK")
  expect bench.timed_events("REPAIR dance-floor stage")[1..] == [dirty, "360000 buzzer on"]
}

test "a disabled detector holds off a reset only while its own zone has an alarm" {
  var bench = sample_after("DISABLE stage 1h\nSMOKE stage 600\nADVANCE 5s")
  bench.run("PRESS front-door\nRESTORE front-door\nRESET")
  expect bench.status().has("detector stage ballroom smoke disabled-until 3600")
  expect bench.timed_events("PRESS garden-exit").count(event => event.ends_with(" evacuate")) == 3
  expect bench.run("RESTORE garden-exit\nRESET") fails :cause_remains(["stage"])
  expect bench.events_without_buzzer("SMOKE stage 0\nADVANCE 10s\nRESET")
    .has("zone ballroom normal")
}

test "a disablement that ends in smoke while it's cut off keeps the alarm for its repair" {
  var bench = sample_after("DISABLE stage 1m\n{around_stage}")
  expect bench.status().has("detector stage ballroom unknown disabled-until 60 cut-off")
  bench.run("SMOKE stage 600\nACK")
  expect bench.timed_events("ADVANCE 1m") == ["60 detector stage ballroom unknown cut-off"]
  bench.run("SMOKE stage 0\nADVANCE 1m")
  expect bench.timed_events("REPAIR dance-floor stage") == [
    "120 loop break stage ballroom-horn",
    "120 detector stage ballroom clear",
    "120 kept detector stage ballroom",
    "120 zone ballroom waiting stage",
    "120 buzzer on",
  ]
}

test "a disabled detector's smoke isn't kept, sounds nothing at a repair, and allows a START" {
  var bench = sample_after("DISABLE stage 1h\n{around_stage}\nSMOKE stage 600\nACK\nADVANCE 1m")
  expect bench.timed_events("REPAIR dance-floor stage")
    == ["60 loop break stage ballroom-horn", "60 detector stage ballroom smoke disabled-until 3600"]
  bench.run(sample_site)
  expect bench.status().has("detector stage ballroom clear")
  expect bench.timed_events("ADVANCE 2h").is_empty()
}

test "a wrong DISABLE is refused, and a day is the longest" {
  var bench = sample_after("")
  expect bench.run("DISABLE stage 0s") fails :bad_value("0s")
  expect bench.run("DISABLE stage 25h") fails :bad_value("25h")
  expect bench.run("DISABLE stage") fails :bad_arguments
  expect bench.run("DISABLE ballroom 1m") fails :no_such_device("ballroom")
  expect bench.run("ENABLE ballroom") fails :no_such_device("ballroom")
  expect bench.timed_events("DISABLE stage 1d")
    == ["0 detector stage ballroom clear disabled-until 86400"]
}

// ## Zones

const fog = "SMOKE stage 600\nSMOKE dance-floor 400"

test "fog in a disabled zone is shown, and raises nothing" {
  var bench = sample_after("")
  expect bench.timed_events("DISABLE ZONE ballroom 20m") == [
    "0 detector dance-floor ballroom clear disabled-until 1200",
    "0 detector stage ballroom clear disabled-until 1200",
  ]
  expect bench.timed_events("{fog}\nADVANCE 10m") == [
    "5 detector stage ballroom smoke disabled-until 1200",
    "8 detector dance-floor ballroom smoke disabled-until 1200",
  ]
  expect bench.timed_events("SMOKE stage 0\nSMOKE dance-floor 0\nADVANCE 30d") == [
    "610 detector dance-floor ballroom clear disabled-until 1200",
    "610 detector stage ballroom clear disabled-until 1200",
    "1200 detector dance-floor ballroom clear",
    "1200 detector stage ballroom clear",
  ]
}

test "fog that outlasts a zone's disablement is a fire, with its second opinion" {
  var bench = sample_after("DISABLE ZONE ballroom 1m\n{fog}\nADVANCE 59s")
  (ending, time) = each(("ADVANCE 1s", 60), ("ENABLE ZONE ballroom", 59))
  expect bench.timed_events(ending) == [
    "{time} detector dance-floor ballroom smoke",
    "{time} detector stage ballroom smoke",
    "{time} zone ballroom fire stage",
    "{time} sounder foyer-bell foyer alert",
    "{time} door ballroom-doors ballroom released",
    "{time} sounder ballroom-horn ballroom evacuate",
    "{time} door servery kitchen released",
    "{time} sounder kitchen-bell kitchen alert",
    "{time} buzzer on",
  ]
}

test "ENABLE ends a detector's disablement however it began, and a zone's doesn't cover a door" {
  var bench = sample_after("DISABLE ballroom-doors 1h\nDISABLE range 1h\nDISABLE ZONE ballroom 1h")
  expect bench.timed_events("ENABLE stage") == ["0 detector stage ballroom clear"]
  expect bench.timed_events("DISABLE stage 1m\nENABLE ZONE ballroom")[1..]
    == ["0 detector dance-floor ballroom clear", "0 detector stage ballroom clear"]
  expect bench.timed_events("ENABLE ZONE ballroom\nENABLE ZONE foyer").is_empty()
}

test "a zone is refused whole if any of its detectors is cut off, and each of those is named" {
  var bench = sample_after("DISABLE stage 1m\n{around_stage}")
  expect bench.run("DISABLE ZONE ballroom 1h") fails :cut_off(["stage"])
  expect bench.status().has("detector dance-floor ballroom clear")
  expect bench.run("BREAK OUT front-door\nDISABLE ZONE ballroom 1h") fails :cut_off([
    "dance-floor", "stage",
  ])
}

test "a zone has to be named, and to have a detector" {
  var bench = sample_after("")
  expect bench.run("DISABLE ZONE foyer 1m") fails :cannot_disable("foyer")
  expect bench.run(each("DISABLE ZONE attic 1m", "ENABLE ZONE attic")) fails :no_such_zone("attic")
  expect bench.run(each("DISABLE ZONE ballroom", "ENABLE ZONE")) fails :bad_arguments
}

// ## Sounders

const no_sounders = "DISABLE foyer-bell 1h\nDISABLE ballroom-horn 1h\nDISABLE kitchen-bell 1h"

test "a sounder is disabled until its time is up" {
  var bench = sample_after("")
  expect bench.timed_events("DISABLE ballroom-horn 10m")
    == ["0 sounder ballroom-horn ballroom quiet disabled-until 600"]
  expect bench.timed_events("ADVANCE 30d") == ["600 sounder ballroom-horn ballroom quiet"]
}

test "a detector can be tried quietly, and a reset leaves the sounders disabled" {
  var bench = sample_after("{no_sounders}\nSMOKE range 6000")
  expect bench.timed_events("ADVANCE 5m") == [
    "1 detector range kitchen smoke",
    "1 zone kitchen fire range",
    "1 door ballroom-doors ballroom released",
    "1 door servery kitchen released",
    "1 damper extract kitchen closed",
    "1 buzzer on",
  ]
  bench.run("SMOKE range 0\nADVANCE 10s\nRESET")
  expect bench.status().filter(line => line.starts_with("sounder")) == [
    "sounder foyer-bell foyer quiet disabled-until 3600",
    "sounder ballroom-horn ballroom quiet disabled-until 3600",
    "sounder kitchen-bell kitchen quiet disabled-until 3600",
  ]
}

test "a sounder's disablement runs on in a fire, and the fire sounds it when its time is up" {
  var bench = sample_after("DISABLE kitchen-bell 1m\n{kitchen_fire}")
  expect bench.status().has("sounder foyer-bell foyer alert")
  expect bench.status().has("sounder kitchen-bell kitchen quiet disabled-until 60")
  expect bench.timed_events("ADVANCE 2m") == ["60 sounder kitchen-bell kitchen evacuate"]
}

test "a sounder that's enabled in a fire joins it at its stage, without the buzzer" {
  var bench = sample_after("DISABLE foyer-bell 1h\nSMOKE range 6000\nADVANCE 10s\nACK")
  expect bench.timed_events("ENABLE foyer-bell") == ["10 sounder foyer-bell foyer alert"]
  expect bench.timed_events("ADVANCE 3m").has("181 sounder foyer-bell foyer evacuate")
}

test "a sounder's ending ends no silence" {
  var bench = sample_after("DISABLE kitchen-bell 1m\nSMOKE range 6000\nADVANCE 10s\nSILENCE")
  expect bench.timed_events("ADVANCE 1m") == ["60 sounder kitchen-bell kitchen quiet"]
}

test "a disabled sounder sits out the stage that ends a silence" {
  var bench = sample_after("DISABLE foyer-bell 1h\n{kitchen_fire}\nSILENCE")
  expect bench.timed_events("ADVANCE 2h") == [
    "181 zone kitchen fire range",
    "181 sounder ballroom-horn ballroom evacuate",
    "181 sounder kitchen-bell kitchen evacuate",
    "3600 sounder foyer-bell foyer evacuate",
  ]
}

test "a sounder that's cut off can't be disabled, and its time still runs out" {
  var bench = sample_after("DISABLE ballroom-horn 1m")
  bench.run("BREAK stage ballroom-horn\nBREAK ballroom-horn garden-exit")
  expect bench.status().has("sounder ballroom-horn ballroom quiet disabled-until 60 cut-off")
  expect bench.run("DISABLE ballroom-horn 1h") fails :cut_off(["ballroom-horn"])
  expect bench.timed_events("ADVANCE 1m") == ["60 sounder ballroom-horn ballroom quiet cut-off"]
}

test "a zone doesn't cover its sounders, and START enables them" {
  var bench = sample_after("DISABLE foyer-bell 1h")
  expect bench.timed_events("ENABLE ZONE foyer").is_empty()
  expect bench.run("DISABLE ZONE foyer 1m") fails :cannot_disable("foyer")
  bench.run(sample_site)
  expect bench.status().has("sounder foyer-bell foyer quiet")
}

// ## No output is disabled during an alarm

test "no output's disablement can be begun, shortened or lengthened during any kind of alarm" {
  alarm = each(
    "SMOKE stage 600\nADVANCE 5s",
    kitchen_fire,
    "{kitchen_fire}\nACK",
    "{kitchen_fire}\nADVANCE 59s",  // A minute's disablement has just run out.
    "{kitchen_fire}\nADVANCE 2m",
    "PRESS garden-exit",
    "SMOKE stage 600\nADVANCE 5s\nPRESS garden-exit",
    "SMOKE stage 600\nADVANCE 20m\nSILENCE\nPRESS garden-exit",
  )
  before =
    each("", "DISABLE extract 1m", "DISABLE servery 1m", "DISABLE kitchen-bell 1m", no_sounders)
  var bench = sample_after("{before}\n{alarm}")
  for output in ["foyer-bell", "kitchen-bell", "servery", "extract"] {
    for time in ["1s", "1m", "2m", "1h", "2h"] {
      expect bench.run("DISABLE {output} {time}") fails :in_alarm
    }
  }
}

test "an alarm stops a sounder from being disabled, whether or not it sounds that one" {
  var bench = Bench(three_buildings)
  bench.run("DISABLE horn 1h\nDISABLE gong 1h\nSMOKE bar 3000\nADVANCE 1s\nPRESS exit")
  expect bench.run("DISABLE {each("horn", "gong")} 2h") fails :in_alarm
}

test "an output that's cut off during an alarm is refused as cut off" {
  var bench = sample_after("DISABLE servery 1m\nBREAK garden-exit servery\nBREAK servery range")
  bench.run("ADVANCE 1h\nPRESS front-door")
  expect bench.run("DISABLE servery 1h") fails :cut_off(["servery"])
}

test "a silenced fire doesn't let an output be disabled, so a later alarm still operates it" {
  var bench = sample_after("PRESS front-door\nSILENCE")
  before = bench.status()
  expect bench.run("DISABLE kitchen-bell 1h") fails :in_alarm
  expect bench.run("DISABLE extract 1h") fails :in_alarm
  expect bench.status() == before
  bench.run("DISABLE stage 1h\n{kitchen_fire}")
  expect bench.status().has("sounder kitchen-bell kitchen evacuate")
  expect bench.status().has("damper extract kitchen closed")
}

test "a wait stops a door from being disabled for longer, until its zone is normal again" {
  var bench = sample_after("DISABLE ballroom-doors 1h\nSMOKE stage 6000\nADVANCE 1s")
  expect bench.run("DISABLE ballroom-doors 24h") fails :in_alarm
  expect bench.status().has("door ballroom-doors ballroom held disabled-until 3600")
  expect bench.events_without_buzzer("DISABLE stage 1h").has("zone ballroom normal")
  expect bench.timed_events("DISABLE ballroom-doors 24h")
    == ["1 door ballroom-doors ballroom held disabled-until 86401"]
}

test "an alarm that's only kept doesn't stop an output from being disabled" {
  var bench = sample_after("BREAK OUT front-door\nBREAK front-door foyer-bell")
  bench.run("PRESS front-door\nRESTORE front-door\nACK")
  bench.run("DISABLE kitchen-bell 1h\nDISABLE servery 1h\nREPAIR OUT front-door")
  status = bench.status()
  expect status[0] == "panel time 0 event 33 buzzer on"
  expect status.has("zone foyer fire front-door")
  expect status.has("sounder kitchen-bell kitchen evacuate disabled-until 3600")
  expect status.has("door servery kitchen held disabled-until 3600")
}

// ## A call point still sounds a disabled sounder

// What each sounder shows, in the loop's order.
fn sounds(bench: Bench) -> Text {
  lines = bench.status().filter(line => line.starts_with("sounder"))
  lines.map(line => Text(line.words().list()[3])).join(" ")
}

test "a press sounds disabled sounders at once, whatever smoke came before" {
  before = each("", "SMOKE stage 600\nADVANCE 5s", "SMOKE stage 600\nADVANCE 20m\nSILENCE")
  var bench = sample_after("{no_sounders}\n{before}\nPRESS garden-exit")
  expect sounds(bench) == "evacuate evacuate evacuate"
  expect bench.status().has("sounder foyer-bell foyer evacuate disabled-until 3600")
}

test "a press goes on sounding them until SILENCE or RESET, though its zone names a detector" {
  var bench = sample_after("{no_sounders}\nPRESS garden-exit\nRESTORE garden-exit")
  bench.run("SMOKE stage 600\nADVANCE 5s\nSMOKE stage 0\nADVANCE 20m")
  expect bench.status().has("zone ballroom fire stage")
  expect sounds(bench) == "evacuate evacuate evacuate"
  bench.run(each("SILENCE", "RESET"))
  expect sounds(bench) == "quiet quiet quiet"

  // From then on smoke doesn't sound them, and another press does.
  expect bench.events_without_buzzer("SMOKE stage 600\nADVANCE 5m").has("zone ballroom fire stage")
  expect sounds(bench) == "quiet quiet quiet"
  bench.run("PRESS garden-exit")
  expect sounds(bench) == "evacuate evacuate evacuate"
}

test "a kept press sounds them at its repair, though a kept trip is heard after it" {
  var bench = Bench("""
    SITE hall
    CALLPOINT exit hall
    DETECTOR bar hall
    SOUNDER bell hall
    EFFECT hall evacuate hall
    """)
  bench.run("DISABLE bell 1h\nBREAK OUT exit\nBREAK bar bell\nPRESS exit\nRESTORE exit")
  bench.run("SMOKE bar 3000\nADVANCE 1s")
  expect sounds(bench) == "quiet"
  expect bench.events_without_buzzer("REPAIR OUT exit").last_items(2)
    == ["zone hall fire bar", "sounder bell hall evacuate disabled-until 3600"]
}

test "a press sounds only the disabled sounders in its own row of the table" {
  var bench = Bench(three_buildings)
  bench.run("DISABLE horn 1h\nDISABLE gong 1h\nSMOKE bar 3000\nADVANCE 1s\nPRESS exit")
  expect sounds(bench) == "evacuate evacuate quiet"
  bench.run("ENABLE horn")
  expect sounds(bench) == "evacuate evacuate quiet"
}

test "a disabled sounder that a press is sounding tells a burning zone to leave, until SILENCE" {
  var bench = Bench("""
    SITE a b
    CALLPOINT pa a
    SOUNDER sa a
    DETECTOR db b
    SOUNDER sb b
    EFFECT * alert *
    EFFECT a evacuate a
    EFFECT b evacuate b
    """)
  bench.run("DISABLE sb 1h\nPRESS pa")
  expect bench.status().has("sounder sb b alert disabled-until 3600")
  expect bench.timed_events("SMOKE db 6000\nADVANCE 1s")
    == ["1 detector db b smoke", "1 zone b fire db", "1 sounder sb b evacuate disabled-until 3600"]
  bench.run("SILENCE\nSMOKE db 0\nADVANCE 10s\nSMOKE db 6000\nADVANCE 1s")
  expect bench.status().has("zone b fire db")
  expect bench.status().has("sounder sa a alert")
  expect bench.status().has("sounder sb b quiet disabled-until 3600")
}

type Side = a | b | c
type Sound = alert | evacuate
type Step = press(Side) | smoke(Side) | silence | wait

// The model's walks seldom have a press and a fire in different zones while a sounder is disabled.
test "whatever the table, a disabled sounder is as an enabled one for a press, and else quiet" (
  rows: List<(Side, Sound, Side, Bool)>,
  steps: List<Step>,
) {
  var site: Text = "SITE a b c"
  for zone in Side.all.map(side => side.name) {
    site.add("\nCALLPOINT p{zone} {zone}\nDETECTOR d{zone} {zone}\nSOUNDER s{zone} {zone}")
    site.add("\nEFFECT {zone} evacuate {zone}")
  }

  for (cause, sound, target, is_late) in rows {
    site.add("\nEFFECT {cause.name} {sound.name} {target.name} {if is_late { "1m" } else { "0s" }}")
  }

  var bench = Bench(site), twin = Bench(site), presses = Set<Side>()
  bench.run("DISABLE sa 24h\nDISABLE sb 24h\nDISABLE sc 24h")
  for step in steps {
    lines: Text = match step {
      :press(side) => "PRESS p{side.name}"
      :smoke(side) => "SMOKE d{side.name} 3000\nADVANCE 1s\nSMOKE d{side.name} 0\nADVANCE 10s"
      :silence => "PRESS pa\nSILENCE"  // It's refused without a fire.
      :wait => "ADVANCE 1m"
    }

    bench.run(lines)
    twin.run(lines)
    if step is :press(side) { presses.add(side) } else if step is :silence { presses = Set() }
    for at, side in Side.all {
      is_pressed_for = presses.has(side) or rows.any(row => presses.has(row.0) and row.2 == side)
      expect sounds(bench).words().get(at)
        == if is_pressed_for { sounds(twin).words().get(at) } else { "quiet" }
    }
  }
}

test "a device that has its zone's name is disabled apart from that zone" {
  var bench = Bench("SITE hall\nSOUNDER hall hall\nDETECTOR bar hall\nEFFECT hall evacuate hall")
  expect bench.timed_events("DISABLE hall 1m") == ["0 sounder hall hall quiet disabled-until 60"]
  expect bench.timed_events("DISABLE ZONE hall 2m")
    == ["0 detector bar hall clear disabled-until 120"]
  expect bench.timed_events("ENABLE hall") == ["0 sounder hall hall quiet"]
}
