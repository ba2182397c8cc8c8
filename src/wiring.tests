import ./helpers { Bench }

const ring = """
  SITE hall foyer
  CALLPOINT exit hall
  DETECTOR stage hall
  DOOR servery hall
  SOUNDER bell hall
  DAMPER duct foyer
  CALLPOINT front foyer
  SOUNDER horn foyer
  EFFECT * evacuate *
  """

const joints: List<Text> = [
  "OUT", "exit", "stage", "servery", "bell", "duct", "front", "horn", "RETURN",
]

test "one fault is reported between the right two, and every device still works" {
  at = each(0..8)
  (verb, word) = each(("BREAK", "break"), ("SHORT", "short"))
  between = "{joints[at]} {joints[at + 1]}"
  var bench = Bench(ring), intact = Bench(ring)
  expect bench.after("{verb} {between}") == ["loop {word} {between}"] and bench.is_buzzing()

  alarms = "SMOKE stage 300\nADVANCE 10s\nPRESS exit\nPRESS front"
  expect bench.after(alarms) == intact.after(alarms)
  expect bench.after("REPAIR {joints[at + 1]} {joints[at]}") == ["loop intact"]
}

test "a fault has to be between neighbors" {
  var bench = Bench(ring)
  pair = each("exit servery", "exit exit", "OUT RETURN", "OUT horn", "exit RETURN")
  expect bench.run("BREAK {pair}") fails :not_neighbors
}

test "a fault between two others can't be seen until one of those is repaired" {
  var bench = Bench(ring)
  _ = bench.after("BREAK exit stage\nSHORT duct front")
  expect bench.status().has("loop break exit stage short duct front")
  expect bench.after("BREAK servery bell").is_empty()
  expect bench.after("REPAIR exit stage")[0] == "loop break servery bell short duct front"
}
