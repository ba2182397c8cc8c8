// These tests run the real main on a simulated network and clock.
import tasks
import server/scenarios { checkpoint, send_sigterm, wait, write_bytes }
import ./helpers { sample_site }

fn with_server(scenario: fn()) {
  scenarios.run(main, settings: ["--listen", "127.0.0.1:8090", "--manual-clock"], scenario)
}

// Sends text on the named connection, which stays open, and returns what arrives within a second.
fn send(connection: Str, text: Str) -> Text {
  write_bytes(connection, text, 1s).bytes().utf8_lossy()
}

// This makes events 2 to 17.
fn load_sample_site() { expect send("installer", sample_site) == "OK\n".repeat(21) }

// This makes events 2 to 10.
fn load_venue() {
  site = """
    SITE hall foyer
    CALLPOINT exit hall
    CALLPOINT front foyer
    DETECTOR stage hall
    SOUNDER bell hall
    SOUNDER horn foyer
    EFFECT * evacuate *
    START
    """
  expect send("installer", "{site}\n") == "OK\n".repeat(8)
}

// ## Lines and refusals

test "a bad argument is refused, and a line that isn't a command ends the session" with scenarios {
  with_server(() => {
    expect send("a", "HISTORY -1\nHISTORY 1 2\n") == "ERR bad-value -1\nERR bad-arguments\n"

    unknown = write_bytes("a", "DANCE\nHISTORY\n", 1s)
    expect unknown.bytes() == "ERR unknown-command\n" and unknown.is_closed()

    long = write_bytes("b", "HISTORY {"0".repeat(5000)}\n", 1s)
    expect long.bytes() == "ERR line-too-long\n" and long.is_closed()

    late = write_bytes("c", "ACK\nACK{" ".repeat(4094)}\nACK\n", 1s)
    expect late.bytes() == "OK\nERR line-too-long\n" and late.is_closed()
  })
}

test "a tab parts words, a comment has to be a whole line, and only a comment can have an accent"
    with scenarios {
  with_server(() => {
    load_sample_site()
    expect send("a", "# café\n") == ""
    expect send("a", "ADVANCE\t5s\n") == "OK\n"
    expect send("a", "ACK # done\n") == "ERR bad-arguments\n"

    accented = write_bytes("a", "SITE café\n", 1s)
    expect accented.bytes() == "ERR unknown-command\n" and accented.is_closed()
  })
}

test "each refusal for a wrong device or pair has its words" with scenarios {
  with_server(() => {
    load_sample_site()
    expect send("a", "PRESS stage\n") == "ERR not-a-callpoint\n"
    expect send("a", "SMOKE front-door 1\n") == "ERR not-a-detector\n"
    expect send("a", "RESTORE attic\n") == "ERR no-such-device attic\n"
    expect send("a", "BREAK OUT stage\n") == "ERR not-neighbors\n"
    expect send("a", "STATUS\n").lines()[1] == "panel time 0 event 17 buzzer off"
  })
}

test "each refusal for a wrong site has its words, and leaves the running site alone"
    with scenarios {
  with_server(() => {
    load_sample_site()
    expect send("a", "SITE a a\n") == "ERR duplicate a\n"
    expect send("a", "SITE {List.filled_by(65, n => "z{n}").join(" ")}\n") == "ERR too-many-zones\n"

    doors = List.filled_by(501, n => "DOOR d{n} a\n").join("")
    expect send("a", "SITE a\n{doors}") == "OK\n".repeat(501) + "ERR too-many-devices\n"
    expect send("a", "SITE a\nCALLPOINT p a\nSTART\nSTART\n")
      == "OK\nOK\nERR never-sounds a\nERR not-loading\n"
    expect send("a", "STATUS\n").lines()[1] == "panel time 0 event 17 buzzer off"
  })
}

test "nobody sees a site until it's started, and a bad line drops it" with scenarios {
  with_server(() => {
    expect send("a", "SITE hall\nDOOR main hall\n") == "OK\nOK\n"
    expect send("b", "STATUS\nSTART\n")
      == "OK 2\npanel time 0 event 1 buzzer off\nloop intact\nERR not-loading\n"
    expect send("a", "START\n") == "OK\n"
    expect send("b", "SITE attic\nDOOR hatch atic\nSTART\n")
      == "OK\nERR no-such-zone atic\nERR not-loading\n"
    expect send("b", "STATUS\n").ends_with("\nzone hall normal\ndoor main hall held\n")
  })
}

test "a refused command leaves nothing in the history" with scenarios {
  with_server(() => {
    load_venue()
    expect send("a", "SMOKE stage 300\nSILENCE\nRESET\nHISTORY 10\n")
      == "OK\nERR no-fire\nERR cause-remains stage\nOK 0\n"
  })
}

// ## The history, and watching it

test "the history begins with the server's start" with scenarios {
  with_server(() => {
    expect send("a", "# a comment\n\nHISTORY\r\n") == "OK 1\n1 0 started\n"
    expect send("a", "HISTORY 1\nHISTORY 2\n") == "OK 0\nERR no-such-event\n"
  })
}

test "a watcher is sent each event in order, however long it has been quiet" with scenarios {
  with_server(() => {
    load_venue()
    expect send("monitor", "WATCH\n") == "OK\n"
    wait(1h)
    expect send("a", "BREAK exit front\nACK\n") == "OK\nOK\n"
    expect send("monitor", "")
      == "EVENT 11 0 loop break exit front\nEVENT 12 0 buzzer on\nEVENT 13 0 buzzer off\n"
    expect send("monitor", "REPAIR exit front\n") == "OK\nEVENT 14 0 loop intact\n"
    expect send("late", "WATCH 15\nWATCH 13\n") == "ERR no-such-event\nOK\nEVENT 14 0 loop intact\n"
  })
}

test "a kept alarm is sent to a watcher and stays in the history, but isn't a status line"
    with scenarios {
  with_server(() => {
    load_venue()
    lines = "BREAK OUT exit\nBREAK exit front\nPRESS exit\nRESTORE exit\n"
    expect send("a", lines) == "OK\n".repeat(4)
    expect send("monitor", "WATCH\n") == "OK\n"
    expect send("a", "REPAIR OUT exit\n") == "OK\n"
    expect send("monitor", "").lines()[2] == "EVENT 17 0 kept callpoint exit hall"
    expect send("a", "HISTORY 16\n").lines()[1] == "17 0 kept callpoint exit hall"
    expect not send("a", "STATUS\n").contains("kept")
  })
}

test "a watcher that sends an unknown command gets its events so far, and then only the refusal"
    with scenarios {
  with_server(() => {
    heard = write_bytes("a", "WATCH 0\nDANCE\nACK\n", 1s)
    expect heard.bytes() == "OK\nEVENT 1 0 started\nERR unknown-command\n" and heard.is_closed()
  })
}

test "a long ADVANCE tells each event with its own second, and names what's cut off"
    with scenarios {
  with_server(() => {
    load_venue()
    lines = "ADVANCE 17s\nDUST stage 0 110\nADVANCE 200m\nBREAK exit front\nSHORT bell stage\n"
    expect send("a", lines) == "OK\n".repeat(5)
    expect send("a", "HISTORY 10\n").lines() == [
      "OK 9",
      "11 10810 detector stage hall smoke",
      "12 10810 zone hall fire stage",
      "13 10810 sounder bell hall evacuate",
      "14 10810 sounder horn foyer evacuate",
      "15 10810 buzzer on",
      "16 12017 loop break exit front",
      "17 12017 loop break exit front short stage bell",
      "18 12017 callpoint front foyer unknown cut-off",
      "19 12017 detector stage hall unknown cut-off",
    ]
  })
}

// ## The real clock

test "without --manual-clock, time passes by itself, and ADVANCE adds to it" with scenarios {
  scenarios.run(main, settings: ["--listen", "127.0.0.1:8090"], () => {
    load_venue()
    expect send("a", "WATCH\nADVANCE 1d\nSMOKE stage 300\n") == "OK\nOK\nOK\n"
    wait(7s)
    expect send("a", "") == ""
    wait(2s)
    expect send("a", "").starts_with("EVENT 11 86410 detector stage hall smoke\n")
  })
}

test "a disablement also ends by the real clock, and its refusals are worded" with scenarios {
  scenarios.run(main, settings: ["--listen", "127.0.0.1:8090"], () => {
    load_venue()
    lines = "DISABLE exit 5s\nDISABLE stage 5s\nBREAK OUT exit\nBREAK stage bell\nDISABLE stage 1h"
    expect send("a", "{lines}\nWATCH\n")
      == "ERR cannot-disable exit\nOK\nOK\nOK\nERR cut-off stage\nOK\n"
    wait(5s)
    expect send("a", "").ends_with(" detector stage hall unknown cut-off\n")
  })
}

// ## Several callers at once

test "whatever order callers act in, the latest alarm is sounding unless silence came after"
    with scenarios {
  with_server(() => {
    load_venue()
    expect send("a", "PRESS exit\nRESTORE exit\n") == "OK\nOK\n"
    expect send("monitor", "WATCH\n") == "OK\n"
    lines = ["SILENCE\n", "PRESS front\n", "RESET\n"]
    replies = simulate(only: [], () => tasks.map_index(3, i => send("caller-{i}", lines[i])))

    events = send("monitor", "")
    (_, rest) = events.cut_text("zone foyer fire front\n")
    since_press = rest else panic("the press wasn't reported")
    expect not since_press.contains("reset")
    expect replies[2] == if events.contains("reset") { "OK\n" } else { "ERR cause-remains front\n" }
    is_sounding = send("a", "STATUS\n").contains("sounder horn foyer evacuate")
    expect is_sounding == not since_press.contains(" silence\n")
  })
}

test "callers that skip ahead at once each add their time" with scenarios {
  with_server(() => {
    replies =
      simulate(only: [], () => tasks.map_index(3, i => send("caller-{i}", "ADVANCE 150m\n")))
    expect replies == ["OK\n", "OK\n", "OK\n"]
    expect send("a", "STATUS\n").contains("panel time 27000 ")
  })
}

test "whatever order callers disable, enable and skip ahead in, smoke ends in an alarm"
    with scenarios {
  with_server(() => {
    load_venue()
    expect send("a", "DISABLE stage 1m\nSMOKE stage 600\nADVANCE 5s\n") == "OK\n".repeat(3)
    expect send("monitor", "WATCH\n") == "OK\n"
    lines = ["DISABLE ZONE hall 90m\n", "ENABLE stage\n", "ADVANCE 2h\n"]
    replies = simulate(only: [], () => tasks.map_index(3, i => send("caller-{i}", lines[i])))
    expect replies == ["OK\n", "OK\n", "OK\n"]
    expect send("a", "ADVANCE 90m\n") == "OK\n"

    expect send("monitor", "").count(" zone hall fire stage\n") == 1
    status = send("a", "STATUS\n")
    expect status.contains("\ndetector stage hall smoke\n") and status.contains("buzzer on")
  })
}

test "whatever order callers disable sounders and press in, the press sounds them" with scenarios {
  with_server(() => {
    load_venue()
    lines = ["DISABLE bell 1h\n", "PRESS exit\n", "DISABLE horn 1h\n"]
    replies = simulate(only: [], () => tasks.map_index(3, i => send("caller-{i}", lines[i])))
    expect replies[1] == "OK\n"
    status = send("a", "STATUS\n").lines()
    for (sounder, reply) in [("bell hall", replies[0]), ("horn foyer", replies[2])] {
      is_disabled = status.has("sounder {sounder} evacuate disabled-until 3600")
      expect is_disabled or status.has("sounder {sounder} evacuate")
      expect reply == if is_disabled { "OK\n" } else { "ERR in-alarm\n" }
    }
  })
}

// ## When a connection ends

test "a caller that says nothing is closed after 15 minutes, and isn't told" with scenarios {
  with_server(() => {
    load_sample_site()
    expect send("a", "ACK\n") == "OK\n"
    for (time, is_closed) in [(14m, false), (2m, true)] {
      wait(time)
      heard = write_bytes("a", "", 1s)
      expect heard.bytes().is_empty() and heard.is_closed() == is_closed
    }
  })
}

test "a caller that stops in mid-line is closed after a minute, and that line doesn't count"
    with scenarios {
  with_server(() => {
    load_sample_site()
    expect send("a", "ADVANCE 1s") == ""
    for (time, is_closed) in [(50s, false), (17s, true)] {
      wait(time)
      heard = write_bytes("a", "", 1s)
      expect heard.bytes().is_empty() and heard.is_closed() == is_closed
    }

    expect send("b", "STATUS\n").contains("panel time 0 ")
  })
}

// The simulated network drops what the server hasn't read when a caller hangs up, so these requests
// fit in one read. test/hang_up.py sends more.
test "a caller that isn't reading has its commands carried out, unless it stalls for a minute"
    with scenarios {
  (stall, time) = each((59s, 1), (70s, 0))
  with_server(() => {
    load_venue()
    _ = write_bytes("a", "{"HISTORY\n".repeat(500)}ADVANCE 1s\n", 0s)
    wait(stall)
    scenarios.close("a")
    wait(1s)
    expect send("b", "STATUS\n").contains("panel time {time} ")
  })
}

test "a shutdown doesn't wait for an idle client" with scenarios {
  with_server(() => {
    expect send("a", "HISTORY 1\n") == "OK 0\n"
    expect send("monitor", "WATCH\n") == "OK\n"
    since = checkpoint()
    send_sigterm()
    expect since.exit_codes() == [0]
    expect checkpoint().at - since.at < 1000
  })
}
