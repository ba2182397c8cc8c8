// These tests run the real main on a simulated network and clock.
import server/scenarios { checkpoint, send_sigterm, write_bytes }

fn with_server(scenario: fn()) {
  scenarios.run(main, settings: ["--listen", "127.0.0.1:8090"], scenario)
}

// Sends text on the named connection, which stays open, and returns what arrives within a second.
fn send(connection: Str, text: Str) -> Text {
  write_bytes(connection, text, 1s).bytes().utf8_lossy()
}

test "the history begins with the server's start" with scenarios {
  with_server(() => {
    expect send("a", "# a comment\n\nHISTORY\r\n") == "OK 1\n1 0 started\n"
    expect send("a", "HISTORY 1\nHISTORY 2\n") == "OK 0\nERR no-such-event\n"
  })
}

test "a bad argument is refused, and a line that isn't a command ends the session" with scenarios {
  with_server(() => {
    expect send("a", "HISTORY -1\nHISTORY 1 2\n") == "ERR bad-value -1\nERR bad-arguments\n"

    unknown = write_bytes("a", "DANCE\nHISTORY\n", 1s)
    expect unknown.bytes() == "ERR unknown-command\n" and unknown.is_closed()

    long = write_bytes("b", "HISTORY {"0".repeat(5000)}\n", 1s)
    expect long.bytes() == "ERR line-too-long\n" and long.is_closed()
  })
}

test "nobody sees a site until it's started, and a bad line drops it" with scenarios {
  with_server(() => {
    expect send("a", "SITE hall\nDOOR main hall\n") == "OK\nOK\n"
    expect send("b", "STATUS\nSTART\n")
      == "OK 2\npanel time 0 event 1 buzzer off\nloop intact\nERR not-loading\n"
    expect send("a", "START\n") == "OK\n"
    expect send("b", "SITE attic\nDOOR hatch atic\nSTART\n")
      == "OK\nERR no-such-zone atic\nERR not-loading\n"
    expect send("b", "STATUS\n").ends_with("\nzone hall normal\ndoor main hall held\n")
  })
}

test "a shutdown doesn't wait for an idle client" with scenarios {
  with_server(() => {
    expect send("a", "HISTORY 1\n") == "OK 0\n"
    since = checkpoint()
    send_sigterm()
    expect since.exit_codes() == [0]
    expect checkpoint().at - since.at < 1000
  })
}
