// These tests run the real main on a simulated network and clock, so a wait takes no time and a
// race can be repeated.
import tasks
import server/scenarios { checkpoint, send_sigterm, wait, write_bytes }

with scenarios

fn with_server(scenario: fn()) {
  scenarios.run(main, settings: ["--listen", "127.0.0.1:8090"], scenario)
}

// Sends text on the named connection, which stays open, and returns what arrives within a second.
fn send(connection: Str, text: Str) -> Text {
  write_bytes(connection, text, 1s).bytes().utf8_lossy()
}

fn receive(connection: Str) -> Text { send(connection, "") }

test "each event gets an id, and a repeat gets the same one" {
  with_server(() => {
    expect send("a", "EVENT 5 P1 loaded a=1 b=2\nEVENT 5 P2 loaded\r\n") == "OK 1\nOK 2\n"
    expect send("b", "EVENT 5 P1 loaded b=2 a=1\nEVENT 5 P1 loaded a=1\n") == "OK 1\nOK 3\n"
  })
}

test "scanners that publish at once each get a different id" {
  with_server(() => {
    replies =
      simulate(only: [], () => tasks.map_index(3, i => send("{i}", "EVENT 5 P{i} loaded\n")))
    expect replies.sorted() == ["OK 1\n", "OK 2\n", "OK 3\n"]
  })
}

test "the clock never goes back, and an event from before it is late" {
  with_server(() => {
    expect send("a", "CLOCK 10\nCLOCK 10\nCLOCK 9\n") == "OK 10\nOK 10\nERR late 10\n"
    expect send("b", "EVENT 9 P1 loaded\nEVENT 10 P1 loaded\n") == "ERR late 10\nOK 1\n"
    expect send("a", "CLOCK\n") == "ERR syntax CLOCK takes one word\n"
  })
}

test "a malformed command is explained, and any other line closes the connection" {
  with_server(() => {
    expect send("a", "EVENT 5 P1\n") == "ERR syntax an event needs a time, a parcel and a kind\n"

    reply = write_bytes("a", "HELLO\nEVENT 5 P1 loaded\n", 1s)
    expect reply.bytes() == "BYE not-a-command\n" and reply.is_closed()
  })
}

test "a line has up to 1,024 bytes" {
  with_server(() => {
    line = "EVENT 5 P1 loaded note=".pad_end(1024, 'x')
    expect send("a", "{line}\n") == "OK 1\n"
    expect send("a", "{line}x\n") == "BYE too-long\n"
  })
}

test "a silent scanner is disconnected after a minute" {
  with_server(() => {
    expect send("a", "EVENT 5 P1 loaded\n") == "OK 1\n"
    wait(61s)
    expect receive("a") == "BYE idle\n"
  })
}

test "a shutdown doesn't wait for an idle client" {
  with_server(() => {
    expect send("a", "EVENT 5 P1 loaded\n") == "OK 1\n"
    since = checkpoint()
    send_sigterm()
    expect since.exit_codes() == [0]
    expect checkpoint().at - since.at < 1000
  })
}
