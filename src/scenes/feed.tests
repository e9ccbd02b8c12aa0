// Publishing events and moving the clock.
import tasks
import server/scenarios
import ../main { lost_command, send, with_server }

with scenarios

test "each event gets an id, and a repeat gets the same one" {
  with_server(() => {
    expect send("a", "EVENT 5 P1 loaded a=1 b=2\nEVENT 5 P2 loaded\r\n") == "OK 1\nOK 2\n"
    expect send("b", "EVENT 5 P1 loaded b=2 a=1\nEVENT 5 P1 loaded a=1\n") == "OK 1\nOK 3\n"
  })
}

test "scanners that publish at once each get a different id" {
  with_server(() => {
    replies =
      simulate(only: [], () => tasks.map_index(3, i => send("{i}", "EVENT 5 P{i} loaded\n")))
    expect replies.sorted() == ["OK 1\n", "OK 2\n", "OK 3\n"]
  })
}

test "the clock never goes back, and an event from before it is late" {
  with_server(() => {
    expect send("a", "CLOCK 10\nCLOCK 10\nCLOCK 9\n") == "OK 10\nOK 10\nERR late 10\n"
    expect send("b", "EVENT 9 P1 loaded\nEVENT 10 P1 loaded\n") == "ERR late 10\nOK 1\n"
    expect send("a", "CLOCK\n") == "ERR syntax CLOCK takes one word\n"
  })
}

// ## Times that are far ahead

test "a time may be up to 30 days after the clock" {
  with_server(() => {
    expect send("a", "CLOCK 100\nEVENT 2592100 P1 loaded\n") == "OK 100\nOK 1\n"
    expect send("a", "EVENT 2592101 P2 loaded\nCLOCK 2592101\nSYNC\n")
      == "ERR ahead 100\nERR ahead 100\nOK 100\n"
    expect send("a", "CLOCK 2592100\nEVENT 2592101 P2 loaded\n") == "OK 2592100\nOK 2\n"
  })
}

test "no time is too far ahead while the clock is 0, and a repeat of it still gets its id" {
  with_server(() => {
    expect send("a", "EVENT 1831536000 P1 loaded\nCLOCK 1800000000\n") == "OK 1\nOK 1800000000\n"
    expect send("a", "EVENT 1831536000 P1 loaded\nEVENT 1831536000 P2 loaded\n")
      == "OK 1\nERR ahead 1800000000\n"
  })
}

test "a CLOCK with a digit too many loses no parcel" {
  with_server(() => {
    _ = send("a", "CLOCK 1800000000\n{lost_command()}")
    expect send("a", "EVENT 1800000000 P1 loaded\nCLOCK 18000000000\n")
      == "OK 1\nERR ahead 1800000000\n"
    expect send("a", "EVENT 1800000600 P1 unloaded\nCLOCK 1800008000\nSYNC\n")
      == "OK 2\nOK 1800008000\nOK 1800008000\n"
  })
}
