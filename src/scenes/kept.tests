// Keeping a subscription, and resuming it.
import tasks
import server/scenarios { checkpoint, close, send_sigterm, wait }
import ../main { begin_lost, loadings, lost_command, numbered, receive, send, with_server }

with scenarios

fn keep_many(connection: Str, count: Int) {
  lines = List.filled_by(count, i => "KEEP {connection}{i} loaded\n").join("")
  expect send(connection, lines) == "OK 0\n".repeat(count)
}

// ## Keeping

test "a kept subscription's notices are numbered, and come before a later reply" {
  with_server(() => {
    _ = send("feed", "EVENT 1 P1 loaded\nEVENT 2 P2 loaded\nEVENT 3 P3 loaded\nCLOCK 2\n")
    expect send("a", "KEEP all loaded\n{lost_command("KEEP")}CLOCK 3\nSYNC\n")
      == "OK 2\nOK 2\nOK 3\nNOTICE all 1\nMATCH all P2 1\nSEEN 2 2 P2 loaded\nOK 3\n"

    wait(5m)
    _ = send("clock", "CLOCK 4\n")
    expect receive("a") == "NOTICE all 2\nMATCH all P3 1\nSEEN 3 3 P3 loaded\n"
    expect send("a", "UNSUBSCRIBE lost\nKEPT\n{lost_command("KEEP")}") == "OK 2\nOK all\nOK 4\n"

    since = checkpoint()
    send_sigterm()
    expect receive("a") == "BYE shutdown\n" and since.exit_codes() == [0]
  })
}

test "kept names are the server's, which has up to 100, and count toward a connection's 32" {
  with_server(() => {
    expect send("a", "KEEP b loaded\nKEEP a loaded\nSUBSCRIBE a loaded\n")
      == "OK 0\nOK 0\nERR name-taken\n"
    expect send("b", "KEPT\nKEEP a damaged\nSUBSCRIBE a damaged\nRESUME a 0\n")
      == "OK a b\nERR name-taken\nOK 0\nERR name-taken\n"
    expect send("b", "SUBSCRIBE c damaged\nKEEP c damaged\nUNSUBSCRIBE b\n")
      == "OK 0\nERR name-taken\nERR unknown-name\n"

    keep_many("a", 30)
    expect send("a", "KEEP z loaded\nSUBSCRIBE z loaded\n") == "ERR too-many\nERR too-many\n"
    for other in ["d", "e", "f", "g"] {
      keep_many(other, 17)
      close(other)
    }

    expect send("a", "KEEP d0 loaded\n") == "ERR name-taken\n"
    expect send("b", "KEEP c loaded\n") == "ERR name-taken\n"
    expect send("c", "KEEP z loaded\nRESUME b 0\n") == "ERR too-many\nOK 0\n"
  })
}

// ## Resuming

test "a kept subscription goes on matching while nobody is attached" {
  first = "NOTICE lost 1\nMATCH lost P1 2\nSEEN 1 10 P1 loaded\nMISSING unloaded 7210\n"
  second = "NOTICE lost 2\nMATCH lost P3 2\nSEEN 4 50 P3 loaded\nMISSING unloaded 7250\n"
  with_server(() => {
    begin_lost("a", "KEEP")
    _ = send("feed", "EVENT 10 P1 loaded\nEVENT 20 P2 loaded\nCLOCK 30\n")
    close("a")
    _ = send("feed", "EVENT 40 P2 unloaded\nEVENT 50 P3 loaded\nCLOCK 8000\n")
    expect send("b", "RESUME lost 0\nSYNC\n") == "OK 0\n{first}{second}OK 8000\n"

    close("b")
    expect send("c", "RESUME lost 3\nACK lost 1\n") == "ERR number 0\nERR unknown-name\n"
    expect send("c", "RESUME lost 1\n") == "OK 1\n{second}"
    expect send("c", "ACK lost 2\nACK lost 2\n") == "OK 2\nOK 2\n"
    expect send("c", "ACK lost 1\nRESUME lost 1\n") == "ERR number 2\nERR number 2\n"
    expect send("c", "UNSUBSCRIBE lost\nRESUME lost 2\nKEPT\n") == "OK 0\nERR unknown-name\nOK\n"
  })
}

test "the latest RESUME wins, and the old connection's other subscriptions carry on" {
  hurt = "NOTICE hurt 1\nMATCH hurt P1 1\nSEEN 1 1 P1 damaged\n"
  mine = "MATCH mine P1 1\nSEEN 1 1 P1 damaged\n"
  with_server(() => {
    _ = send("a", "KEEP hurt damaged\nSUBSCRIBE mine damaged\n")
    _ = send("feed", "EVENT 1 P1 damaged\nCLOCK 2\n")
    expect [hurt + mine, mine + hurt].has(receive("a"))
    expect send("a", "RESUME hurt 0\n") == "OK 0\n{hurt}"

    expect send("b", "RESUME hurt 1\n") == "OK 1\n"
    expect receive("a") == "DETACHED hurt\n"
    _ = send("feed", "EVENT 2 P2 damaged\nCLOCK 3\n")
    expect receive("b") == "NOTICE hurt 2\nMATCH hurt P2 1\nSEEN 2 2 P2 damaged\n"
    expect send("a", "UNSUBSCRIBE hurt\n")
      == "MATCH mine P2 1\nSEEN 2 2 P2 damaged\nERR unknown-name\n"
  })
}

test "a refused RESUME detaches nobody, and gets the first reason that applies" {
  with_server(() => {
    _ = send("a", "KEEP s0 loaded\nKEEP other loaded\n")
    _ = send("b", List.filled_by(31, i => "SUBSCRIBE s{i} loaded\n").join("") + "KEEP own loaded\n")
    for (line, reply) in [
      ("RESUME nobody", "ERR syntax RESUME takes a name and a number"),
      ("ACK nobody -1", "ERR syntax a notice's number has only digits"),
      ("KEPT all", "ERR syntax KEPT takes no words"),
      ("RESUME s1 9", "ERR unknown-name"),
      ("ACK s0 9", "ERR unknown-name"),
      ("RESUME s0 9", "ERR name-taken"),
      ("RESUME other 9", "ERR too-many"),
      ("RESUME own 9", "ERR number 0"),
      ("ACK own {"9".repeat(30)}", "ERR number 0"),
      ("RESUME own 0", "OK 0"),
    ] {
      expect send("b", "{line}\n") == "{reply}\n"
    }

    expect send("c", "RESUME other 1\n") == "ERR number 0\n"
    expect receive("a") == ""
  })
}

test "a stalled connection holds up no RESUME, and gets nothing of a new subscription by that name" {
  with_server(() => {
    _ = send("stalled", "KEEP all loaded\n")
    _ = send("feed", "{loadings(2500).0}CLOCK 11\n")
    expect send("b", "RESUME all 2500\n") == "ERR number 0\n"
    expect send("b", "RESUME all 0\nACK all 2500\n") == "OK 0\n{numbered(1, 2500)}OK 2500\n"
    expect send("b", "UNSUBSCRIBE all\nKEEP all damaged\nEVENT 11 Q damaged\nCLOCK 12\n")
      == "OK 0\nOK 11\nOK 2501\nOK 12\nNOTICE all 1\nMATCH all Q 1\nSEEN 2501 11 Q damaged\n"

    received = send("stalled", "ACK all 1\n")
    expect received == "{numbered(1, received.count("NOTICE"))}DETACHED all\nERR unknown-name\n"
  })
}

test "when several connections resume as the clock moves, one ends up with every notice" {
  with_server(() => {
    _ = send("first", "KEEP all loaded\n{loadings(3).0}")
    lines = ["RESUME all 0\n", "RESUME all 0\n", "RESUME all 0\n", "CLOCK 11\n"]
    replies = simulate(only: [], () => tasks.map_index(4, i => send("{i}", lines[i])))
    received = List.filled_by(3, i => replies[i] + send("{i}", "SYNC\n"))

    expect received.count(text => text == "OK 0\n{numbered(1, 3)}OK 11\n") == 1
    expect received.count(
      text => text == "OK 0\n{numbered(1, text.count("NOTICE"))}DETACHED all\nOK 11\n"
    ) == 2
  })
}
