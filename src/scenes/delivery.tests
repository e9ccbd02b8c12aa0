// When notices are sent, and where replies come among them.
import server/scenarios { wait, write_bytes }
import ../main { begin_lost, loadings, numbered, receive, send, with_server }

with scenarios

test "a subscriber who stops reading holds up nobody, and later gets every match" {
  with_server(() => {
    for team in ["stalled", "reading"] { begin_lost(team) }

    // There are more events than one batch holds, and more news than a socket does.
    var lines = "", news = ""
    for id in 1..=2500 {
      lines.add("EVENT 10 P{id} loaded\n")
      news.add("MATCH lost P{id} 2\nSEEN {id} 10 P{id} loaded\nMISSING unloaded 7210\n")
    }

    expect send("feed", "{lines}CLOCK 7211\n").ends_with("OK 2500\nOK 7211\n")
    expect receive("reading") == news
    expect send("feed", "EVENT 7220 Q loaded\nCLOCK 14421\n") == "OK 2501\nOK 14421\n"

    more = "MATCH lost Q 2\nSEEN 2501 7220 Q loaded\nMISSING unloaded 14420\n"
    expect receive("reading") == more
    expect receive("stalled") == news + more
  })
}

test "a silent subscriber is woken by a move that ends at the edge of a batch" {
  (lines, news) = loadings(each(127, 128, 129, 511, 512, 513))
  with_server(() => {
    _ = send("team", "SUBSCRIBE all loaded\n")
    _ = send("feed", "{lines}CLOCK 11\n")
    expect receive("team") == news
  })
}

test "a command that waits behind unread news is answered after the news that came meanwhile" {
  (lines, news) = loadings(2500)
  with_server(() => {
    _ = send("team", "SUBSCRIBE all loaded\n")
    _ = send("feed", "{lines}EVENT 11 Q loaded\nCLOCK 11\n")
    _ = send("feed", "CLOCK 12\n")
    expect send("team", "SYNC\n") == "{news}MATCH all Q 1\nSEEN 2501 11 Q loaded\nOK 12\n"
  })
}

test "every command's reply comes after the stored notices that are due" {
  (line, reply) = each(
    ("EVENT 11 Q left", "OK 2501"),
    ("CLOCK 12", "OK 12"),
    ("CLOCK 1", "ERR late 11"),
    ("SUBSCRIBE s left", "OK 11"),
    ("KEEP k left", "OK 11"),
    ("KEPT", "OK all"),
    ("RESUME k 0", "ERR unknown-name"),
    ("ACK all 2500", "OK 2500"),
    ("LIMIT k 5", "ERR unknown-name"),
    ("UNSUBSCRIBE k", "ERR unknown-name"),
    ("SYNC", "OK 11"),
  )
  with_server(() => {
    _ = send("team", "KEEP all loaded\n")
    _ = send("feed", "{loadings(2500).0}CLOCK 11\n")
    var received = write_bytes("team", "{line}\n", 0s).bytes().utf8_lossy()
    wait(1s)
    received.add(receive("team"))
    expect received == "{numbered(1, 2500)}{reply}\n"
  })
}

test "an ACK's reply comes after the news of the connection's own CLOCK" {
  with_server(() => {
    _ = send("team", "KEEP all loaded\n")
    _ = send("feed", loadings(2500).0)
    expect send("team", "CLOCK 11\nACK all 0\n") == "OK 11\n{numbered(1, 2500)}OK 0\n"
  })
}
