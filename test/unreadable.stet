// A scanner reports every unreadable label as NOREAD, and none of those scans ends another's
// partial match.
import server/listener { Connection }
import ./broker { ask, expect_line }

const scan_count = 50_000
const max_per_parcel = 100

fn scan(id: Int) -> Text { "10 NOREAD arrived depot={id}" }

fn check_unreadable(edit client: Connection) {
  ask(edit client, "SUBSCRIBE loop arrived depot=$d THEN arrived depot=$d WITHIN 7d", "OK 0")
  broker.publish(edit client, 1, scan_count, scan)

  began = Clock.monotonic()
  ask(edit client, "CLOCK 11", "OK 11")
  client.send("SYNC\n")
  for id in max_per_parcel + 1..=scan_count {
    expect_line(edit client, "ABANDONED loop {id - max_per_parcel} {id} {scan(id)}")
  }

  expect_line(edit client, "OK 11")
  elapsed = Clock.monotonic() - began
  if elapsed > 5s { panic("it took {elapsed}") }

  ask(edit client, "UNSUBSCRIBE loop", "OK {max_per_parcel}")
}

fn main() {
  broker.with_server((edit client, edit _other) => check_unreadable(edit client))
}
