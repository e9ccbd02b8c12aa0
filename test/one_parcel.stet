// Partial matches expire about as quickly when they share a parcel id as when each has its own. A
// scanner that reports every unreadable label as NOREAD puts thousands under one.
import net
import ./broker { ask }

const max_partials = 100_000
const subscription_count = 8

fn time_to_expire(parcel: fn(Int) -> Text) -> Duration {
  server = broker.start()
  var sockets = List<net.Conn>()
  var client = broker.connect(edit sockets)
  for i in 0..subscription_count {
    ask(edit client, "SUBSCRIBE s{i} loaded THEN unloaded WITHIN 1m", "OK 0")
  }

  broker.publish(edit client, 1, max_partials, id => "0 {parcel(id)} loaded scan={id}")
  ask(edit client, "CLOCK 10", "OK 10")
  ask(edit client, "SYNC", "OK 10")

  began = Clock.monotonic()
  ask(edit client, "CLOCK 9999", "OK 9999")
  ask(edit client, "SYNC", "OK 9999")
  elapsed = Clock.monotonic() - began

  for i in 0..subscription_count { ask(edit client, "UNSUBSCRIBE s{i}", "OK 0") }

  broker.stop(server)
  elapsed
}

fn main() {
  apart = time_to_expire(id => "P{id}")
  together = time_to_expire(_ => "NOREAD")
  if together > apart * 4 {
    panic("it took {together} for one parcel, and {apart} for many")
  }
}
