// Partial matches expire about as quickly when as many as possible share each parcel id as when
// each has its own.
import server/listener { Connection }
import ./broker { ask }

const max_partials = 100_000
const max_per_parcel = 100
const crowd_count = max_partials / max_per_parcel
const subscription_count = 8
const truck_count = 10
const pattern = "loaded truck=$t THEN departed truck=$t WITHIN 1m THEN unloaded WITHIN 1m"

fn crowded_parcel(id: Int) -> Text { "NOREAD{id % crowd_count}" }

fn time_to_expire(parcel: fn(Int) -> Text, truck: fn(Int) -> Int) -> Duration {
  broker.with_server((edit client, edit _other) => load_and_expire(edit client, parcel, truck))
}

// A crowd's partial matches expire in the order of their trucks, since those depart in turn.
fn load_and_expire(
  edit client: Connection,
  parcel: fn(Int) -> Text,
  truck: fn(Int) -> Int,
) -> Duration {
  for i in 0..subscription_count { ask(edit client, "SUBSCRIBE s{i} {pattern}", "OK 0") }

  broker.publish(
    edit client,
    1,
    max_partials,
    id => "0 {parcel(id)} loaded scan={id} truck={truck(id)}",
  )
  for at in 0..truck_count {
    first_id = max_partials + 1 + at * crowd_count
    broker.publish(
      edit client,
      first_id,
      crowd_count,
      id => "{at} {crowded_parcel(id)} departed truck={at}",
    )
  }

  ask(edit client, "CLOCK 10", "OK 10")
  ask(edit client, "SYNC", "OK 10")

  began = Clock.monotonic()
  ask(edit client, "CLOCK 9999", "OK 9999")
  ask(edit client, "SYNC", "OK 9999")
  elapsed = Clock.monotonic() - began

  for i in 0..subscription_count { ask(edit client, "UNSUBSCRIBE s{i}", "OK 0") }

  elapsed
}

fn main() {
  apart = time_to_expire(id => "P{id}", _ => 0)
  truckload = max_partials / truck_count
  for (order, together) in [
    ("oldest first", time_to_expire(crowded_parcel, id => (id - 1) / truckload)),
    ("newest first", time_to_expire(crowded_parcel, id => (max_partials - id) / truckload)),
    ("mixed", time_to_expire(crowded_parcel, id => id / crowd_count % truck_count)),
  ] {
    if together > apart * 4 {
      panic("{order}, it took {together} for crowded parcels, and {apart} for separate ones")
    }
  }
}
