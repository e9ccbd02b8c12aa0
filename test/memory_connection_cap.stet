// Takes one connection past its 2 GiB of memory. It's reset, and the others carry on.
import net
import server/listener { Connection, EndReason }
import ./broker { ask, batch_size, expect_line }

const max_partials = 100_000

// Each of 32 subscriptions keeps its own copy of a parcel's id, so these many take about 1 GiB.
const parcel_id_size = 1000
const parcels_that_fit = 32_000

// Returns how many parcels the subscriber was tracking when it was last heard from.
fn load_until_reset(edit feed: Connection, edit greedy: Connection) -> Int {
  for loaded in 0..max_partials by batch_size {
    broker.publish(
      edit feed,
      loaded + 1,
      batch_size,
      id => "{loaded} {id.zero_pad(parcel_id_size)} loaded",
    )
    ask(edit feed, "CLOCK {loaded + 1}", "OK {loaded + 1}")
    ask(edit greedy, "SYNC", "OK {loaded + 1}") catch EndReason.aborted { return loaded }
  }

  panic("the connection was never reset")
}

fn check_cap(edit feed: Connection, edit modest: Connection) {
  var sockets = List<net.Conn>()
  var greedy = broker.connect(edit sockets)
  ask(edit modest, "SUBSCRIBE lost loaded THEN NO unloaded WITHIN 7d", "OK 0")
  for i in 0..32 {
    ask(edit greedy, "SUBSCRIBE s{i} loaded THEN NO unloaded WITHIN 7d", "OK 0")
  }

  loaded = load_until_reset(edit feed, edit greedy)
  if loaded < parcels_that_fit { panic("it was reset after only {loaded} parcels") }

  ask(edit feed, "CLOCK 604801", "OK 604801")
  for id in 1..=batch_size {
    parcel = id.zero_pad(parcel_id_size)
    expect_line(edit modest, "MATCH lost {parcel} 2")
    expect_line(edit modest, "SEEN {id} 0 {parcel} loaded")
    expect_line(edit modest, "MISSING unloaded 604800")
  }

  // That leaves all but the first batch, including the one that ended the other connection.
  ask(edit modest, "UNSUBSCRIBE lost", "OK {loaded}")
}

// All the partial matches would fit in the process, so only the connection's cap can end it.
fn main() { broker.with_memory("8G", check_cap) }
