// A short check of the built server on real sockets: a hundred scanners publish, and then it stops.
import net
import server/listener { Connection }
import ./broker

fn main() {
  server = broker.start()
  var sockets = List<net.Conn>(), clients = List<Connection>(), ids = List<Int>()
  for _ in 0..100 { clients.push(broker.connect(edit sockets)) }
  for i, edit client in clients { broker.send_now(edit client, "EVENT 5 P{i} loaded") }
  for edit client in clients {
    ids.push(broker.next_line(edit client).trim_prefix("OK ").to_int() else panic("no id"))
  }

  if ids.sorted() != List.filled_by(100, i => i + 1) { panic("wrong ids") }
  broker.stop(server)
}
