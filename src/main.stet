// broker --listen HOST:PORT
//
// A broker that finds sequences in shipment events. README.md describes the protocol.

import cli
import net
import tasks
import server/listener
import ./census { Census, Holdings }
import ./feed { SharedFeed }
import ./keeper
import ./limit_changes { LimitBoard, LimitChanges }
import ./matcher { Matcher }
import ./registry { Kept, Registry }
import ./room { Overdraft, OverdraftMeter }
import ./rota { Rota, Shifts }
import ./subscriber { Subscriber }
import ./talk

// So what `catch_up` claims about the events and times that a matcher is given covers all of them.
claim never uses Matcher.observe except [Subscriber.catch_up]
claim never uses Matcher.expire_next except [Subscriber.catch_up]

// The same goes for what `set_limit` claims, and every change of a limit.
claim never uses Matcher.set_limit except [Subscriber.set_limit]

data Options is cli.Cli {
  listen: net.Address,  // where scanners and subscribers connect
}

// The exit code is 2 for a bad option, and 1 for any other failure.
fn main() {
  Options { listen: address } = cli.read<Options>("broker")
  with SharedFeed = feed.new(),
      Kept = Registry(),
      LimitChanges = LimitBoard(),
      Shifts = Rota(),
      Census = Holdings(),
      Overdraft = OverdraftMeter() {
    has_listened = listener.serve(
      address.host,
      address.port,
      talk.options,
      port => Console.line("listening on {address.line_with_port(port)}"),
      connection => talk.handle_connection(edit connection),
      talk.send_goodbye,
      background: () => tasks.cancel_when(() => keeper.run_all(talk.options.limits), rota.run),
    )
    if not has_listened { tasks.quit(1) }
  }
}
