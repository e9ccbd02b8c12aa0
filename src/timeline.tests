import sim
import tasks
import ./pattern_parser

fn event_at(time: Int, id: Int) -> Frozen<Event> {
  Frozen.of(Event { id, scan: Frozen.of(events.parse_scan(["{time}", "P1", "loaded"])) })
}

// The time is 5, and event 2 has been seen then.
fn matches_for(event: Frozen<Event>) -> Int {
  tasks.isolated(() => {
    var timeline = Timeline(pattern_parser.parse(["loaded"]), 1), tally = Tally()
    _ = timeline.expire_next(5, edit tally)
    _ = timeline.observe(event_at(5, 2), edit tally)
    _ = timeline.expire_next(4, edit tally)
    timeline.observe(event, edit tally).size
  })
}

test "an event that's repeated or out of order is a bug, and is never matched" {
  sim.allow_panics(1)
  expect matches_for(each(event_at(5, 3), event_at(6, 1))) == 1
  expect matches_for(each(event_at(5, 2), event_at(5, 1), event_at(4, 3))) fails tasks.StopReport {
    ..,
  }
}
