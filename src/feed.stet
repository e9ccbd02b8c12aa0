// The state that all connections share, which is the events that scanners have published.
import shared_state { SharedState, Table, Visitor }
import ./events { Event, Scan }

pub shared port SharedFeed = SharedState<Feed>

pub type Feed {
  max_held: Size = 250_000,
  last_id: Int = 0,

  // Each event is stored under its scan's text, so that a repeat can be recognized.
  held: Table<Text, Frozen<Event>> = Table(),
}

fn Feed.visit_tables(edit self, edit visitor: Visitor) { @held.visit(edit visitor) }

pub fn new() -> SharedState<Feed> { shared_state.new(Feed {}, Feed.visit_tables) }

pub data Full {}

// Returns the event's id. A scanner that lost the reply can send its scan again, and gets the same
// id.
pub fn Feed.publish(edit self, take scan: Scan) -> Int {
  text = scan.text()
  if @held.get(text) is some(event) { return event.id }
  if @held.size() >= @max_held { fail Full {} }

  @last_id += 1
  @held.put(text, Frozen.of(Event { id: @last_id, scan }))
  @last_id
}
