// Subscribers who can't keep up hold up nobody, even when they're on separate connections.
import ./steady_feed { Team, loop_pattern }

fn main() {
  for (connection_count, names) in [(16, 2), (40, 1)] {
    commands = List.filled_by(names, i => "SUBSCRIBE loop{i} {loop_pattern}")
    steady_feed.check_beside(List.filled(connection_count, Team { commands }), seconds: 12)
  }
}
