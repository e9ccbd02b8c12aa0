// The lines that clients send.
import ./events { Scan }
import ./syntax { Seconds, SyntaxError }

pub const max_line_size = 1024

pub type Command = publish(Scan) | move_clock(Seconds)

// Returns none if the line isn't a command at all, and fails if it's a malformed one.
pub fn parse_command(line: [u8]) -> Command? {
  text = try line.utf8()

  // Subscribers are sent what scanners wrote, so none of it may pass for the end of a line.
  if text.chars.any(char => char.is_unsafe_to_print()) { return none }

  words = text.words().list()
  match try words.first() {
    "EVENT" => :publish(events.parse_scan(words[1..]))
    "CLOCK" => :move_clock(syntax.parse_time(only_argument(words)))
    else => none
  }
}

fn only_argument(words: [Str]) -> Str {
  [_, argument] = words else fail SyntaxError { reason: "{words[0]} takes one word" }
  argument
}

expect parse_command(each("", "event 1 P1 a", "EVENT 1 P1\ra", "EVENT 1 P\u{2028}1 a")) is none
