// The lines that clients send, and the notices that subscribers receive.
import ./events { Scan }
import ./matcher { Notice }
import ./outbox { Entry }
import ./pattern_parser
import ./patterns { Pattern }
import ./syntax { Seconds, SyntaxError }
import ./trails { Trail }

pub const max_line_size = 1024
const max_partials = 100_000

// How many partial matches one subscription may have.
pub type PartialLimit = Int where 1 <= it <= max_partials

// What SUBSCRIBE and KEEP ask for.
pub data Request { name: Text, pattern: Pattern, limit: PartialLimit }

pub type Command =
  | publish(Frozen<Scan>)
  | move_clock(Seconds)
  | subscribe(Request)
  | keep(Request)
  | list_kept
  | resume(name: Text, number: Int)
  | acknowledge(name: Text, number: Int)
  | set_limit(name: Text, limit: PartialLimit)
  | unsubscribe(name: Text)
  | sync

// Returns none if the line isn't a command at all, and fails if it's a malformed one.
pub fn parse_command(line: [u8]) -> Command? {
  text = try line.utf8()

  // Subscribers are sent what scanners wrote, so none of it may pass for the end of a line.
  if text.chars.any(char => char.is_unsafe_to_print()) { return none }

  words = text.words().list()
  match try words.first() {
    "EVENT" => :publish(Frozen.of(events.parse_scan(words[1..])))
    "CLOCK" => :move_clock(syntax.parse_time(only_argument(words)))
    "SUBSCRIBE" => :subscribe(parse_request(words[1..]))
    "KEEP" => :keep(parse_request(words[1..]))
    "RESUME" if words.size == 3 => :resume(syntax.parse_name(words[1]), parse_number(words[2]))
    "ACK" if words.size == 3 => :acknowledge(syntax.parse_name(words[1]), parse_number(words[2]))
    "RESUME" | "ACK" => fail SyntaxError { reason: "{words[0]} takes a name and a number" }
    "KEPT" if words.size == 1 => :list_kept
    "LIMIT" if words.size == 3 => :set_limit(syntax.parse_name(words[1]), parse_limit(words[2]))
    "LIMIT" => fail SyntaxError { reason: "LIMIT takes a name and a limit" }
    "UNSUBSCRIBE" => :unsubscribe(syntax.parse_name(only_argument(words)))
    "SYNC" if words.size == 1 => :sync
    "KEPT" | "SYNC" => fail SyntaxError { reason: "{words[0]} takes no words" }
    else => none
  }
}

fn parse_request(words: [Str]) -> Request {
  name = words.first() else fail SyntaxError { reason: "a subscription needs a name and a pattern" }
  (limit, pattern) = match words {
    [_, "LIMIT", count, ..] => (parse_limit(count), words[3..])
    else => (max_partials, words[1..])
  }

  Request { name: syntax.parse_name(name), pattern: pattern_parser.parse(pattern), limit }
}

fn parse_limit(word: Str) -> PartialLimit {
  if word.parse_digits(10) is some(count) and PartialLimit.of(count) is some(limit) { return limit }
  fail SyntaxError { reason: "a limit is a number from 1 to {max_partials}" }
}

// Digits that are too many for an Int are still a number, and one that no notice has.
fn parse_number(word: Str) -> Int {
  if not word.bytes.all(byte => byte.is_digit()) {
    fail SyntaxError { reason: "a notice's number has only digits" }
  }

  word.to_int() else Int.max_value()
}

fn only_argument(words: [Str]) -> Str {
  [_, argument] = words else fail SyntaxError { reason: "{words[0]} takes one word" }
  argument
}

pub fn notice_text(subscription: Str, notice: Notice) -> Text {
  match notice {
    :matched(_, trail) => match_text(subscription, trail, trail.events.size)
    :missing(_, trail) => {
      last_line = "MISSING {trail.next_step().wanted.kind} {trail.deadline()}\n"
      match_text(subscription, trail, trail.events.size + 1) + last_line
    }
    :abandoned(total, event) => "ABANDONED {subscription} {total} {event.id} {event.scan.text()}\n"
  }
}

pub fn entry_text(subscription: Str, number: Int, entry: Entry) -> Text {
  text = match entry {
    :notice(notice) => notice_text(subscription, notice)
    :ended(reason) => "ENDED {subscription} {reason.name}\n"
  }

  "NOTICE {subscription} {number}\n{text}"
}

fn match_text(subscription: Str, trail: Trail, line_count: Int) -> Text {
  var text = "MATCH {subscription} {trail.parcel()} {line_count}\n"
  for event in trail.events { text.add("SEEN {event.id} {event.scan.text()}\n") }

  text
}

expect parse_command(each("", "event 1 P1 a", "EVENT 1 P1\ra", "EVENT 1 P\u{2028}1 a")) is none
