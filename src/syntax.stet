// The kinds of word that events and patterns share.

// The last second of the year 9999. A time that's mistakenly in milliseconds is far beyond it.
pub const max_time = 253_402_300_799

// A time on the feed's clock, or a length of time.
pub type Seconds = Int where 0 <= it <= max_time

// The reason is sent to the client.
pub data SyntaxError { reason: Text }

pub fn parse_time(word: Str) -> Seconds {
  digits = word.parse_digits(10) else fail bad_time()
  Seconds.of(digits) else fail bad_time()
}

fn bad_time() -> SyntaxError {
  SyntaxError { reason: "a time is a number of seconds from 0 to {max_time}" }
}

const seconds_in_unit: List<(Text, Int)> = [("s", 1), ("m", 60), ("h", 3600), ("d", 86_400)]

pub fn parse_duration(word: Str) -> Seconds {
  for (unit, seconds) in seconds_in_unit {
    digits = word.strip_suffix(unit) else continue
    count = Seconds.of(digits.parse_digits(10) else break) else break
    return Seconds.of(count * seconds) else break
  }

  fail SyntaxError { reason: "'{word}' isn't a time limit, such as 90s, 5m, 2h or 7d" }
}

// Names have no capitals, so that a keyword is never taken for one.
pub fn parse_name(word: Str) -> Text {
  if word.is_empty()
      or not word.bytes.all(byte => byte is 'a'..='z' | '0'..='9' | '_' | '-' | '.') {
    fail SyntaxError { reason: "'{word}' isn't a name, which has only a-z, 0-9, _, - and ." }
  }

  word
}

expect parse_time("253402300799") == max_time

expect parse_time(
  each("", "-1", "+1", "1.5", "253402300800", "99999999999999999999")
) fails SyntaxError { .. }

expect parse_name("out-for_delivery.2") == "out-for_delivery.2"
expect parse_name(each("", "THEN", "a=b", "é")) fails SyntaxError { .. }

expect ["0s", "90s", "5m", "2h", "7d"].map(parse_duration) == [0, 90, 300, 7200, 604_800]

expect parse_duration(
  each("", "s", "5", "-5s", "1.5h", "5é", "999999999999999999d")
) fails SyntaxError { .. }
