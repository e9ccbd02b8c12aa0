// The kinds of word that events and patterns share.

// The last second of the year 9999. A time that's mistakenly in milliseconds is far beyond it.
pub const max_time = 253_402_300_799

// A time on the feed's clock, or a length of time.
pub type Seconds = Int where 0 <= it <= max_time

// The reason is sent to the client.
pub data SyntaxError { reason: Text }

pub fn parse_time(word: Str) -> Seconds {
  digits = word.parse_digits(10) else fail bad_time()
  Seconds.of(digits) else fail bad_time()
}

fn bad_time() -> SyntaxError {
  SyntaxError { reason: "a time is a number of seconds from 0 to {max_time}" }
}

// Names have no capitals, so that a keyword is never taken for one.
pub fn parse_name(word: Str) -> Text {
  if word.is_empty()
      or not word.bytes.all(byte => byte is 'a'..='z' | '0'..='9' | '_' | '-' | '.') {
    fail SyntaxError { reason: "'{word}' isn't a name, which has only a-z, 0-9, _, - and ." }
  }

  word
}

expect parse_time("253402300799") == max_time

expect parse_time(
  each("", "-1", "+1", "1.5", "253402300800", "99999999999999999999")
) fails SyntaxError { .. }

expect parse_name("out-for_delivery.2") == "out-for_delivery.2"
expect parse_name(each("", "THEN", "a=b", "é")) fails SyntaxError { .. }
