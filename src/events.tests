fn parsed(text: Str) -> Scan { parse_scan(text.words().list()) }

expect parsed("7 P1 loaded").text() == "7 P1 loaded"
expect parsed("007 P1 loaded truck=a=b depot=Tromsø").text() == "7 P1 loaded depot=Tromsø truck=a=b"

test "a malformed event is refused" {
  text =
    each("", "7 P1", "x P1 a", "7 P1 A", "7 P1 a b", "7 P1 a b=", "7 P1 a =c", "7 P1 a b=1 c=2 b=1")
  expect parsed(text) fails SyntaxError { .. }
}

test "an event has up to 32 fields" {
  fields = List.filled_by(32, i => "f{i}=x").join(" ")
  expect parsed("7 P1 a {fields}").fields.size == 32
  expect parsed("7 P1 a {fields} more=x") fails SyntaxError { .. }
}
