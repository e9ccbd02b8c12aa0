fn parsed(text: Str) -> Pattern { parse(text.words().list()) }

test "a pattern has steps, conditions and time limits" {
  pattern = parsed("loaded depot=oslo size!=a=b THEN unloaded WITHIN 2h")
  expect pattern.first.kind == "loaded"
  expect pattern.first.conditions == [
    Condition { field: "depot", is_equal: true, operand: :literal("oslo") },
    Condition { field: "size", is_equal: false, operand: :literal("a=b") },
  ]
  expect pattern.later
    == [Step { wanted: Filter { kind: "unloaded", conditions: [] }, limit: 7200 }]
}

test "a malformed pattern is refused with the reason" {
  (text, reason) = each(
    ("", "expected a kind of event"),
    ("a THEN", "expected a kind of event"),
    ("a b", "'b' is out of place"),
    ("a WITHIN 5s", "'WITHIN' is out of place"),
    ("a THEN b", "expected WITHIN after b"),
    ("a THEN b WITHIN", "expected a time limit"),
    ("a THEN b WITHIN 5", "'5' isn't a time limit, such as 90s, 5m, 2h or 7d"),
    ("a THEN NO b WITHIN 5s THEN c WITHIN 5s", "only the last step can have NO"),
    ("NO a", "'NO' isn't a name, which has only a-z, 0-9, _, - and ."),
    ("a UNLESS b", "'UNLESS' is out of place"),
    ("a THEN b WITHIN 5s UNLESS", "expected a kind of event"),
    ("a x=$depot THEN b x=$depto WITHIN 5s", "$depot appears only once"),
    ("a x!=$d THEN b x=$d WITHIN 5s", "$d isn't set by an earlier step"),
    ("a THEN NO b x=$d y=$d WITHIN 5s", "$d isn't set by an earlier step"),
    ("a THEN b x=$d WITHIN 5s UNLESS c x=$d", "$d isn't set by an earlier step"),
    ("a x=$ y=$", "'' isn't a name, which has only a-z, 0-9, _, - and ."),
    ("a x=", "'x=' has no value"),
    (
      "a THEN b WITHIN 5s UNLESS c x==1",
      "'x==1' has an extra =, since a value can't begin with one",
    ),
    ("a x!!=1", "'x!' isn't a name, which has only a-z, 0-9, _, - and ."),
  )
  expect parsed(text) fails SyntaxError { reason: given } and given == reason
}

test "a pattern has up to 16 steps" {
  expect parsed("a" + " THEN a WITHIN 1s".repeat(15)).later.size == 15
  expect parsed("a" + " THEN a WITHIN 1s".repeat(16)) fails SyntaxError { .. }
}
