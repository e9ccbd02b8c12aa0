import ./pattern_parser

fn matcher_for(pattern: Str, limit: Size = 100) -> Matcher {
  Matcher(pattern_parser.parse(pattern.words().list()), limit)
}

// A line is an event, or just a time to move the clock to. An event's id is its line's number.
fn Matcher.play(edit self, lines: [Str], edit tally: Tally) -> List<Notice> {
  var notices = List<Notice>()
  for index, line in lines {
    words = line.words().list()
    time = words[0].to_int() else panic("no time")
    while @expire_next(time, edit tally) is some(expiry) {
      if expiry is :reported(notice) { notices.push(notice) }
    }

    if words.size > 1 {
      event = Frozen.of(Event { id: index + 1, scan: Frozen.of(events.parse_scan(words)) })
      notices.append(@observe(event, edit tally))
    }
  }

  notices
}

// Describes a match by its events' ids.
fn Notice.summary(self) -> Text {
  match self {
    :matched(_, trail) => ids(trail)
    :missing(_, trail) => "{ids(trail)} missing at {trail.deadline()}"
    :abandoned(total, event) => "{event.id} abandoned, {total} in all"
  }
}

fn ids(trail: Trail) -> Text { trail.events.map(event => "{event.id}").join(" ") }

fn found(pattern: Str, lines: [Str], limit: Size = 100) -> List<Text> {
  var matcher = matcher_for(pattern, limit), tally = Tally()
  matcher.play(lines, edit tally).map(notice => notice.summary())
}

const trip = "loaded THEN unloaded WITHIN 10s"

test "a pattern of one step matches each event that fits" {
  expect found("loaded", ["1 P1 loaded", "2 P1 unloaded", "3 P2 loaded"]) == ["1", "3"]
}

test "steps have to come in order, and other events may come between them" {
  expect found(trip, ["1 P1 unloaded", "1 P1 loaded"]) == []
  expect found(trip, ["1 P1 loaded", "1 P1 weighed", "1 P1 unloaded", "2 P1 unloaded"]) == ["1 3"]
}

test "each parcel is matched by itself" {
  expect found(trip, ["1 P1 loaded", "2 P2 unloaded"]) == []
  expect found(trip, ["1 P1 loaded", "2 P2 loaded", "3 P2 unloaded", "4 P1 unloaded"])
    == ["2 3", "1 4"]
}

test "a step is in time up to its deadline, which counts from the step before" {
  pattern = "a THEN b WITHIN 10s THEN c WITHIN 5s"
  expect found(pattern, ["0 P1 a", "10 P1 b", "15 P1 c"]) == ["1 2 3"]
  expect found(pattern, ["0 P1 a", "11 P1 b", "12 P1 c"]) == []
  expect found(pattern, ["0 P1 a", "1 P1 b", "7 P1 c"]) == []
}

test "an event can end one match and start the next, but isn't two steps of one" {
  expect found("a THEN a WITHIN 9s", ["1 P1 a", "2 P1 a", "3 P1 a"]) == ["1 2", "2 3"]
}

test "nothing is kept for a parcel once its partial matches have ended" {
  var matcher = matcher_for(trip), tally = Tally()
  _ = matcher.play(["1 P1 loaded", "2 P2 loaded", "3 P2 loaded", "4 P1 unloaded", "14"], edit tally)
  expect matcher.partial_count() == 0 and matcher.by_parcel.is_empty()
}

// ## Missing steps

const lost = "loaded THEN NO unloaded WITHIN 10s"

test "a missing step is reported after its deadline, and only once" {
  expect found(lost, ["1 P1 loaded", "11"]) == []
  expect found(lost, ["1 P1 loaded", "12", "12", "13", "999"]) == ["1 missing at 11"]
}

test "a step isn't missing if it happens by its deadline, to the same parcel" {
  expect found(lost, ["1 P1 loaded", "11 P1 unloaded", "99"]) == []
  expect found(lost, ["1 P1 loaded", "12 P1 unloaded"]) == ["1 missing at 11"]
  expect found(lost, ["1 P1 loaded", "2 P2 unloaded", "99"]) == ["1 missing at 11"]
}

test "only the last step is reported missing, in order of deadline" {
  lines = ["0 P1 a", "0 P2 a", "0 P3 a", "1 P3 b", "2 P2 b", "99"]
  expect found("a THEN b WITHIN 5s THEN NO c WITHIN 1s", lines)
    == ["3 4 missing at 2", "2 5 missing at 3"]
}

test "a deadline beyond the last possible time never passes" {
  expect found(lost, ["253402300798 P1 loaded", "253402300799"]) == []
}

// ## Forbidden events

test "a forbidden event ends its parcel's partial match, while that waits for its step" {
  pattern = "a THEN b WITHIN 9s UNLESS x UNLESS y size=big THEN c WITHIN 9s"
  expect found(pattern, ["1 P1 a", each("2 P1 x", "2 P1 y size=big"), "3 P1 b", "4 P1 c"]) == []
  expect found(pattern, ["1 P1 a", each("2 P2 x", "2 P1 y size=small"), "3 P1 b", "4 P1 c"])
    == ["1 3 4"]
  expect found(pattern, ["1 P1 x", "1 P1 a", "2 P1 b", "3 P1 x", "4 P1 c"]) == ["2 3 5"]
}

test "a forbidden event excuses a missing step only up to the deadline" {
  pattern = "{lost} UNLESS canceled"
  expect found(pattern, ["1 P1 loaded", "11 P1 canceled", "99"]) == []
  expect found(pattern, ["1 P1 loaded", "12 P1 canceled"]) == ["1 missing at 11"]
}

test "an event that's both the step and forbidden is forbidden" {
  expect found("{trip} UNLESS unloaded wet=yes", [
    "1 P1 loaded",
    "2 P1 unloaded wet=yes",
    "3 P1 unloaded",
  ]) == []
}

test "an event that ends one partial match can start another" {
  expect found("{trip} UNLESS loaded", ["1 P1 loaded", "2 P1 loaded", "3 P1 unloaded"]) == ["2 3"]
}

// ## Fields that agree

test "a parcel that returns to the same depot matches, and one that moves on doesn't" {
  pattern = "arrived depot=$d THEN arrived depot=$d WITHIN 1d"
  lines = [
    "1 P1 arrived depot=oslo",
    "2 P1 arrived depot=bergen",
    "3 P2 arrived depot=bergen",
    "4 P1 arrived depot=oslo",
  ]
  expect found(pattern, lines) == ["1 4"]
}

test "a variable can tie different fields of any two steps, or keep them apart" {
  pattern = "a THEN b to=$d WITHIN 9s THEN c at!=$d WITHIN 9s THEN d at=$d WITHIN 9s"
  lines = ["1 P1 a to=y", "2 P1 b to=x", "3 P1 c at=x", "4 P1 c at=y", "5 P1 d at=y", "6 P1 d at=x"]
  expect found(pattern, lines) == ["1 2 4 6"]
}

test "missing steps and forbidden events can use variables" {
  pattern = "loaded truck=$t THEN NO unloaded truck=$t WITHIN 10s UNLESS moved from=$t"
  (line, matches) = each(
    ("2 P1 unloaded truck=7", 0),
    ("2 P1 unloaded truck=8", 1),
    ("2 P1 unloaded", 1),
    ("2 P1 moved from=7", 0),
    ("2 P1 moved from=8", 1),
  )
  expect found(pattern, ["1 P1 loaded truck=7", line, "99"]).size == matches
}

test "an event that lacks a variable's field doesn't start a match" {
  expect found("loaded truck=$t THEN NO unloaded truck=$t WITHIN 1s", ["1 P1 loaded", "99"]) == []
}

// ## The limit

test "at the limit, each new partial match is abandoned and counted, and the old ones go on" {
  lines = ["1 P1 loaded", "2 P2 loaded", "3 P3 loaded", "3 P3 weighed", "4 P1 loaded", "99"]
  expect found(lost, lines, limit: 2)
    == ["3 abandoned, 1 in all", "5 abandoned, 2 in all", "1 missing at 11", "2 missing at 12"]
}

test "a partial match that ends makes room, even for the event that ends it" {
  expect found(trip, ["1 P1 loaded", "12 P2 loaded", "13 P2 unloaded"], limit: 1) == ["2 3"]
  expect found("a THEN a WITHIN 9s", ["1 P1 a", "2 P1 a", "3 P1 a"], limit: 1) == ["1 2", "2 3"]
}

// ## What's kept

type Kind = a | b | c | x
data Sighting { kind: Kind, is_later: Bool, is_first_parcel: Bool }

test "a tally has just the partial matches that remain, and each of their events once" (
  sightings: List<Sighting>,
) {
  var lines = List<Text>(), time = 0
  for at, each in sightings {
    time += Int(each.is_later)
    lines.push("{time} P{Int(each.is_first_parcel)} {each.kind.name} note={"x".repeat(at + 1)}")
  }

  var tally = Tally(), partial_count = 0, sizes = Map<Int, Int>()
  for pattern in ["a THEN b WITHIN 3s UNLESS x THEN c WITHIN 2s", "a THEN NO c WITHIN 1s", "b"] {
    var matcher = matcher_for(pattern, limit: 3)
    _ = matcher.play(lines.map(line => line[..]), edit tally)
    partial_count += matcher.partial_count()
    for _, trail in matcher.partials.trails {
      for event in trail.events { sizes[event.id] = event.scan.size }
    }

    expect tally.size == 300 * partial_count + sizes.values().sum()
  }
}
