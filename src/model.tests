// A slow, plain version of the broker, which shares no code with it. It keeps no partial matches.
// It looks ahead from each event through the whole history to see what becomes of it.
import random

// A value that begins with "$" is a variable.
type Test { field: Text, is_equal: Bool, value: Text }
type Shape { kind: Text, tests: List<Test> }
type Stage { shape: Shape, seconds: Int, is_missing: Bool, unless: List<Shape> }
type Sighting { id: Int, time: Int, parcel: Text, kind: Text, fields: Map<Text, Text> }

// The numbers of a kept subscription's notices that were last acknowledged, and last sent.
type Numbers { acknowledged: Int = 0, sent_here: Int = 0, sent_anywhere: Int = 0 }

type Subscription {
  connection: Text,  // This is empty for a kept one that isn't attached.
  name: Text,
  limits: List<(Int, Int)>,  // each one that it's been given, after the time at which it was
  stages: List<Stage>,
  began_at: Int,
  told_at: Int,  // It has been sent the news from before this time.
  kept: Numbers?,
}

pub type Model {
  clock: Int = 0,
  accepted: List<Sighting> = [],
  subscriptions: List<Subscription> = [],
  unread: Map<Text, Text> = Map(),  // what each connection has been sent of kept ones
}

pub fn Model.new() -> Model { Model {} }

// ## Random patterns and events, from so few values that they often meet

fn pick(edit rng: random.Rng, choices: [Str]) -> Text { choices[rng.below(choices.size)] }

// It may compare fields with the `known` variables. If it `can_set` others, they're added.
fn random_shape(edit rng: random.Rng, edit known: List<Text>, can_set: Bool) -> Shape {
  var tests = List<Test>()
  for _ in 0..[0, 0, 1, 1, 1, 2][rng.below(6)] {
    field = pick(edit rng, ["x", "y"])
    value = pick(edit rng, ["1", "2", "$u", "$u", "$v", "$v"])
    if not value.starts_with("$") or known.has(value) {
      tests.push(Test { field, is_equal: rng.below(3) > 0, value })
    } else if can_set {
      known.push(value)
      tests.push(Test { field, is_equal: true, value })
    }
  }

  Shape { kind: pick(edit rng, ["a", "b"]), tests }
}

fn draw_stages(edit rng: random.Rng, count: Int) -> List<Stage> {
  var stages = List<Stage>(), known = List<Text>()
  for at in 0..count {
    var unless = List<Shape>()
    while at > 0 and rng.below(4) == 0 {
      unless.push(random_shape(edit rng, edit known, can_set: false))
    }

    is_missing = at > 0 and at == count - 1 and rng.below(2) == 0
    shape = random_shape(edit rng, edit known, can_set: not is_missing)
    stages.push(Stage { shape, seconds: rng.below(8), is_missing, unless })
  }

  stages
}

// No variable appears just once, since the broker refuses such a pattern.
fn random_stages(edit rng: random.Rng) -> List<Stage> {
  count = 1 + rng.below(4)
  variable_count = min(rng.below(3), count)
  loop {
    stages = draw_stages(edit rng, count)
    tests = stages.flat_map(stage => stage.unless + [stage.shape]).flat_map(shape => shape.tests)
    appearances = ["$u", "$v"].map(name => tests.count(each => each.value == name))
    if not appearances.has(1) and appearances.count(each => each > 1) == variable_count {
      return stages
    }
  }
}

fn Shape.text(self) -> Text {
  var text = copy @kind
  for each in @tests {
    text.add(" {each.field}{if each.is_equal { "=" } else { "!=" }}{each.value}")
  }

  text
}

fn Subscription.limit_at(self, time: Int) -> Int {
  @limits.last_where(each => each.0 <= time)?.1 else panic("it hadn't begun")
}

fn Subscription.command(self) -> Text {
  verb = if @kept is none { "SUBSCRIBE" } else { "KEEP" }
  var text = "{verb} {@name} LIMIT {@limit_at(@began_at)} {@stages[0].shape.text()}"
  for stage in @stages[1..] {
    text.add(if stage.is_missing { " THEN NO " } else { " THEN " })
    text.add("{stage.shape.text()} WITHIN {stage.seconds}s")
    for shape in stage.unless { text.add(" UNLESS {shape.text()}") }
  }

  text
}

fn Sighting.text(self) -> Text {
  fields = @fields.map((name, value) => " {name}={value}").join("")
  "{@time} {@parcel} {@kind}{fields}"
}

// ## Commands

// Returns a line for the connection to send, and its reply with all the news that comes first.
pub fn Model.random_command(edit self, connection: Str, edit rng: random.Rng) -> (Text, Text) {
  news = @take_news(connection)
  name = pick(edit rng, ["r", "s", "t"])
  (line, reply) = match rng.below(33) {
    0..=2 => @subscribe(connection, name, [1, 2, 4, 100][rng.below(4)], edit rng)
    3 => ("UNSUBSCRIBE {name}", @unsubscribe(connection, name))
    4..=6 => @set_limit(connection, name, edit rng)
    else => @random_feed_command(edit rng)
  }

  ("{line}\n", "{news}{reply}\n")
}

// The same, but it may also be a command about kept subscriptions.
pub fn Model.random_kept_command(edit self, connection: Str, edit rng: random.Rng) -> (Text, Text) {
  if rng.below(4) > 0 { return @random_command(connection, edit rng) }

  news = @take_news(connection)
  name = pick(edit rng, ["k", "l", "r"])
  numbers = @subscriptions.first_where(each => each.is_kept_as(name))?.kept else Numbers {}
  spread = numbers.sent_anywhere - numbers.acknowledged
  number = if rng.below(4) == 0 {
    rng.below(numbers.sent_anywhere + 3)
  } else {
    numbers.acknowledged + rng.below(spread + 1)
  }

  (line, reply) = match rng.below(15) {
    0..=2 => @subscribe(connection, name, [1, 2, 100][rng.below(3)], edit rng, kept: Numbers {})
    3..=6 => ("RESUME {name} {number}", @resume(connection, name, number))
    7..=10 => ("ACK {name} {number}", @acknowledge(connection, name, number))
    11..=13 => @set_limit(connection, name, edit rng)
    else => (
      "KEPT",
      "OK"
        + @subscriptions.filter(each => each.kept is not none).map(each => " {each.name}").join(""),
    )
  }

  ("{line}\n", "{news}{reply}\n")
}

// Subscribes, and then publishes so many events in a few seconds that a parcel often reaches its
// limit. Call it on a new model.
pub fn Model.random_crowd(edit self, connection: Str, edit rng: random.Rng) -> (Text, Text) {
  var exchanges = List<(Text, Text)>()
  for (name, limit) in [("r", 100), ("s", 150), ("t", 1000)] {
    exchanges.push(@subscribe(connection, name, limit, edit rng))
  }

  usual_kind = pick(edit rng, ["a", "b"])
  for id in 1..=400 {
    kind = if rng.below(50) == 0 { pick(edit rng, ["a", "b"]) } else { usual_kind }
    var fields = Map<Text, Text>()
    for name in ["x", "y"] { fields[name] = pick(edit rng, ["1", "2"]) }

    fields["z"] = "{id}"
    parcel = pick(edit rng, ["P1", "P1", "P2"])
    sighting = Sighting { id, time: rng.below(4), parcel, kind, fields }
    exchanges.push(("EVENT {sighting.text()}", "OK {id}"))
    @accepted.push(sighting)
  }

  @clock = 4
  exchanges.push(("CLOCK 4", "OK 4"))
  (exchanges.map(each => "{each.0}\n").join(""), exchanges.map(each => "{each.1}\n").join(""))
}

pub fn Model.sync(edit self, connection: Str) -> (Text, Text) {
  ("SYNC\n", "{@take_news(connection)}OK {@clock}\n")
}

// Ends the connection's subscriptions, which shows how many partial matches each had.
pub fn Model.leave(edit self, connection: Str) -> (Text, Text) {
  var lines = "", replies = @take_news(connection)
  for name in ["k", "l", "r", "s", "t"] {
    lines.add("UNSUBSCRIBE {name}\n")
    replies.add("{@unsubscribe(connection, name)}\n")
  }

  (lines, replies)
}

// The connection closes without a word.
pub fn Model.disconnect(edit self, connection: Str) {
  _ = @take_news(connection)
  for edit each in @subscriptions {
    if each.connection == connection and each.kept is not none { each.connection = "" }
  }

  @subscriptions.retain(each => each.connection != connection)
}

fn Model.find(self, connection: Str, name: Str) -> Size? {
  @subscriptions.find_where(each => each.connection == connection and each.name == name)
}

fn Model.subscribe(
  edit self,
  connection: Str,
  name: Str,
  limit: Int,
  edit rng: random.Rng,
  kept: Numbers? = none,
) -> (Text, Text) {
  stages = random_stages(edit rng)
  limits = [(@clock, limit)]
  added = Subscription { connection, name, limits, stages, began_at: @clock, told_at: @clock, kept }
  if @find(connection, name) is not none
      or (kept is not none and @subscriptions.any(each => each.is_kept_as(name))) {
    return (added.command(), "ERR name-taken")
  }

  @subscriptions.push(added)
  @subscriptions.sort_by(each => each.name[..])
  (added.command(), "OK {@clock}")
}

fn Subscription.is_kept_as(self, name: Str) -> Bool { @kept is not none and @name == name }

fn Numbers.acknowledge(edit self, number: Int) -> Text {
  if number < @acknowledged or number > @sent_anywhere { return "ERR number {@acknowledged}" }
  @acknowledged = number
  "OK {number}"
}

fn Model.acknowledge(edit self, connection: Str, name: Str, number: Int) -> Text {
  at = @find(connection, name) else return "ERR unknown-name"
  edit numbers = @subscriptions[at].kept else return "ERR unknown-name"
  numbers.acknowledge(number)
}

fn Model.resume(edit self, connection: Str, name: Str, number: Int) -> Text {
  at = @subscriptions.find_where(each => each.is_kept_as(name)) else return "ERR unknown-name"
  if @find(connection, name) is some(own) and own != at { return "ERR name-taken" }

  edit resumed = @subscriptions[at]
  edit numbers = resumed.kept else panic("it was found to be kept")
  reply = numbers.acknowledge(number)
  if reply.starts_with("ERR") { return reply }

  numbers.sent_here = number
  if resumed.connection != connection {
    @unread.get_or_insert(resumed.connection, "").add("DETACHED {name}\n")
  }

  resumed.connection = connection
  reply
}

fn Model.unsubscribe(edit self, connection: Str, name: Str) -> Text {
  ended = @subscriptions.remove(@find(connection, name) else return "ERR unknown-name")
  "OK {@partial_count(ended)}"
}

fn Model.partial_count(self, subscription: Subscription) -> Int {
  subscription.fates(@accepted, @clock).count(fate => fate.order.0 > @clock)
}

fn Model.set_limit(edit self, connection: Str, name: Str, edit rng: random.Rng) -> (Text, Text) {
  limit = [1, 1, 2, 3, 100][rng.below(5)]
  line = "LIMIT {name} {limit}"
  at = @find(connection, name) else return (line, "ERR unknown-name")
  count = @partial_count(@subscriptions[at])
  if count > limit { return (line, "ERR too-low {count}") }

  @subscriptions[at].limits.push((@clock, limit))
  (line, "OK {@clock}")
}

fn Model.random_feed_command(edit self, edit rng: random.Rng) -> (Text, Text) {
  thirty_days = 2_592_000
  distance = if rng.below(20) == 0 { thirty_days + rng.below(3) } else { rng.below(7) }
  time = max(@clock + distance - 1, 0)
  is_ahead = @clock != 0 and time - @clock > thirty_days
  (late, ahead) = ("ERR late {@clock}", "ERR ahead {@clock}")
  if rng.below(10) == 0 {
    if time < @clock { return ("CLOCK {time}", late) }
    if is_ahead { return ("CLOCK {time}", ahead) }
    @clock = time
    return ("CLOCK {time}", "OK {time}")
  }

  var fields = Map<Text, Text>()
  for name in ["x", "y"] {
    if rng.below(5) > 0 { fields[name] = pick(edit rng, ["1", "2"]) }
  }

  (parcel, kind) = (pick(edit rng, ["P1", "P2"]), pick(edit rng, ["a", "b"]))
  sighting = Sighting { id: @accepted.size + 1, time, parcel, kind, fields }
  line = "EVENT {sighting.text()}"
  if time < @clock { return (line, late) }
  if @accepted.first_where(each => each.text() == sighting.text()) is some(original) {
    return (line, "OK {original.id}")
  }

  if is_ahead { return (line, ahead) }
  @accepted.push(sighting)
  (line, "OK {sighting.id}")
}

// ## What a subscriber should be sent

// Returns the variables with any that the sighting sets, or none if it doesn't have this shape.
fn Shape.bind(self, sighting: Sighting, take variables: Map<Text, Text>) -> Map<Text, Text>? {
  if sighting.kind != @kind { return none }
  for each in @tests {
    actual = try sighting.fields.get(each.field)
    if each.value.starts_with("$") and not variables.has(each.value) {
      variables[each.value] = actual
    }

    if (actual == (variables.get(each.value) else each.value)) != each.is_equal { return none }
  }

  variables
}

fn Shape.describes(self, sighting: Sighting, variables: Map<Text, Text>) -> Bool {
  @bind(sighting, variables) is not none
}

// `order` is the time at which it's settled, the id of the event that settles it, or 0 if a
// deadline does, and the time and id of the event that started it.
type Fate { parcel: Text, order: (Int, Int, Int, Int), news: Text }

fn Subscription.fate(self, history: [Sighting], start: Size) -> Fate {
  first = history[start]
  parcel = first.parcel
  var at = start, lines = List<Text>(), variables = Map<Text, Text>()
  for index, stage in @stages {
    if index > 0 {
      deadline = history[at].time + stage.seconds
      found = history[at + 1..].find_where(
        each => each.parcel == parcel
          and each.time <= deadline
          and (stage.unless + [stage.shape]).any(shape => shape.describes(each, variables))
      )
      distance = found else {
        news = @report(parcel, lines + ["MISSING {stage.shape.kind} {deadline}\n"])
        order = (deadline + 1, 0, first.time, first.id)
        return Fate { parcel, order, news: if stage.is_missing { news } else { "" } }
      }

      at += 1 + distance
      if stage.is_missing or stage.unless.any(shape => shape.describes(history[at], variables)) {
        order = (history[at].time, history[at].id, first.time, first.id)
        return Fate { parcel, order, news: "" }
      }
    }

    lines.push("SEEN {history[at].id} {history[at].text()}\n")
    variables = stage.shape.bind(history[at], variables) else panic("it was found to fit")
  }

  order = (history[at].time, history[at].id, first.time, first.id)
  Fate { parcel, order, news: @report(parcel, lines) }
}

fn Subscription.report(self, parcel: Str, lines: [Text]) -> Text {
  "MATCH {@name} {parcel} {lines.size}\n{lines.join("")}"
}

// What becomes of each event that fits the first step. A fate that's due after `clock` isn't
// settled, so it's a partial match.
fn Subscription.fates(self, accepted: [Sighting], clock: Int) -> List<Fate> {
  history = accepted.filter(each => @began_at <= each.time < clock).sorted_by(each => each.time)
  var fates = List<Fate>(), abandoned = 0
  for at, each in history {
    if not @stages[0].shape.describes(each, Map()) { continue }
    now = (each.time, each.id, each.time, each.id)
    waiting = fates.count(fate => fate.order > now)
    waiting_for_parcel = fates.count(fate => fate.order > now and fate.parcel == each.parcel)
    if waiting < @limit_at(each.time) and waiting_for_parcel < 100 {
      fates.push(@fate(history, at))
    } else {
      abandoned += 1
      news = "ABANDONED {@name} {abandoned} {each.id} {each.text()}\n"
      fates.push(Fate { parcel: each.parcel, order: now, news })
    }
  }

  fates.sorted_by(fate => fate.order)
}

// Sends each attached subscription's notices, whether or not its connection is reading yet.
fn Model.send_kept_notices(edit self) {
  for edit each in @subscriptions {
    if each.kept is none or each.connection == "" { continue }
    due = each.fates(@accepted, @clock).filter(fate => fate.order.0 <= @clock and fate.news != "")
    edit numbers = each.kept else panic("it's kept")
    for at in numbers.sent_here..due.size {
      @unread.get_or_insert(each.connection, "").add("NOTICE {each.name} {at + 1}\n{due[at].news}")
    }

    numbers.sent_here = due.size
    numbers.sent_anywhere = due.size
  }
}

// The notices that the connection hasn't had yet, one subscription after another.
fn Model.take_news(edit self, connection: Str) -> Text {
  @send_kept_notices()
  var news = @unread.swap_remove(connection) else ""
  for edit each in @subscriptions {
    if each.connection != connection or each.kept is not none or each.told_at == @clock { continue }
    told = each.fates(@accepted, each.told_at).count(fate => fate.order.0 <= each.told_at)
    settled = each.fates(@accepted, @clock).filter(fate => fate.order.0 <= @clock)
    for fate in settled[told..] { news.add(fate.news) }

    each.told_at = @clock
  }

  news
}

// Different subscriptions' notices may be interleaved in any order. This puts those between two
// replies in the model's order, and leaves each subscription's own order as it was.
pub fn grouped_by_subscription(received: Str) -> Text {
  var notices = List<(Text, Text)>(), grouped = "", follows_number = false
  for line in received.lines() {
    words = line.words().list()
    match words[0] {
      "MATCH" | "ABANDONED" if follows_number => notices[notices.size - 1].1.add("{line}\n")
      "MATCH" | "ABANDONED" | "NOTICE" | "DETACHED" => notices.push((words[1], "{line}\n"))
      "SEEN" | "MISSING" => notices[notices.size - 1].1.add("{line}\n")
      else => {
        for (_, text) in notices.sorted_by(notice => notice.0[..]) { grouped.add(text) }

        notices.clear()
        grouped.add("{line}\n")
      }
    }

    follows_number = words[0] == "NOTICE"
  }

  expect notices == []
  grouped
}
