// Reads a pattern.
//
//     pattern   = filter { "THEN" step } [ "THEN" "NO" step ]
//     step      = filter "WITHIN" duration { "UNLESS" filter }
//     filter    = kind { condition }
//     condition = field ( "=" | "!=" ) value
import ./patterns { Condition, Filter, Pattern, Step }
import ./syntax { SyntaxError }

const max_steps = 16

type Parser { words: [Str], at: Size = 0 }

pub fn parse(words: [Str]) -> Pattern {
  var parser = Parser { words }
  first = parser.filter()
  var later = List<Step>(), ends_missing = false
  while parser.accept("THEN") {
    if ends_missing {
      fail SyntaxError { reason: "only the last step can have NO" }
    }

    ends_missing = parser.accept("NO")
    later.push(parser.step())
  }

  if words.get(parser.at) is some(word) { fail SyntaxError { reason: "'{word}' is out of place" } }
  if later.size >= max_steps {
    fail SyntaxError { reason: "a pattern has at most {max_steps} steps" }
  }

  Pattern { first, later, ends_missing }
}

// Moves past the next word if it's this keyword.
fn Parser.accept(edit self, keyword: Str) -> Bool {
  if @words.get(@at) != keyword { return false }
  @at += 1
  true
}

fn Parser.next(edit self, description: Str) -> Text {
  word = @words.get(@at) else fail SyntaxError { reason: "expected {description}" }
  @at += 1
  word
}

fn Parser.step(edit self) -> Step {
  wanted = @filter()
  if not @accept("WITHIN") {
    fail SyntaxError { reason: "expected WITHIN after {wanted.kind}" }
  }

  limit = syntax.parse_duration(@next("a time limit"))
  var forbidden = List<Filter>()
  while @accept("UNLESS") { forbidden.push(@filter()) }

  Step { wanted, limit, forbidden }
}

fn Parser.filter(edit self) -> Filter {
  kind = syntax.parse_name(@next("a kind of event"))
  var conditions = List<Condition>()
  while @words.get(@at) is some(word) and word.has('=') { conditions.push(@condition()) }

  Filter { kind, conditions }
}

fn Parser.condition(edit self) -> Condition {
  word = @next("a condition")
  (left, right) = word.cut('=')
  value = right else ""
  if value.is_empty() { fail SyntaxError { reason: "'{word}' has no value" } }
  Condition {
    field: syntax.parse_name(left.trim_suffix("!")),
    is_equal: not left.ends_with("!"),
    value,
  }
}
