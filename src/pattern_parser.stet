// Reads a pattern.
//
//     pattern   = filter { "THEN" step } [ "THEN" "NO" step ]
//     step      = filter "WITHIN" duration { "UNLESS" filter }
//     filter    = kind { condition }
//     condition = field ( "=" | "!=" ) ( value | "$" name )
//
// A variable stands for the field that it first appears with, so a pattern has none once it's read.
import ./patterns { Condition, Filter, Operand, Pattern, Step }
import ./syntax { SyntaxError }

const max_steps = 16

type Variable { step: Size, field: Text, is_compared: Bool = false }

type Parser {
  words: [Str],
  at: Size = 0,
  step_index: Size = 0,
  variables: Map<Text, Variable> = Map(),
}

pub fn parse(words: [Str]) -> Pattern {
  var parser = Parser { words }
  first = parser.filter(happens: true)
  var later = List<Step>(), ends_missing = false
  while parser.accept("THEN") {
    if ends_missing {
      fail SyntaxError { reason: "only the last step can have NO" }
    }

    ends_missing = parser.accept("NO")
    later.push(parser.step(happens: not ends_missing))
  }

  if words.get(parser.at) is some(word) { fail SyntaxError { reason: "'{word}' is out of place" } }
  if later.size >= max_steps {
    fail SyntaxError { reason: "a pattern has at most {max_steps} steps" }
  }

  // A misspelled variable would otherwise agree with anything.
  for name, variable in parser.variables {
    if not variable.is_compared { fail SyntaxError { reason: "${name} appears only once" } }
  }

  Pattern { first, later, ends_missing }
}

// Moves past the next word if it's this keyword.
fn Parser.accept(edit self, keyword: Str) -> Bool {
  if @words.get(@at) != keyword { return false }
  @at += 1
  true
}

fn Parser.next(edit self, description: Str) -> Text {
  word = @words.get(@at) else fail SyntaxError { reason: "expected {description}" }
  @at += 1
  word
}

fn Parser.step(edit self, happens: Bool) -> Step {
  @step_index += 1
  wanted = @filter(happens)
  if not @accept("WITHIN") {
    fail SyntaxError { reason: "expected WITHIN after {wanted.kind}" }
  }

  limit = syntax.parse_duration(@next("a time limit"))
  var forbidden = List<Filter>()
  while @accept("UNLESS") { forbidden.push(@filter(happens: false)) }

  Step { wanted, limit, forbidden }
}

// `happens` is false after NO or UNLESS, where a match has no event to take values from.
fn Parser.filter(edit self, happens: Bool) -> Filter {
  kind = syntax.parse_name(@next("a kind of event"))
  var conditions = List<Condition>()
  while @words.get(@at) is some(word) and word.has('=') { conditions.push(@condition(happens)) }

  Filter { kind, conditions }
}

fn Parser.condition(edit self, happens: Bool) -> Condition {
  word = @next("a condition")
  (left, right) = word.cut('=')
  value = right else ""
  if value.is_empty() { fail SyntaxError { reason: "'{word}' has no value" } }
  if value.starts_with("=") {
    fail SyntaxError { reason: "'{word}' has an extra =, since a value can't begin with one" }
  }

  field = syntax.parse_name(left.trim_suffix("!"))
  is_equal = not left.ends_with("!")
  name = value.strip_prefix("$") else return Condition { field, is_equal, operand: :literal(value) }
  if happens and is_equal and not @variables.has(name) {
    // Comparing the field with itself then requires only that the event has it.
    @variables[syntax.parse_name(name)] = Variable { step: @step_index, field }
    return Condition { field, is_equal, operand: :own_field(field) }
  }

  Condition { field, is_equal, operand: @compare_with(name, happens) }
}

fn Parser.compare_with(edit self, name: Str, happens: Bool) -> Operand {
  edit variable = @variables.get(name) else fail not_set(name)
  variable.is_compared = true
  if variable.step < @step_index { return :earlier_field(variable.step, variable.field) }
  if not happens { fail not_set(name) }
  :own_field(variable.field)
}

fn not_set(name: Str) -> SyntaxError {
  SyntaxError { reason: "${name} isn't set by an earlier step" }
}
