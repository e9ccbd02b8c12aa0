// The sequences that subscribers ask for, and what it means for an event to fit a step.
import ./events { Event, Scan }
import ./syntax { Seconds }

// It has nothing that's left over from an operator or a variable, such as the second = of x==1.
// That would hardly ever equal a field, so a step that happened would be reported missing.
pub type Value = Text where not it.starts_with("=") and not it.starts_with("$")

// What a field is compared with.
pub type Operand =
  | literal(Value)
  | own_field(Text)  // a field of the same event
  | earlier_field(step: Size, field: Text)

// An event that lacks the field meets no condition on it, whichever the comparison is.
pub data Condition { field: Text, is_equal: Bool, operand: Operand }

// Describes an event.
pub data Filter { kind: Text, conditions: List<Condition> }

// A step after the first. Its time limit counts from the event before it, and a forbidden event
// ends a partial match that's waiting for this step.
pub data Step { wanted: Filter, limit: Seconds, forbidden: List<Filter> = [] }

// If `ends_missing` is set, the pattern matches when its last step doesn't happen in time.
pub data Pattern { first: Filter, later: List<Step>, ends_missing: Bool }
  where not (ends_missing and later.is_empty())

// Whether an event of this kind could make any difference to a partial match.
pub fn Pattern.watches(self, kind: Str) -> Bool {
  @later.any(step => step.wanted.kind == kind or step.forbidden.any(filter => filter.kind == kind))
}

// `earlier` has an event for each step before the one that this filter belongs to.
pub fn Filter.fits(self, scan: Scan, earlier: [Frozen<Event>]) -> Bool {
  claim result
    == (scan.kind == @kind
      and every condition in @conditions { is_shown_by(condition, scan, earlier) })

  scan.kind == @kind and @conditions.all(condition => condition.is_met(scan, earlier))
}

fn Condition.is_met(self, scan: Scan, earlier: [Frozen<Event>]) -> Bool {
  claim result == is_shown_by(self, scan, earlier)

  actual = scan.field(@field) else return false
  other: Str? = match @operand {
    :literal(value) => value
    :own_field(field) => scan.field(field)
    :earlier_field(step, field) => earlier.get(step)?.scan.field(field)
  }

  other is some(value) and (actual == value) == @is_equal
}

// **Fields agree.** The events really have the values that the condition compares.
spec fn is_shown_by(condition: Condition, scan: Scan, earlier: [Frozen<Event>]) -> Bool {
  any field in scan.fields {
    field.name == condition.field and match condition.operand {
      :literal(value) => (field.value == value) == condition.is_equal
      :own_field(name) => compares(field.value, condition.is_equal, scan, name)
      :earlier_field(step, name) =>
        step < earlier.size and compares(field.value, condition.is_equal, earlier[step].scan, name)
    }
  }
}

spec fn compares(value: Str, is_equal: Bool, scan: Scan, name: Str) -> Bool {
  any other in scan.fields { other.name == name and (value == other.value) == is_equal }
}
