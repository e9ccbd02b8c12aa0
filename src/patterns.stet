// The sequences that subscribers ask for, and what it means for an event to fit a step.
import ./events { Scan }
import ./syntax { Seconds }

// An event that lacks the field meets no condition on it, whichever the comparison is.
pub data Condition { field: Text, is_equal: Bool, value: Text }

// Describes an event.
pub data Filter { kind: Text, conditions: List<Condition> }

// A step after the first. Its time limit counts from the event before it, and a forbidden event
// ends a partial match that's waiting for this step.
pub data Step { wanted: Filter, limit: Seconds, forbidden: List<Filter> = [] }

// If `ends_missing` is set, the pattern matches when its last step doesn't happen in time.
pub data Pattern { first: Filter, later: List<Step>, ends_missing: Bool }
  where not (ends_missing and later.is_empty())

pub fn Filter.fits(self, scan: Scan) -> Bool {
  scan.kind == @kind and @conditions.all(condition => condition.is_met(scan))
}

fn Condition.is_met(self, scan: Scan) -> Bool {
  actual = scan.field(@field) else return false
  (actual == @value) == @is_equal
}
