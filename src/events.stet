// What scanners report, and how it's written.
import ./syntax { Seconds, SyntaxError }
import ./turns { Turn }

const max_fields = 32

// Roughly how many bytes of memory these take, apart from their text.
const scan_overhead = 200
const field_overhead = 64

pub data Field { name: Text, value: Text }

// The fields are sorted by name, so two scans that say the same thing are written the same way.
pub type Scan {
  pub readonly time: Seconds,
  pub readonly parcel: Text,
  pub readonly kind: Text,
  pub readonly fields: List<Field>,
  pub readonly size: Size,  // in memory, roughly
}
  // A field has only one value.
  claim every later in 0..@fields.size {
    every at in 0..later { @fields[at].name != @fields[later].name }
  }

// A scan that the broker has accepted. Ids count up from 1 in order of arrival.
pub data Event { id: Int, scan: Frozen<Scan> }

pub fn Event.turn(self) -> Turn { (@scan.time, @id) }

// Reads words such as `100 P1 loaded depot=oslo`.
pub fn parse_scan(words: [Str]) -> Scan {
  [time, parcel, kind, ..] = words
    else fail SyntaxError { reason: "an event needs a time, a parcel and a kind" }
  if words.size - 3 > max_fields {
    fail SyntaxError { reason: "an event has at most {max_fields} fields" }
  }

  fields = words[3..].map(parse_field).sorted_by(field => field.name[..])
  for at in 1..fields.size {
    if fields[at - 1].name == fields[at].name {
      fail SyntaxError { reason: "the field {fields[at].name} is given twice" }
    }
  }

  fields_size = fields.sum(field => field_overhead + field.name.size + field.value.size)
  size = scan_overhead + parcel.size + kind.size + fields_size
  Scan { time: syntax.parse_time(time), parcel, kind: syntax.parse_name(kind), fields, size }
}

fn parse_field(word: Str) -> Field {
  match word.cut('=') {
    (name, some(value)) if not value.is_empty() => Field { name: syntax.parse_name(name), value }
    else => fail SyntaxError { reason: "'{word}' isn't a field, such as depot=oslo" }
  }
}

pub fn Scan.text(self) -> Text {
  var text = "{@time} {@parcel} {@kind}"
  for field in @fields { text.add(" {field.name}={field.value}") }

  text
}

pub fn Scan.field(self, name: Str) -> Str? {
  claim every field in @fields {
    if field.name == name { result == field.value }
  }

  claim if result is some(value) {
    any field in @fields { field.name == name and field.value == value }
  }

  (try @fields.first_where(field => field.name == name)).value
}
