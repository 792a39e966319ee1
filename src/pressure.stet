// The kernel's pressure-stall figures, as /proc/pressure/memory gives them:
//
//     some avg10=12.50 avg60=3.10 avg300=0.72 total=4183002
//     full avg10=4.00 avg60=0.95 avg300=0.20 total=1270330

pub type Hundredths = Decimal(2)
pub type Percent = Hundredths where 0 <= it <= 100

// The share of the last 10, 60 and 300 seconds that was spent stalled, and the microseconds since
// boot that were.
pub data Stalls { avg10: Percent, avg60: Percent, avg300: Percent, total: u64 }

// The stalls of at least one task (the line "some"), and of all tasks at once (the line "full").
pub data Reading { some_tasks: Stalls, all_tasks: Stalls }

// Why a reading was rejected. `part` names a line or a field, by the text that begins it.
pub data Rejected { part: Text, fault: Fault }

pub table Fault | description: LogLine {
  missing       | "is missing"
  repeated      | "appears twice"
  invalid       | "has an invalid value"
}

Rejected is Shown {
  fn text(self) -> LogLine { "in the pressure figures, {@part} {@fault.description}" }
}

spec fn has_just_one(items: [Str], prefix: Str) -> Bool {
  items.count(item => item.strip_prefix(prefix) is not none) == 1
}

// Returns what follows `prefix` in the one item that begins with it.
fn value_after(items: [Str], prefix: Str) -> Str {
  claim succeeds == has_just_one(items, prefix)
  claim if succeeds {
    any item in items { item.strip_prefix(prefix) == result }
  }

  values = items.filter_map(item => item.strip_prefix(prefix))
  if values.size > 1 { fail Rejected { part: prefix, fault: :repeated } }
  values.first() else fail Rejected { part: prefix, fault: :missing }
}

fn parse_average(fields: [Str], prefix: Str) -> Percent {
  text = value_after(fields, prefix)
  number = Hundredths.read(text) else fail Rejected { part: prefix, fault: :invalid }
  Percent.of(number) else fail Rejected { part: prefix, fault: :invalid }
}

// True if the line has a field with this prefix, and the average is what's written after it.
spec fn has_average(line: Str, prefix: Str, average: Percent) -> Bool {
  any field in line.words().list() {
    field.strip_prefix(prefix) is some(text) and Hundredths.read(text) == average
  }
}

spec fn has_every_figure(line: Str, stalls: Stalls) -> Bool {
  has_average(line, "avg10=", stalls.avg10)
    and has_average(line, "avg60=", stalls.avg60)
    and has_average(line, "avg300=", stalls.avg300)
    and any field in line.words().list() {
      field.strip_prefix("total=") is some(text) and text.to_u64() == stalls.total
    }
}

spec fn has_valid_average(fields: [Str], prefix: Str) -> Bool {
  has_just_one(fields, prefix) and every field in fields {
    if field.strip_prefix(prefix) is some(text) {
      Hundredths.read(text) is some(number) and 0 <= number <= 100
    }
  }
}

// True if the line has each average once, from 0 to 100, and its total once, as a whole number.
spec fn is_valid_line(line: Str) -> Bool {
  fields = line.words().list()
  has_valid_average(fields, "avg10=")
    and has_valid_average(fields, "avg60=")
    and has_valid_average(fields, "avg300=")
    and has_just_one(fields, "total=")
    and every field in fields {
      if field.strip_prefix("total=") is some(text) { text.to_u64() is not none }
    }
}

// Fields that a later kernel may add are ignored.
fn parse_stalls(line: Str) -> Stalls {
  claim succeeds == is_valid_line(line)
  claim if succeeds { has_every_figure(line, result) }

  fields = line.words().list()
  Stalls {
    avg10: parse_average(fields, "avg10="),
    avg60: parse_average(fields, "avg60="),
    avg300: parse_average(fields, "avg300="),
    total: value_after(fields, "total=").to_u64()
      else fail Rejected { part: "total=", fault: :invalid },
  }
}

spec fn has_line(text: Str, prefix: Str, stalls: Stalls) -> Bool {
  any line in text.lines() {
    line.strip_prefix(prefix) is some(fields) and has_every_figure(fields, stalls)
  }
}

spec fn has_valid_line(text: Str, prefix: Str) -> Bool {
  has_just_one(text.lines(), prefix) and every line in text.lines() {
    if line.strip_prefix(prefix) is some(fields) { is_valid_line(fields) }
  }
}

pub fn parse(text: Str) -> Reading {
  // Every valid reading is accepted, and no other is.
  claim succeeds == (has_valid_line(text, "some ") and has_valid_line(text, "full "))

  // Every figure of a reading is written in the text, so none can be a default.
  claim if succeeds { has_line(text, "some ", result.some_tasks) }
  claim if succeeds { has_line(text, "full ", result.all_tasks) }

  lines = text.lines()
  Reading {
    some_tasks: parse_stalls(value_after(lines, "some ")),
    all_tasks: parse_stalls(value_after(lines, "full ")),
  }
}
