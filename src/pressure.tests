const some_line = "some avg10=12.50 avg60=3.10 avg300=0.72 total=4183002"
const full_line = "full avg10=4.00 avg60=0.95 avg300=0.20 total=1270330"
const sample = "{some_line}\n{full_line}\n"

fn line_of(kind: Str, stalls: Stalls) -> Text {
  "{kind} avg10={stalls.avg10} avg60={stalls.avg60} avg300={stalls.avg300} total={stalls.total}\n"
}

test "the kernel's two lines are read" {
  expect parse(sample) == Reading {
    some_tasks: Stalls { avg10: 12.5, avg60: 3.1, avg300: 0.72, total: 4183002 },
    all_tasks: Stalls { avg10: 4, avg60: 0.95, avg300: 0.2, total: 1270330 },
  }
}

test "whatever the kernel writes is read back" (reading: Reading) {
  expect parse(line_of("some", reading.some_tasks) + line_of("full", reading.all_tasks)) == reading
}

test "a line that lacks a field, or its value, is rejected" {
  field = each(some_line, full_line).words().list()[each(1..5)]
  name = "{field.cut('=').0}="
  expect parse(sample.replace(field, "")) fails Rejected { part: name, fault: :missing }
  expect parse(sample.replace(field, name)) fails Rejected { part: name, fault: :invalid }
}

test "a missing or repeated line is rejected" {
  expect parse("") fails Rejected { part: "some ", fault: :missing }
  expect parse(full_line) fails Rejected { part: "some ", fault: :missing }
  expect parse(some_line) fails Rejected { part: "full ", fault: :missing }
  expect parse(sample + full_line) fails Rejected { part: "full ", fault: :repeated }
}

test "a repeated field is rejected" {
  expect parse("{some_line} avg10=0.00\n{full_line}") fails Rejected {
    part: "avg10=",
    fault: :repeated,
  }
}

test "an average has to be a percentage" {
  value = each("-1.00", "100.01", "nan", "1,5", "0.001")
  expect parse(sample.replace("3.10", value)) fails Rejected { part: "avg60=", fault: :invalid }
}

test "a total has to be a whole number that fits the kernel's counter" {
  value = each("-1", "1.5", "18446744073709551616")
  expect parse(sample.replace("4183002", value)) fails Rejected { part: "total=", fault: :invalid }
}

test "a field or a line that a later kernel adds is ignored" {
  expect parse("{some_line} avg1=9.00\n{full_line}\nmore total=1\n") == parse(sample)
}
