fn Backlog.add_numbered(edit self, first: Int, count: Size) {
  for number in first..first + count { @add("{number}", Moment.from_ms(number)) }
}

// Takes out this many entries, or all that there are.
fn Backlog.write(edit self, most: Size = 100_000) -> List<Entry> {
  var written = List<Entry>()
  while written.size < most and @first() is some(entry) {
    written.push(entry)
    @remove_first()
  }

  written
}

fn numbered(first: Int, count: Size) -> List<Entry> {
  List.filled_by(count, at => Entry.record("{first + at}"))
}

fn gap_of(first: Int, count: Size) -> List<Entry> {
  [:dropped(Gap { count, since: Moment.from_ms(first) })]
}

test "10,000 records wait, and none of them is dropped" {
  var backlog = Backlog.new()
  backlog.add_numbered(0, 10_000)
  expect backlog.write() == numbered(0, 10_000)
}

test "newer records are counted in their place, and later ones follow" {
  var backlog = Backlog.new()
  backlog.add_numbered(0, 10_005)
  expect backlog.write(2) == numbered(0, 2)
  backlog.add_numbered(10_005, 2)
  expect backlog.write() == numbered(2, 9998) + gap_of(10_000, 5) + numbered(10_005, 2)
}

test "a count takes no record's room, and writing it makes none" {
  var backlog = Backlog.new()
  backlog.add_numbered(0, 10_001)
  expect backlog.write(10_000) == numbered(0, 10_000)
  backlog.add_numbered(10_001, 10_001)
  expect backlog.write(1) == gap_of(10_000, 1)
  backlog.add_numbered(20_002, 1)
  expect backlog.write() == numbered(10_001, 10_000) + gap_of(20_001, 2)
}
