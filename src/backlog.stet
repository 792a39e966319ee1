// The records that have been made, and not yet written. It uses no ports.

const max_waiting = 10_000

// Records that were dropped, one after another. `since` is when the first was made.
pub data Gap { count: Size, since: Moment }

// Each entry is one line of the log.
pub type Entry = record(Text) | dropped(Gap)

// True if the entries have just these records, in order, each in its place or counted there.
spec fn accounts_for(entries: [Entry], records: [Text]) -> Bool {
  if entries.size == 0 { return records.size == 0 }
  latest = entries[entries.size - 1]
  count = if latest is :dropped(gap) { gap.count } else { 1 }
  0 < count <= records.size
    and (if latest is :record(line) { records[records.size - 1] == line })
    and accounts_for(entries[..entries.size - 1], records[..records.size - count])
}

pub type Backlog {
  // Oldest first. An entry stays until it has been written.
  entries: Deque<Entry> = Deque(),
  // How many of the entries are records.
  waiting: Size = 0,
  // All that has been added and removed so far, for the claims.
  made: ProofOnly<List<Text>> = proof_only([]),
  written: ProofOnly<List<Entry>> = proof_only([]),
}
  // Every record is written once and in order, or is still waiting, or is counted as dropped.
  claim accounts_for(@written + @entries.items(), @made)
  claim @waiting == @entries.items().count(entry => entry is :record(_)) and @waiting <= 10_000

pub fn Backlog.new() -> Backlog { Backlog {} }

pub fn Backlog.add(edit self, line: Str, now: Moment) {
  claim @made == old @made + [line] and @written == old @written

  // A record is only dropped if 10,000 are waiting.
  claim @waiting == min(old @waiting + 1, 10_000)

  // The first entry may be on its way to the log, so its count mustn't change.
  claim if (old @entries).size > 0 { @entries.items()[0] == (old @entries).items()[0] }

  @made = proof_only(@made + [line])
  if @waiting < max_waiting {
    @entries.push_back(:record(line))
    @waiting += 1
  } else if @entries.last() is some(:dropped(gap)) {
    @entries.set(@entries.size - 1, :dropped(Gap { ..gap, count: gap.count + 1 }))
  } else {
    @entries.push_back(:dropped(Gap { count: 1, since: now }))
  }
}

// The entry that's next to be written.
pub fn Backlog.first(self) -> Entry? {
  claim result == @entries.items().first()

  @entries.first()
}

// Call this once the first entry has been written.
pub fn Backlog.remove_first(edit self) {
  claim @made == old @made and @written == old @written + (old @entries).items()[..1]

  entry = @entries.pop_front() else panic("there was an entry to write")
  @written = proof_only(@written + [entry])
  if entry is :record(_) { @waiting -= 1 }
}
