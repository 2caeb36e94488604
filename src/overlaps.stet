// Finds the records that overlap others of their own file, as they do when a clock steps back.
import ./sources { SourceRecord }
import ./spans { Span }
import ./timing

// An exact repeat doesn't count, since live links resend records.
pub spec fn clash(record: SourceRecord, other: SourceRecord) -> Bool {
  other.channel == record.channel
    and other != record
    and record.timing.shares_half_a_sample(other.timing)
}

pub spec fn is_overlapped(records: [SourceRecord], record: SourceRecord) -> Bool {
  any other in records { clash(record, other) }
}

// For each record of a file, whether a different one overlaps it by half of one of its samples.
pub fn in_file(records: [SourceRecord]) -> List<Bool> {
  claim result.size == records.size
  claim every position, record in records { result[position] == is_overlapped(records, record) }

  entries = entries_of(records)
  var marks = List.filled(records.size, false), first: Size = 0
  for at, entry in entries {
    invariant every i in 0..at {
      marks[entries[i].position] == is_overlapped(records, records[entries[i].position])
    }

    invariant every i in 0..first {
      every j in at..entries.size { entries[i].is_before(entries[j]) }
    }

    while first < at and entries[first].is_before(entry) { first += 1 }

    // Records with the same times get the same mark, since they either repeat or overlap each
    // other. That saves comparing each pair of repeats.
    marks[entry.position] = if at > 0
        and has_same_times(records[entries[at - 1].position], records[entry.position]) {
      marks[entries[at - 1].position]
    } else {
      has_clash(records, entries, first, at)
    }
  }

  marks
}

// Tries the nearest entries first, so that a record in a pile is settled at once.
fn has_clash(records: [SourceRecord], entries: [Entry], first: Size, at: Size) -> Bool {
  proved require are_entries(entries, records) and first <= at < entries.size
  proved require every i in 0..first { entries[i].is_before(entries[at]) }
  claim result == is_overlapped(records, records[entries[at].position])

  entry = entries[at]
  record = records[entry.position]
  prove every other in entries {
    if clash(record, records[other.position]) {
      not other.is_before(entry) and not entry.is_before(other)
    }
  } by {
    timing.spans_overlap(record.timing, records[other.position].timing)
  }

  for i in reverse first..at {
    if not entries[i].is_before(entry) and clashes(record, records[entries[i].position]) {
      return true
    }
  }

  for i in at + 1..entries.size {
    if entry.is_before(entries[i]) { break }
    if clashes(record, records[entries[i].position]) { return true }
  }

  false
}

fn clashes(record: SourceRecord, other: SourceRecord) -> Bool {
  claim result == clash(record, other)

  other.channel == record.channel
    and record.timing.is_overlapped_by_half_a_sample(other.timing)
    and other != record
}

fn has_same_times(one: SourceRecord, other: SourceRecord) -> Bool {
  one.channel == other.channel and one.timing == other.timing
}

// Where the record at `position` is in time.
data Entry { channel: Str, span: Span, position: Size }

// Whether it shares no time with an entry that's sorted after it.
fn Entry.is_before(self, later: Entry) -> Bool {
  @span.end <= later.span.start or @channel != later.channel
}

fn entries_of(records: [SourceRecord]) -> List<Entry> {
  claim are_entries(result, records)

  var entries = List.filled_by(records.size, position => {
    Entry { channel: records[position].channel, span: records[position].timing.span(), position }
  })

  entries.sort_by(
    it => (it.channel, it.span.start, it.span.end, records[it.position].timing.rate.units)
  )
  entries
}

// Each record's entry, in order of channel and then of time.
spec fn are_entries(entries: [Entry], records: [SourceRecord]) -> Bool {
  (every entry in entries {
    entry.position < records.size
      and entry.channel == records[entry.position].channel
      and entry.span == records[entry.position].timing.span()
  })
    and (every position in 0..records.size {
      any entry in entries { entry.position == position }
    })
    and every j in 0..entries.size {
      every i in 0..j {
        (entries[i].channel, entries[i].span.start) <= (entries[j].channel, entries[j].span.start)
      }
    }
}
