// Where a station's corrections put each of its records. Nothing that's stored ever moves, so this
// is worked out as a window is read.
import ./archive { Header, Placed, Record }
import ./clock_corrections { Correction }
import ./offsets { OffsetLine }
import ./spans { Instant }
import ./timing { Timing }

// Whether a correction with this line applies to a record.
pub spec fn applies(line: OffsetLine, header: Header) -> Bool {
  header.quality is :live | :card
    and line.period.start <= header.timing.start < line.period.end
    and is_in_range(header.timing, line.true_time(header.timing.start))
}

// Whether all of the record would lie within the years 1950 to 2199, if it started then.
spec fn is_in_range(stamped: Timing, start: Int) -> Bool {
  opaque

  spans.earliest <= start
    and stamped.sample_count * spans.second * 1_000_000_000
      <= (spans.latest - start) * stamped.rate.units
}

// The record's corrected start, if a correction with this line applies to it.
fn start_under(line: OffsetLine, header: Header) -> Instant? {
  claim (result is not none) == applies(line, header)
  claim if result is some(start) { start == line.true_time(header.timing.start) }

  Timing { start: stamp, sample_count, rate } = header.timing
  if header.quality == :reviewed or not line.period.has(stamp) { return none }
  start = try Instant.of(try Int.of(line.correct(stamp)))
  if timing.ends_in_range(start, sample_count, rate) { start } else { none }
}

// The corrections that a window goes by, with their ids, in order of time.
pub type Corrections { pub readonly all: List<(Text, Correction)> }
  claim every j in 0..@all.size {
    every i in 0..j { @all[i].1.line.period.end <= @all[j].1.line.period.start }
  }

pub fn Corrections.new(take all: List<(Text, Correction)>) -> Corrections {
  claim is_permutation(result.all, old all)

  all.sort_by_int(((_, correction)) => correction.line.period.start)
  for i in 1..all.size {
    if all[i].1.line.period.start < all[i - 1].1.line.period.end {
      panic("a station's corrections never overlap")
    }
  }

  Corrections { all }
}

// Whether the record is at its stamp, moved by just the correction that applies to it.
pub spec fn Corrections.explain(self, record: Placed) -> Bool {
  opaque

  (every (_, correction) in @all {
    if applies(correction.line, record.stored.header) {
      record.start == correction.line.true_time(record.stamp())
    }
  })
    and (record.start == record.stamp()
      or any (_, correction) in @all { applies(correction.line, record.stored.header) })
}

// The position in `all` of the correction that applies to a record, and the start that it gives.
fn Corrections.find(self, header: Header) -> (Size, Instant)? {
  claim every i, (_, correction) in @all { applies(correction.line, header) == (result?.0 == i) }
  claim if result is some((i, start)) {
    i < @all.size and start == @all[i].1.line.true_time(header.timing.start)
  }

  i = @all.partition_point(((_, it)) => it.line.period.end <= header.timing.start)
  (_, correction) = try @all.get(i)
  (i, try start_under(correction.line, header))
}

pub fn Corrections.place(self, stored: Record) -> Placed {
  claim result.stored == stored and @explain(result)
  claim every other: Placed {
    if other.stored == stored and @explain(other) { other == result }
  }

  Placed { stored, start: @find(stored.header)?.1 else stored.header.timing.start }
}

// Whether `id` is that of the correction that applies to the record, or none if none does.
pub spec fn Corrections.name(self, id: Text?, stored: Record) -> Bool {
  opaque

  (every (listed_id, correction) in @all {
    if applies(correction.line, stored.header) { id == listed_id }
  }) and (id is none or any (_, correction) in @all { applies(correction.line, stored.header) })
}

pub fn Corrections.id_for(self, stored: Record) -> Text? {
  claim @name(result, stored)

  (i, _) = try @find(stored.header)
  @all[i].0
}
