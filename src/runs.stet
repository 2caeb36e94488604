// Joins the samples that a reply keeps into runs, across files and sources, so that a client can
// time each sample from its run's start and rate.
import ./archive { Placed }
import ./spans { Span }
import ./timeline { Segment }
import ./timing { Rate, Timing, Trim }

// Served samples that follow each other at one rate, with none missing. `span` goes from the first
// sample until the one after the last is due, and `segments` has the positions of those they're in.
pub data Run { span: Span, rate: Rate, sample_count: Int, segments: List<Int> }

// The span and the record's timing of the segment at this position, unless it's a gap.
pub spec fn part_at(segments: [Segment], records: [Placed], position: Int) -> (Span, Timing)? {
  segment = try segments.get(position)
  :record(index) = segment.cover else return none
  (segment.span, try records.get(index)?.timing())
}

spec fn continues(segments: [Segment], records: [Placed], first: Int, next: Int) -> Bool {
  (span, timing) = part_at(segments, records, first) else return false
  (next_span, next_timing) = part_at(segments, records, next) else return false
  timing.rate == next_timing.rate
    and (next_timing.kept_from(next_span) - timing.kept_until(span)).abs() < timing.slack()
}

// Each segment's samples start less than half a sample from where those before them end.
spec fn Run.is_unbroken(self, segments: [Segment], records: [Placed]) -> Bool {
  last = @segments.last() else return false
  (span, timing) = part_at(segments, records, last) else return false
  @rate == timing.rate and @span.end == timing.kept_until(span) and every i in 1..@segments.size {
    continues(segments, records, @segments[i - 1], @segments[i])
  }
}

// How many samples the segment at this position keeps. A gap keeps 0.
pub spec fn samples_at(segments: [Segment], records: [Placed], position: Int) -> Int {
  (span, timing) = part_at(segments, records, position) else return 0
  timing.trim_to(span).keep
}

pub spec fn samples_in(segments: [Segment], records: [Placed], positions: [Int]) -> Int {
  positions.sum(position => samples_at(segments, records, position))
}

// Each segment's samples start less than half a sample from where the run puts them.
pub spec fn Run.keeps_time(self, segments: [Segment], records: [Placed]) -> Bool {
  @sample_count == samples_in(segments, records, @segments) and every i, position in @segments {
    before = samples_in(segments, records, @segments[..i])
    part_at(segments, records, position) is some((span, timing))
      and timing.rate == @rate
      and 0 <= before <= @sample_count
      and timing.is_on_time(timing.trim_to(span).skip, @span.start, before)
  }
}

pub spec fn record_at(segments: [Segment], position: Int) -> Size? {
  if segments.get(position)?.cover is some(:record(index)) { index } else { none }
}

pub spec fn Run.keeps_apart(self, segments: [Segment], marked: Set<Size>) -> Bool {
  every position in @segments {
    if record_at(segments, position) is some(index) and marked.has(index) {
      every other in @segments { record_at(segments, other) == index }
    }
  }
}

// Whether two records of one file overlap by half a sample or more, at their corrected times.
pub fn is_splice(before: Placed, next: Placed) -> Bool {
  before.stored.file == next.stored.file
    and before.timing().is_overlapped_by_half_a_sample(next.timing())
}

pub spec fn Run.hides_no_splice(self, segments: [Segment], records: [Placed]) -> Bool {
  every i in 1..@segments.size {
    record_at(segments, @segments[i - 1]) is some(before)
      and record_at(segments, @segments[i]) is some(next)
      and max(before, next) < records.size
      and (before == next or not is_splice(records[before], records[next]))
  }
}

// Whether a run may pass straight from the record at `before` to the one at `next`. It may always
// go on within one record, but it doesn't leave or enter a marked one, or cross a splice.
fn may_pass(records: [Placed], marked: Set<Size>, before: Size, next: Size) -> Bool {
  if before == next { return true }
  not (marked.has(before) or marked.has(next) or is_splice(records[before], records[next]))
}

// Whether a record's samples from `skip` on, which start at `start`, are the run's next. They have
// to be at its rate, and less than half a sample both from where its samples end and from where its
// start and rate put them, so that jitter can't add up.
fn Run.lines_up_with(self, timing: Timing, skip: Int, start: Int) -> Bool {
  @rate == timing.rate
    and (start - @span.end).abs() < timing.slack()
    and timing.is_on_time(skip, @span.start, @sample_count)
}

// Joins what's left of the chosen records after trimming. A gap ends a run. A segment that keeps no
// sample is in no run, and doesn't end one.
pub fn join(segments: [Segment], records: [Placed], marked: Set<Size>) -> List<Run> {
  claim every run in result { run.is_unbroken(segments, records) }
  claim every run in result { run.keeps_time(segments, records) }
  claim every run in result { run.keeps_apart(segments, marked) }
  claim every run in result { run.hides_no_splice(segments, records) }
  claim every position in 0..segments.size {
    samples_at(segments, records, position) == 0 or any run in result { run.segments.has(position) }
  }

  var joined = List<Run>()
  var previous: Size? = none  // The record of the last kept sample, unless a gap has followed it.
  for position, segment in segments {
    invariant every done in 0..position {
      samples_at(segments, records, done) == 0 or any run in joined { run.segments.has(done) }
    }

    invariant every run in joined { run.keeps_apart(segments, marked) }
    invariant every run in joined { run.hides_no_splice(segments, records) }
    invariant if previous is not none {
      joined.last() is some(last)
        and last.segments.last() is some(end)
        and record_at(segments, end) == previous
    }

    :record(index) = segment.cover else {
      previous = none
      continue
    }

    timing = records[index].timing()
    Trim { skip, keep } = timing.trim_to(segment.span)
    if keep == 0 { continue }
    kept = Span { start: timing.time_of(skip), end: timing.time_of(skip + keep) }

    prove kept.end - kept.start >= timing.slack()
    is_continuation = previous is some(before)
      and may_pass(records, marked, before, index)
      and joined[joined.size - 1].lines_up_with(timing, skip, kept.start)
    if not is_continuation {
      joined.push(Run { span: kept, rate: timing.rate, sample_count: 0, segments: [] })
    }

    edit run = joined[joined.size - 1]
    run.span = Span { start: run.span.start, end: kept.end }
    run.sample_count += keep
    run.segments.push(position)
    previous = index
  }

  joined
}
