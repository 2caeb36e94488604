// When a record's samples were taken, and which of them belong to a span of time.
//
// A sample lasts from its own time until the next one is due. It belongs to the span that its
// middle is in, so a cut falls on the nearest edge between two samples.
import ./spans { Instant, Span }

// Samples a second.
pub type Rate = Decimal(9) where 0.000_001 <= it <= 1_000_000
pub type SampleCount = Int where 1 <= it <= 1_000_000_000

// A sample lasts this many nanoseconds, divided by its rate's units.
const scale = 1_000_000_000_000_000_000

// The slack at the lowest rate.
pub const max_slack = 500_000 * spans.second

pub data Timing { start: Instant, sample_count: SampleCount, rate: Rate }
  where ends_in_range(start, sample_count, rate)

pub fn ends_in_range(start: Instant, sample_count: SampleCount, rate: Rate) -> Bool {
  i128(sample_count) * scale <= i128(spans.latest - start) * rate.units
}

// The time of the sample at `index`, rounded down to a nanosecond.
pub fn Timing.time_of(self, index: Int) -> Instant {
  require 0 <= index <= @sample_count
  claim (result - @start) * @rate.units <= index * scale < (result - @start + 1) * @rate.units

  @start + Int(i128(index) * scale / @rate.units)
}

pub fn Timing.span(self) -> Span { Span { start: @start, end: @time_of(@sample_count) } }

// Half a sample's length. Time stamps that differ by less than this mean the same sample.
pub fn Timing.slack(self) -> Int {
  claim 0 < result <= max_slack and 2 * result * @rate.units <= scale

  scale / 2 / @rate.units
}

// The span, with the slack on each side. The record can't affect what's served outside this.
pub fn Timing.span_with_slack(self) -> Span {
  Span { start: @start - @slack(), end: @span().end + @slack() }
}

// Whether the sample at `index` is less than half a sample from where a run puts it, if the run has
// `count` others before it. Nothing is rounded.
pub fn Timing.is_on_time(self, index: Int, run_start: Int, count: Int) -> Bool {
  lateness = (i128(@start) - run_start) * @rate.units + (i128(index) - count) * scale
  2 * lateness.abs() < scale
}

// Whether `next` continues this record, after a hole that's too short to be missing a sample.
pub spec fn Timing.has_hole_before(self, next: Timing) -> Bool {
  @rate == next.rate and @span().end < next.start < @span().end + @slack()
}

// Whether the two overlap by at least half of one of this record's samples. Times are multiplied by
// both rates' units, so that nothing is rounded.
pub spec fn Timing.shares_half_a_sample(self, other: Timing) -> Bool {
  (sample, other_sample) = (scale * other.rate.units, scale * @rate.units)
  nanosecond = @rate.units * other.rate.units
  end = min(
    @start * nanosecond + @sample_count * sample,
    other.start * nanosecond + other.sample_count * other_sample,
  )

  2 * (end - max(@start, other.start) * nanosecond) >= sample
}

// The half sample is this record's, so at two rates the answer may differ the other way around.
pub fn Timing.is_overlapped_by_half_a_sample(self, other: Timing) -> Bool {
  claim result == @shares_half_a_sample(other)

  from = max(@start, other.start)
  @lasts_half_a_sample(from, @rate) and other.lasts_half_a_sample(from, @rate)
}

// Whether it goes on after `from` for at least half of a sample at `rate`.
fn Timing.lasts_half_a_sample(self, from: Int, rate: Rate) -> Bool {
  claim result
    == (2 * (@sample_count * scale - (from - @start) * @rate.units) * rate.units
      >= scale * @rate.units)
  claim if result { from < @span().end }

  // This divides by `rate`, since the product wouldn't fit.
  left = i128(@sample_count) * scale - (i128(from) - @start) * @rate.units
  left > (i128(scale / 2) * @rate.units - 1) / rate.units
}

pub proof fn spans_overlap(timing: Timing, other: Timing) {
  claim if timing.shares_half_a_sample(other) { timing.span().overlaps(other.span()) }

  // The code's own test compares each end with the later start.
  prove timing.is_overlapped_by_half_a_sample(other) == timing.shares_half_a_sample(other)
}

// At one rate, times only have to be multiplied by its units once.
pub proof fn overlap_at_one_rate(one: Timing, other: Timing) {
  require one.rate == other.rate

  spec starts = (one.start * one.rate.units, other.start * one.rate.units)
  spec end = min(starts.0 + one.sample_count * scale, starts.1 + other.sample_count * scale)
  claim if 2 * (end - max(starts.0, starts.1)) >= scale {
    one.is_overlapped_by_half_a_sample(other)
  }
}

// Drop the first `skip` samples, and use the next `keep`.
pub data Trim { skip: Int, keep: Int }

pub fn Timing.trim_to(self, span: Span) -> Trim {
  claim result.skip >= 0 and result.keep >= 0 and result.skip + result.keep <= @sample_count
  claim every index in 0..@sample_count {
    (result.skip <= index < result.skip + result.keep)
      == (not @is_before(index, span.start) and @is_before(index, span.end))
  }

  skip = @samples_before(span.start)
  Trim { skip, keep: @samples_before(span.end) - skip }
}

// Whether a sample's middle is before `at`, in exact arithmetic.
spec fn Timing.is_before(self, index: Int, at: Int) -> Bool {
  (2 * index + 1) * scale < 2 * (at - @start) * @rate.units
}

fn Timing.samples_before(self, at: Int) -> Int {
  if at <= @start { return 0 }
  elapsed = (i128(at) - @start) * @rate.units
  Int(min((elapsed + scale / 2 - 1) / scale, @sample_count))
}

// When the first sample that's kept was taken, and when the one after the last is due.
pub fn Timing.kept_from(self, span: Span) -> Int { @time_of(@trim_to(span).skip) }

pub fn Timing.kept_until(self, span: Span) -> Int {
  @time_of(@trim_to(span).skip + @trim_to(span).keep)
}

// Kept samples start and end within half a sample of their span, give or take a nanosecond, and
// exactly with it where the record isn't cut.
pub proof fn cuts_are_near(timing: Timing, span: Span) {
  require timing.start <= span.start and span.end < timing.span().end + timing.slack()

  claim (timing.kept_from(span) - span.start).abs() <= timing.slack() + 1
  claim (timing.kept_until(span) - span.end).abs() <= timing.slack() + 1
  claim if span.start == timing.start { timing.kept_from(span) == span.start }
  claim if span.end == timing.span().end { timing.kept_until(span) == span.end }

  // Each end of the span is a cut.
  cut_is_near(timing, span.start)
  cut_is_near(timing, span.end)
}

proof fn cut_is_near(timing: Timing, at: Int) {
  require timing.start <= at < timing.span().end + timing.slack()

  claim (timing.time_of(timing.samples_before(at)) - at).abs() <= timing.slack() + 1
  claim if at == timing.start or at == timing.span().end {
    timing.time_of(timing.samples_before(at)) == at
  }
}

// Cutting at the same time from either side neither loses a sample nor repeats one.
pub proof fn trims_meet(timing: Timing, first: Span, next: Span) {
  require first.end == next.start

  claim timing.trim_to(first).skip + timing.trim_to(first).keep == timing.trim_to(next).skip
}

// A record that nothing cuts keeps every sample.
pub proof fn uncut_record_is_whole(timing: Timing, span: Span) {
  require span.start <= timing.start and timing.span().end <= span.end

  claim timing.trim_to(span).skip == 0 and timing.trim_to(span).keep == timing.sample_count
}

spec fn Timing.is_continued_at(self, start: Int) -> Bool { (start - @span().end).abs() < @slack() }

// Where one record continues another, a cut at the end of the first or at the start of the second
// takes no sample from either.
pub proof fn jitter_costs_no_sample(first: Timing, next: Timing, at: Int) {
  require first.rate == next.rate and first.is_continued_at(next.start)
  require at == first.span().end or at == next.start

  claim first.samples_before(at) == first.sample_count and next.samples_before(at) == 0
}
