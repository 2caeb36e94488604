// How far a clock was out over a period, and so what its time stamps should have been.
import ./spans { Instant, Span }

// Seconds to add to a stamp. Its units are nanoseconds.
pub type Offset = Decimal(9) where -8_000_000_000 <= it <= 8_000_000_000

// However wrong a stamp is, some offset takes it to its true time.
pub proof fn some_offset_is_enough(stamp: Instant, time: Instant) {
  claim stamp + Offset.units(time - stamp).units == time
}

// The offset goes in a straight line, from `offset` at the period's start to `end_offset` at its
// end.
pub data OffsetLine { period: Span, offset: Offset, end_offset: Offset }
  where spans.earliest <= period.start
    and period.end <= spans.latest
    and is_gentle(period, offset, end_offset)

// Whether the offsets differ by at most a thousandth of the period's length.
pub fn is_gentle(period: Span, offset: Offset, end_offset: Offset) -> Bool {
  1_000 * (i128(end_offset.units) - offset.units).abs() <= i128(period.end) - period.start
}

// A stamp plus the line's offset there, rounded to the earlier nanosecond.
pub spec fn OffsetLine.true_time(self, stamp: Int) -> Int {
  opaque

  weighted = @offset.units * (@period.end - stamp) + @end_offset.units * (stamp - @period.start)
  stamp + weighted.floor_div(@period.end - @period.start)
}

// The result may be centuries outside the years that are allowed, and too large for an Int.
pub fn OffsetLine.correct(self, stamp: Int) -> i128 {
  require @period.start <= stamp <= @period.end
  claim never panics
  claim result == @true_time(stamp)

  drift = i128(@end_offset.units - @offset.units) * (stamp - @period.start)
  i128(stamp) + @offset.units + drift.floor_div(@period.length())
}

// The first of the period's stamps that's corrected to `time` or later, or else the period's end.
// A gentle line never puts a later stamp before an earlier one, so this splits the period in two.
pub fn OffsetLine.first_stamp_from(self, time: Int) -> Int {
  claim never panics
  claim @period.start <= result <= @period.end
  claim every stamp in @period.start..@period.end {
    (result <= stamp) == (time <= @true_time(stamp))
  }

  prove every stamp in @period.start..@period.end {
    (time <= @true_time(stamp)) == @reaches(stamp, time)
  } by {
    rounding_is_harmless(self, stamp, time)
  }

  (start, end) = (i128(@period.start) + @offset.units, i128(@period.end) + @end_offset.units)
  if time <= start { return @period.start }
  if time >= end { return @period.end }
  proof product_fits(end - time, @period.length())
  @period.end - Int((end - time) * @period.length() / (end - start))
}

proof fn product_fits(one: Int, other: Int) {
  require 0 <= one <= Int.max_value() and 0 <= other <= Int.max_value()

  claim 0 <= one * other <= Int.max_value() * Int.max_value()
}

// Whether a stamp is corrected to `time` or later, before any rounding.
spec fn OffsetLine.reaches(self, stamp: Int, time: Int) -> Bool {
  (start, end) = (@period.start + @offset.units, @period.end + @end_offset.units)
  (@period.end - stamp) * (end - start) <= (end - time) * (@period.end - @period.start)
}

proof fn rounding_is_harmless(line: OffsetLine, stamp: Int, time: Int) {
  claim (time <= line.true_time(stamp)) == line.reaches(stamp, time)
}

// A correction never puts a later stamp before an earlier one.
pub proof fn order_is_kept(line: OffsetLine, stamp: Int, later: Int) {
  claim if stamp <= later { line.true_time(stamp) <= line.true_time(later) }

  rounding_is_harmless(line, stamp, line.true_time(stamp))
  rounding_is_harmless(line, later, line.true_time(stamp))
}
