// How far a clock was out over a period, and so what its time stamps should have been.
import ./spans { Span }

// Seconds to add to a stamp. Its units are nanoseconds.
pub type Offset = Decimal(9) where -1_000_000_000 <= it <= 1_000_000_000

// The offset goes in a straight line, from `offset` at the period's start to `end_offset` at its
// end.
pub data OffsetLine { period: Span, offset: Offset, end_offset: Offset }
  where spans.earliest <= period.start
    and period.end <= spans.latest
    and is_gentle(period, offset, end_offset)

// Whether the offsets differ by at most a thousandth of the period's length.
pub fn is_gentle(period: Span, offset: Offset, end_offset: Offset) -> Bool {
  1_000 * (i128(end_offset.units) - offset.units).abs() <= i128(period.end) - period.start
}
