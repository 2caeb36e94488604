// Points and stretches of time, in nanoseconds since 1970.
import error
import time { Timestamp }

pub const second = 1_000_000_000

// The years 1950 to 2199, which leave room in an Int for the distance between any two of them.
pub const earliest = -631_152_000 * second
pub const latest = 7_258_118_400 * second

pub type Instant = Int where earliest <= it <= latest

// Includes `start`, and doesn't include `end`.
pub data Span { start: Int, end: Int } where start < end

pub fn Span.length(self) -> Int { @end - @start }

pub fn Span.has(self, at: Int) -> Bool { @start <= at < @end }

pub fn Span.overlaps(self, other: Span) -> Bool { @start < other.end and other.start < @end }

// The shortest span that holds both.
pub fn Span.hull(self, other: Span) -> Span {
  Span { start: min(@start, other.start), end: max(@end, other.end) }
}

pub spec fn nanos_of(timestamp: Timestamp) -> Int {
  (seconds, nanos) = timestamp.to_parts()
  seconds * 1_000_000_000 + nanos
}

pub fn instant_of(timestamp: Timestamp) -> Instant? {
  (seconds, nanos) = timestamp.to_parts()
  Instant.of(try Int.of(i128(seconds) * second + nanos))
}

pub fn timestamp_of(nanos: Int) -> Timestamp { Timestamp.from_nanos(nanos) }

// Reads the `start` and `end` of a request.
pub fn requested(start: Timestamp, end: Timestamp) -> Span {
  claim succeeds == (earliest <= nanos_of(start) < nanos_of(end) <= latest)
  claim if succeeds {
    result.start == nanos_of(start) and result.end == nanos_of(end)
  }

  out_of_range = error.bad_request("must be within the years 1950 to 2199", code: "out_of_range")
  first = instant_of(start) else fail error.with_field(out_of_range, "start")
  last = instant_of(end) else fail error.with_field(out_of_range, "end")
  if last <= first {
    fail error.with_field(error.bad_request("must be after start"), "end")
  }

  Span { start: first, end: last }
}
