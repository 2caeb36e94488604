fn parse(text: Str) -> Instant? { instant_of(Timestamp.parse(text)) }

expect parse("1950-01-01T00:00:00Z") == earliest and parse("2200-01-01T00:00:00Z") == latest
expect parse("1969-12-31T23:59:59.999999999Z") == -1
expect parse("1970-01-01T13:00:00.5+13:00") == 500_000_000
expect parse(each("1949-12-31T23:59:59.999999999Z", "2200-01-01T00:00:00.000000001Z")) is none
expect parse(each("0000-01-01T00:00:00Z", "9999-12-31T23:59:59Z")) is none

test "an instant reads back from its timestamp" (instant: Instant) {
  expect instant_of(timestamp_of(instant)) == instant
}

test "spans that only touch don't overlap" {
  span = Span { start: 10, end: 20 }
  expect not span.overlaps(each(Span { start: 0, end: 10 }, Span { start: 20, end: 30 }))
  expect span.overlaps(each(Span { start: 0, end: 11 }, Span { start: 19, end: 30 }, span))
}
