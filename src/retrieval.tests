import ./sources { Quality, Source, SourceRecord }
import ./spans { second }
import ./timing { Timing }

const stream = Stream { station: "WEL", channel: "HHZ" }

fn add_file(edit state: State, quality: Quality, timings: [Timing]) {
  records = timings.map(timing => SourceRecord { channel: "HHZ", timing, payload: [1, 2, 3] })
  source = Source { station: "WEL", quality, records }
  id = source.id()
  if not state.archive.has_file("WEL", id) { state.archive.add(source, id, Moment.epoch()) }
}

fn all_pages(
  state: State,
  window: Span,
  include_flagged: Bool,
  limits: PageLimits,
) -> List<WindowPage> {
  var pages = List<WindowPage>(), start = window.start
  while start < window.end {
    page = first_page(state, stream, Span { start, end: window.end }, include_flagged, limits)
    expect page.span.start == start and page.span.end <= window.end
    start = page.span.end
    pages.push(page)
  }

  pages
}

// Where the pages of the first minute end, in seconds, if it has ten records of a second each.
fn page_ends(limits: PageLimits) -> List<Int> {
  var state = State {}
  timings = List.filled_by(10, i => Timing { start: i * second, sample_count: 1, rate: 1 })
  add_file(edit state, :live, timings)
  all_pages(state, Span { start: 0, end: 60 * second }, false, limits)
    .map(page => page.span.end / second)
}

test "a page ends where a record starts, once it has its share of records or of bytes" {
  expect page_ends(PageLimits {}) == [60]
  expect page_ends(PageLimits { records: 4 }) == [4, 8, 60]
  expect page_ends(PageLimits { payload_bytes: 9 }) == [3, 6, 9, 60]
}

test "a page makes progress even if one record is over its limits" {
  expect page_ends(PageLimits { records: 1, payload_bytes: 1 }) == [1, 2, 3, 4, 5, 6, 7, 8, 9, 60]
}

test "the records of a stuck clock don't pile up in a page" {
  var state = State {}
  add_file(edit state, :live, List.filled(500, Timing { start: 0, sample_count: 5, rate: 1 }))
  page = first_page(state, stream, Span { start: 0, end: second }, false)
  expect page.selection.records.map(record => record.position) == [499]
}
