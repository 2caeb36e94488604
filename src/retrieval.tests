import codec
import random
import ./fixtures { add_correction, add_file, add_flag, line_over, records_of, seconds, stream }
import ./offsets { Offset }
import ./sources { Payload, Quality }
import ./spans { second }
import ./timeline { Segment }
import ./timing { Timing }

// Every record has this, so each counts as three bytes toward a page.
const payload: Payload = [1, 2, 3]

fn all_pages(state: State, view: View, window: Span, limits: PageLimits) -> List<WindowPage> {
  var pages = List<WindowPage>(), start = window.start
  while start < window.end {
    page = first_page(state, view, Span { start, end: window.end }, limits)
    expect page.span.start == start and page.span.end <= window.end
    start = page.span.end
    pages.push(page)
  }

  pages
}

// Where the pages of the first minute end, in seconds, if it has ten records of a second each.
fn ends_of_pages(limits: PageLimits) -> List<Int> {
  var state = State {}
  timings = List.filled_by(10, i => Timing { start: i * second, sample_count: 1, rate: 1 })
  add_file(edit state.archive, :live, records_of(timings, payload))
  all_pages(state, View { stream }, seconds(0, 60), limits).map(page => page.span.end / second)
}

test "a page ends where a record starts, once it has its share of records or of bytes" {
  expect ends_of_pages(PageLimits {}) == [60]
  expect ends_of_pages(PageLimits { records: 4 }) == [4, 8, 60]
  expect ends_of_pages(PageLimits { payload_bytes: 9 }) == [3, 6, 9, 60]
}

test "a page makes progress even if one record is over its limits" {
  expect ends_of_pages(PageLimits { records: 1, payload_bytes: 1 })
    == [1, 2, 3, 4, 5, 6, 7, 8, 9, 60]
}

test "the records of a stuck clock don't pile up in a page" {
  var state = State {}
  add_file(
    edit state.archive,
    :live,
    records_of(List.filled(500, Timing { start: 0, sample_count: 5, rate: 1 }), payload),
  )
  page = first_page(state, View { stream }, seconds(0, 1))
  expect page.selection.records.map(record => record.stored.position) == [499]
}

// These have one length class, and no two of their edges are within a sample of each other.
fn draw_crowd(edit rng: random.Rng, count: Int) -> List<Timing> {
  var ends = List.filled_by(count, i => 2_000 + i)
  match rng.below(3) {
    0 => {}              // Each is a little later than the last.
    1 => ends.reverse()  // Each is inside the last.
    else => rng.shuffle(edit ends)
  }

  List.filled_by(count, i => Timing {
    start: i * second,
    sample_count: (ends[i] - i) * 10,
    rate: 10,
  })
}

test "a page holds few records, however many overlap it" (seed: u64, limit: Limit) {
  var rng = random.new(seed), state = State {}
  count = rng.between(1, 300)
  for timings in draw_crowd(edit rng, count).chunks(rng.between(1, 100)) {
    add_file(edit state.archive, Quality.all[rng.below(3)], records_of(timings, payload))
  }

  // Each window starts among the records' starts or among their ends.
  for start in [rng.below(count), 2_000 + rng.below(count)] {
    if rng.chance(0.5) {
      add_flag(edit state, "{start}", seconds(start + 5, start + 6))
    }

    window = seconds(start, start + rng.between(1, 3_000))
    view = View { stream, include_flagged: rng.chance(0.5) }
    page = first_page(state, view, window, PageLimits { records: limit })
    expect page.selection.records.size <= 4 * limit + 20
  }
}

// The rest compare generated archives with what the spec asks for. Their numbers are small, so that
// records and flags often overlap, touch and tie.
type Second = Int where 0 <= it <= 24
type Length = Int where 1 <= it <= 12
type Limit = Int where 1 <= it <= 8
type Tenths = Int where -6 <= it <= 6

data DrawnSpan { start: Second, length: Length }
data DrawnRecord { span: DrawnSpan, jitter: Tenths, is_fast: Bool }
data DrawnFile { quality: Quality, records: List<DrawnRecord> }

fn DrawnSpan.has(self, at: Int) -> Bool { @start <= at < @start + @length }

fn DrawnSpan.span(self) -> Span { seconds(@start, @start + @length) }

fn state_with(files: [DrawnFile], flags: [DrawnSpan], has_jitter: Bool) -> State {
  var state = State {}
  for file in files {
    timings = file.records.map(record => Timing {
      start: record.span.start * second + if has_jitter { record.jitter * second / 10 } else { 0 },
      sample_count: record.span.length * if record.is_fast { 3 } else { 1 },
      rate: if record.is_fast { 3 } else { 1 },
    })

    add_file(edit state.archive, file.quality, records_of(timings, payload))
  }

  for i, drawn in flags { add_flag(edit state, "{i}", drawn.span()) }
  state
}

// What the spec says covers one second: the best quality that may be served, or why there's none.
fn model(files: [DrawnFile], flags: [DrawnSpan], include_flagged: Bool, at: Int) -> Text {
  var reason = "no_data"
  for quality in [Quality.reviewed, Quality.card, Quality.live] {
    for file in files {
      for record in file.records {
        if file.quality != quality or not record.span.has(at) { continue }
        is_flagged =
          flags.any(flag => List.filled_by(40, i => i).any(i => flag.has(i) and record.span.has(i)))
        if include_flagged or not is_flagged { return quality.name }
        reason = "clock_fault"
      }
    }
  }

  reason
}

test "each second is covered once, as the spec says" (
  files: List<DrawnFile>,
  flags: List<DrawnSpan>,
  window: DrawnSpan,
  include_flagged: Bool,
  limit: Limit,
) {
  state = state_with(files, flags.first_items(2), has_jitter: false)
  limits = PageLimits { records: limit, payload_bytes: 2 * limit }
  var covers = List<Text>()
  for page in all_pages(state, View { stream, include_flagged }, window.span(), limits) {
    for segment in page.selection.segments {
      cover = match segment.cover {
        :record(index) => page.selection.records[index].stored.header.quality.name
        :gap(reason) => reason.name
      }

      covers.grow_by(segment.span.length() / second, cover)
    }
  }

  expect covers == List.filled_by(window.length, i => {
    model(files, flags.first_items(2), include_flagged, window.start + i)
  })
}

// What a researcher has after trimming: each sample, and each tenth of a second of gap.
fn served(pages: [WindowPage]) -> List<Text> {
  var items = List<Text>()
  for page in pages {
    for Segment { span, cover } in page.selection.segments {
      match cover {
        :record(index) => {
          record = page.selection.records[index]
          trim = record.timing().trim_to(span)
          name = "{codec.hex(record.stored.file)} {record.stored.position}"
          for i in 0..trim.keep { items.push("{name} {trim.skip + i}") }
        }
        :gap(reason) => for at in span.start..span.end by second / 10 {
          items.push("{at} {reason}")
        }
      }
    }
  }

  items
}

test "what's served depends on neither the files' order nor where the window is split" (
  files: List<DrawnFile>,
  flags: List<DrawnSpan>,
  split: Second,
  offset: Tenths,
  limit: Limit,
) {
  (start, end) = (-1 * second, 40 * second)
  state = state_with(files, flags.first_items(1), has_jitter: true)
  whole = served([first_page(state, View { stream }, Span { start, end })])
  expect Set.of(whole).size == whole.size

  reversed = state_with(files.reversed(), flags.first_items(1), has_jitter: true)
  middle = split * second + offset * second / 10
  limits = PageLimits { records: limit, payload_bytes: 3 * limit }
  expect whole
    == served(all_pages(reversed, View { stream }, Span { start, end: middle }, limits))
      + served(all_pages(reversed, View { stream }, Span { start: middle, end }, limits))
}

// A clock that's stamped its records in four eras, each of which a correction brings back to 1970
// with some drift. Also returns every record at the start that README.md gives it.
fn draw_eras(edit rng: random.Rng) -> (State, List<Placed>) {
  var state = State {}, lines = List<OffsetLine>()
  for era in 0..4 {
    base = era * 300_000_000 * second
    timings = List.filled_by(rng.between(1, 20), _ => Timing {
      start: base + rng.below(60) * second + rng.below(2),
      sample_count: rng.between(1, 40),
      rate: if rng.chance(0.3) { 3 } else { 1 },
    })

    for file in timings.chunks(5) {
      add_file(edit state.archive, Quality.all[rng.below(3)], records_of(file, payload))
    }

    flagged = base + rng.below(100) * second
    add_flag(edit state, "{era}", Span { start: flagged, end: flagged + 1 })

    period = Span { start: base + rng.below(10) * second, end: base + rng.between(30, 70) * second }
    (offset, drift) =
      (rng.below(3) * second - base, period.length() / 1_000 * rng.between(-3, 3) / 3)
    line = line_over(period, Offset.units(offset), Offset.units(offset + drift))
    add_correction(edit state, "{rng.below(9)}{era}", line)
    lines.push(line)
  }

  all_time = Span { start: spans.earliest, end: spans.latest }
  as_stamped = View { stream, include_flagged: true, corrected: false }
  records = first_page(state, as_stamped, all_time).selection.records.map(record => {
    if record.stored.header.quality == :reviewed { return record }
    line = lines.first_where(it => it.period.has(record.start)) else return record
    weighted = i128(line.offset.units) * (line.period.end - record.start)
      + i128(line.end_offset.units) * (record.start - line.period.start)
    Placed { ..record, start: record.start + Int(weighted.floor_div(line.period.length())) }
  })

  (state, records)
}

// Each segment's span, and its record's name or its gap's reason.
fn named_segments(chosen: Selection) -> List<(Span, Text)> {
  chosen.segments.map(
    segment => (
      segment.span,
      match segment.cover {
        :record(i) =>
          "{codec.hex(chosen.records[i].stored.file)} {chosen.records[i].stored.position}"
        :gap(reason) => "{reason}"
      },
    )
  )
}

test "under drift and large offsets, a page misses no record and no flag" (
  seed: u64,
  limit: Limit,
) {
  set_time_limit(120s)
  var rng = random.new(seed)
  (state, records) = draw_eras(edit rng)
  flagged = state.flags.all().values().map(flag => flag.period)
  policy = ClockPolicy { periods: flagged, include_flagged: rng.chance(0.3) }

  edge = records[rng.below(records.size)].span()
  start = (if rng.chance(0.5) { edge.start } else { edge.end }) + rng.between(-1, 1)
  window = Span { start, end: start + if rng.chance(0.5) { 1 } else { 50 * second } }
  view = View { stream, include_flagged: policy.include_flagged }
  for page in all_pages(state, view, window, PageLimits { records: limit }) {
    among_all = selection.select(page.span, records, policy)
    expect named_segments(page.selection) == named_segments(among_all)
    expect page.flags.map(((_, flag)) => flag.period)
      == flagged.filter(it => among_all.extent.overlaps(it))
  }
}
