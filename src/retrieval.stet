// Reads a window from the stored data, a page at a time.
//
// What covers a moment doesn't depend on the window that it's asked for in. So a page is simply a
// shorter window, and the next one starts where it ends.
import ./archive { Record, Stream }
import ./clock_flags { Flag }
import ./selection { ClockPolicy, Selection }
import ./spans { Span }
import ./state { State }
import ./timeline

// Roughly how many records a page looks at, and how many bytes of payloads it may have.
pub data PageLimits { records: Int = 10_000, payload_bytes: Int = 16 << 20 }

pub data WindowPage {
  span: Span,  // The start of the window, or all of it.
  selection: Selection,
  policy: ClockPolicy,
  flags: List<(Text, Flag)>,  // Those that touch the page or its records, with their ids.
}

pub fn first_page(
  state: State,
  stream: Stream,
  window: Span,
  include_flagged: Bool,
  limits: PageLimits = PageLimits {},
) -> WindowPage {
  claim result.span.start == window.start and result.span.end <= window.end
  claim timeline.reach(result.selection.segments, result.span.start, result.span.end)
  claim result.policy.include_flagged == include_flagged

  // The choice is made among the stored records, and none that could matter is missed.
  claim state.archive.is_searched(stream, result.span, result.selection.records)
  claim if state.archive.is_valid() {
    every record in result.selection.records { state.archive.holds(stream, record) }
  }

  claim every segment in result.selection.segments {
    selection.is_justified(segment, result.selection.records, result.policy)
      and selection.is_best(segment, result.selection.records, result.policy)
  }

  // Unless it was asked for, no record is served that any of the station's stored flags touches.
  claim every segment in result.selection.segments {
    if segment.cover is :record(chosen) and not include_flagged {
      every id: Text {
        if state.flags.row((stream.station, id)) is some(flag) {
          not flag.period.overlaps(result.selection.records[chosen].span())
        }
      }
    }
  }

  found = state.archive.search(stream, window, limits.records)
  flags = flags_touching(state, stream.station, reach_of(found.span, found.records))
  policy = ClockPolicy { periods: flags.map(((_, flag)) => flag.period), include_flagged }

  var span = found.span, chosen = selection.select(span, found.records, policy)
  if first_over_budget(chosen, limits.payload_bytes) is some(end) {
    span = Span { start: span.start, end }
    chosen = selection.select(span, found.records, policy)
  }

  shown_flags = flags.filter(((_, flag)) => flag.period.overlaps(chosen.extent))
  WindowPage { span, selection: chosen, policy, flags: shown_flags }
}

// In order of their starts.
fn flags_touching(state: State, station: Str, span: Span) -> List<(Text, Flag)> {
  claim every id: Text {
    if state.flags.row((station, id)) is some(flag) and flag.period.overlaps(span) {
      any (_, listed) in result { listed.period == flag.period }
    }
  }

  var touching = List<(Text, Flag)>()
  rows = state.flags.all().under(station).to_list()
  for done, ((_, id), flag) in rows {
    invariant every i in 0..done {
      if rows[i].1.period.overlaps(span) {
        any (_, listed) in touching { listed.period == rows[i].1.period }
      }
    }

    if flag.period.overlaps(span) { touching.push((id, flag)) }
  }

  prove every id: Text {
    if state.flags.row((station, id)) is some(flag) {
      any (_, stored) in rows { stored == flag }
    }
  }

  touching.sorted_by(((_, flag)) => flag.period.start)
}

// The span, widened to hold the whole of each record.
fn reach_of(span: Span, records: [Record]) -> Span {
  claim every record in records {
    result.start <= record.span().start and record.span().end <= result.end
  }

  var reach = span
  for record in records { reach = reach.hull(record.span()) }
  reach
}

// The start of the first segment whose record doesn't fit. The first record always does.
fn first_over_budget(chosen: Selection, max_bytes: Int) -> Int? {
  var counted = Set<Int>(), bytes = 0
  for segment in chosen.segments {
    :record(index) = segment.cover else continue
    if counted.has(index) { continue }
    bytes += chosen.records[index].header.payload_size
    if bytes > max_bytes and not counted.is_empty() { return segment.span.start }
    counted.add(index)
  }

  none
}
