// Reads a window from the stored data, a page at a time.
//
// What covers a moment doesn't depend on the window that it's asked for in. So a page is simply a
// shorter window, and the next one starts where it ends.
part page_rules, proofs/retrieval

import ./archive { Placed, Record, Stream }
import ./clock_flags { Flag }
import ./holes
import ./offsets { OffsetLine }
import ./page_ends { PageLimits }
import ./placement { Corrections }
import ./selection { ClockPolicy, Selection }
import ./spans { Span }
import ./state { State, rows_of_station }
import ./timeline { Segment }

// What a window asks for, apart from its time.
pub data View { stream: Stream, include_flagged: Bool = false, corrected: Bool = true }

pub data WindowPage {
  view: View,
  span: Span,  // The start of the window, or all of it.
  selection: Selection,
  segments: List<Segment>,    // The selection's, with gaps for the holes that trimming leaves.
  flagged: List<Span>,        // The periods of the flags that are near the page or its records.
  flags: List<(Text, Flag)>,  // Those that touch the page or its records, with their ids.
  corrections: Corrections,   // All of the station's, or none unless the view is corrected.
}

pub fn WindowPage.is_flagged(self, record: Placed) -> Bool { record.is_touched_by(@flagged) }

pub fn first_page(
  state: State,
  view: View,
  window: Span,
  limits: PageLimits = PageLimits {},
) -> WindowPage {
  claim result.span.start == window.start and result.span.end <= window.end
  claim timeline.reach(result.selection.segments, result.span.start, result.span.end)
  claim result.view == view and result.reports_holes()
  claim are_in_force(result.corrections, state, view)
  claim if state.archive.is_valid() { result.is_drawn_from(state) }
  claim every segment in result.selection.segments {
    selection.is_justified(segment, result.selection.records, result.policy())
      and selection.is_best(segment, result.selection.records, result.policy())
  }

  // Unless it was asked for, no record is served that any of the station's stored flags touches.
  claim every segment in result.selection.segments {
    if segment.cover is :record(chosen) and not view.include_flagged {
      every id: Text {
        if state.flags.row((view.stream.station, id)) is some(flag) {
          not flag.period.overlaps(result.selection.records[chosen].stored.span())
        }
      }
    }
  }

  // Every stored flag that touches the page is listed.
  claim every id: Text {
    if state.flags.row((view.stream.station, id)) is some(flag)
        and flag.period.overlaps(result.span) {
      any (_, listed) in result.flags { listed.period == flag.period }
    }
  }

  flags = rows_of_station(state.flags, view.stream.station)
  flagged = flags.map(((_, flag)) => flag.period)
  corrections = corrections_of(state, view)
  found = state.archive.search(view.stream, corrections, window, flagged, limits.records)

  // Each record is compared with each of the policy's periods, so it gets only those nearby.
  reach = reach_of(found.span, found.records)
  policy = ClockPolicy {
    periods: flagged.filter(it => it.overlaps(reach)),
    include_flagged: view.include_flagged,
  }

  prove every record: Placed {
    record.is_touched_by(flagged) == has_flag(state, view, record)
  }

  prove every record in found.records { policy.is_flagged(record) == record.is_touched_by(flagged) }

  var span = found.span, chosen = selection.select(span, found.records, policy)
  if page_ends.limit_payloads(span, chosen, limits.payload_bytes) is some(shorter) {
    span = shorter
    chosen = selection.select(span, chosen.records, policy)
  }

  shown_flags = flags
    .filter(((_, flag)) => flag.period.overlaps(reach) and chosen.extent.overlaps(flag.period))
    .sorted_by(((_, flag)) => flag.period.start)
  segments = holes.report(chosen.segments, chosen.records)
  WindowPage {
    view,
    span,
    selection: chosen,
    segments,
    flagged: policy.periods,
    flags: shown_flags,
    corrections,
  }
}

fn corrections_of(state: State, view: View) -> Corrections {
  claim are_in_force(result, state, view)
  claim every record: Placed {
    result.explain(record) == has_right_start(state, view, record)
  }

  Corrections(
    if view.corrected { rows_of_station(state.corrections, view.stream.station) } else { [] }
  )
}

// The span, widened to hold the whole of each record where it's stamped.
fn reach_of(span: Span, records: [Placed]) -> Span {
  claim result.start <= span.start and span.end <= result.end
  claim every record in records {
    result.start <= record.stored.span().start and record.stored.span().end <= result.end
  }

  var reach = span
  for record in records { reach = reach.hull(record.stored.span()) }
  reach
}
