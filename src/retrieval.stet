// Reads a window from the stored data, a page at a time.
//
// What covers a moment doesn't depend on the window that it's asked for in. So a page is simply a
// shorter window, and the next one starts where it ends.
import ./archive { Placed, Record, Stream }
import ./clock_corrections
import ./clock_flags { Flag }
import ./holes
import ./offsets { OffsetLine }
import ./page_ends { PageLimits }
import ./placement { Corrections }
import ./selection { ClockPolicy, Selection }
import ./spans { Span }
import ./state { State }
import ./timeline { Segment }

// What a window asks for, apart from its time.
pub data View { stream: Stream, include_flagged: Bool = false, corrected: Bool = true }

pub data WindowPage {
  view: View,
  span: Span,  // The start of the window, or all of it.
  selection: Selection,
  segments: List<Segment>,    // The selection's, with gaps for the holes that trimming leaves.
  flagged: List<Span>,        // The periods of the flags that are near the page or its records.
  flags: List<(Text, Flag)>,  // Those that touch the page or its records, with their ids.
  corrections: Corrections,   // All of the station's, or none unless the view is corrected.
}

pub fn WindowPage.is_flagged(self, record: Placed) -> Bool { record.is_touched_by(@flagged) }

// What its records were chosen by.
pub spec fn WindowPage.policy(self) -> ClockPolicy {
  ClockPolicy { periods: @flagged, include_flagged: @view.include_flagged }
}

// Whether one of the station's stored flags touches the record, where it's stamped.
pub spec fn has_flag(state: State, view: View, record: Placed) -> Bool {
  any id: Text {
    state.flags.row((view.stream.station, id)) is some(flag)
      and flag.period.start < record.stored.span().end
      and record.stored.span().start < flag.period.end
  }
}

// The line of the station's correction with this id, if it applies to the record. None does
// unless the view is corrected.
pub spec fn line_for(state: State, view: View, id: Text, stored: Record) -> OffsetLine? {
  correction = try state.corrections.row((view.stream.station, id))
  if view.corrected and placement.applies(correction.line, stored.header) {
    correction.line
  } else {
    none
  }
}

// The record is stored, and is at its stamp, moved by just the correction that applies to it.
pub spec fn is_placed(state: State, view: View, record: Placed) -> Bool {
  state.archive.holds(view.stream, record.stored) and has_right_start(state, view, record)
}

spec fn has_right_start(state: State, view: View, record: Placed) -> Bool {
  opaque

  (every id: Text {
    if line_for(state, view, id, record.stored) is some(line) {
      record.start == line.true_time(record.stamp())
    }
  })
    and (record.start == record.stamp()
      or any id: Text { line_for(state, view, id, record.stored) is not none })
}

// Whether `told` is the id of the correction that applies to the record, or none if none does.
pub spec fn names_correction(state: State, view: View, told: Text?, stored: Record) -> Bool {
  opaque

  every id: Text {
    (told == id) == (line_for(state, view, id, stored) is not none)
  }
}

// These are all of the station's corrections, or none of them unless the view is corrected.
pub spec fn are_in_force(corrections: Corrections, state: State, view: View) -> Bool {
  opaque

  (every (id, listed) in corrections.all {
    view.corrected and state.corrections.row((view.stream.station, id)) == listed
  })
    and every id: Text {
      if view.corrected and state.corrections.row((view.stream.station, id)) is some(correction) {
        any (listed_id, listed) in corrections.all { listed_id == id and listed == correction }
      }
    }
}

// The page was chosen among the stored records, by the stored flags and corrections, and nothing
// was missed.
pub spec fn WindowPage.is_drawn_from(self, state: State) -> Bool {
  timeline.reach(@selection.segments, @span.start, @span.end)
    and selection.are_chosen(@selection.segments, @selection.records, @policy())
    and @misses_nothing(state)
    and every record in @selection.records {
      is_placed(state, @view, record) and @is_flagged(record) == has_flag(state, @view, record)
    }
}

// It has each stored record that comes within half a sample of it, or a better one to stand for it.
spec fn WindowPage.misses_nothing(self, state: State) -> Bool {
  every placed: Placed {
    if is_placed(state, @view, placed) and placed.timing().span_with_slack().overlaps(@span) {
      any record in @selection.records {
        (record.stands_in_for(placed) or record.outranks_through(placed, @span))
          and has_flag(state, @view, record) == has_flag(state, @view, placed)
      }
    }
  }
}

// Its segments are the selection's, apart from the holes that are now gaps.
pub spec fn WindowPage.reports_holes(self) -> Bool {
  timeline.reach(@segments, @span.start, @span.end)
    and holes.has_same_samples(@segments, @selection.segments, @selection.records)
    and holes.hides_none(@segments, @selection.records)
}

pub fn first_page(
  state: State,
  view: View,
  window: Span,
  limits: PageLimits = PageLimits {},
) -> WindowPage {
  claim result.span.start == window.start and result.span.end <= window.end
  claim timeline.reach(result.selection.segments, result.span.start, result.span.end)
  claim result.view == view and result.reports_holes()
  claim are_in_force(result.corrections, state, view)
  claim if state.archive.is_valid() { result.is_drawn_from(state) }
  claim every segment in result.selection.segments {
    selection.is_justified(segment, result.selection.records, result.policy())
      and selection.is_best(segment, result.selection.records, result.policy())
  }

  // Unless it was asked for, no record is served that any of the station's stored flags touches.
  claim every segment in result.selection.segments {
    if segment.cover is :record(chosen) and not view.include_flagged {
      every id: Text {
        if state.flags.row((view.stream.station, id)) is some(flag) {
          not flag.period.overlaps(result.selection.records[chosen].stored.span())
        }
      }
    }
  }

  // Every stored flag that touches the page is listed.
  claim every id: Text {
    if state.flags.row((view.stream.station, id)) is some(flag)
        and flag.period.overlaps(result.span) {
      any (_, listed) in result.flags { listed.period == flag.period }
    }
  }

  flags = flags_of(state, view.stream.station)
  flagged = flags.map(((_, flag)) => flag.period)
  corrections = corrections_of(state, view)
  found = state.archive.search(view.stream, corrections, window, flagged, limits.records)

  // Each record is compared with each of the policy's periods, so it gets only those nearby.
  reach = reach_of(found.span, found.records)
  policy = ClockPolicy {
    periods: flagged.filter(it => it.overlaps(reach)),
    include_flagged: view.include_flagged,
  }

  prove every record: Placed {
    record.is_touched_by(flagged) == has_flag(state, view, record)
  }

  prove every record in found.records { policy.is_flagged(record) == record.is_touched_by(flagged) }

  var span = found.span, chosen = selection.select(span, found.records, policy)
  if page_ends.limit_payloads(span, chosen, limits.payload_bytes) is some(shorter) {
    span = shorter
    chosen = selection.select(span, chosen.records, policy)
  }

  shown_flags = flags
    .filter(((_, flag)) => flag.period.overlaps(reach) and chosen.extent.overlaps(flag.period))
    .sorted_by(((_, flag)) => flag.period.start)
  segments = holes.report(chosen.segments, chosen.records)
  WindowPage {
    view,
    span,
    selection: chosen,
    segments,
    flagged: policy.periods,
    flags: shown_flags,
    corrections,
  }
}

fn corrections_of(state: State, view: View) -> Corrections {
  claim are_in_force(result, state, view)
  claim every record: Placed {
    result.explain(record) == has_right_start(state, view, record)
  }

  Corrections(
    if view.corrected { clock_corrections.all_of(state, view.stream.station) } else { [] }
  )
}

pub proof fn name_is_right(corrections: Corrections, state: State, view: View) {
  require are_in_force(corrections, state, view)

  claim every told: Text? {
    every stored: Record {
      if corrections.name(told, stored) { names_correction(state, view, told, stored) }
    }
  }
}

// All of the station's flags, with their ids.
fn flags_of(state: State, station: Str) -> List<(Text, Flag)> {
  claim every id: Text {
    if state.flags.row((station, id)) is some(flag) {
      any (_, listed) in result { listed.period == flag.period }
    }
  }

  claim every (id, listed) in result { state.flags.row((station, id)) == listed }

  rows = state.flags.all().under(station).to_list()
  prove every (key, flag) in rows { key.0 == station and state.flags.row(key) == flag }

  rows.map((((_, id), flag)) => (id, flag))
}

// The span, widened to hold the whole of each record where it's stamped.
fn reach_of(span: Span, records: [Placed]) -> Span {
  claim result.start <= span.start and span.end <= result.end
  claim every record in records {
    result.start <= record.stored.span().start and record.stored.span().end <= result.end
  }

  var reach = span
  for record in records { reach = reach.hull(record.stored.span()) }
  reach
}

// Where one segment of a page meets the next, their samples are at most half a sample out.
pub proof fn seams_are_tight(state: State, page: WindowPage) {
  require state.archive.is_valid() and page.is_drawn_from(state) and page.reports_holes()

  claim every i in 1..page.segments.size {
    selection.is_tight(page.segments[i - 1], page.segments[i], page.selection.records)
  }

  (segments, records) = (page.segments, page.selection.records)

  // Records that tied could take turns anywhere, and both be cut.
  prove every one in records {
    every other in records { one == other or one.rank() != other.rank() }
  } by {
    // A rank has the file and the position, which name one stored record.
    archive.ranks_differ(state.archive, page.view.stream, one.stored, other.stored)
  }

  prove every i in 1..segments.size {
    selection.is_tight(segments[i - 1], segments[i], records)
  } by {
    if segments[i - 1].cover is :record(_) and segments[i].cover is :record(_) {
      selection.seam_is_tight(segments[i - 1], segments[i], records, page.policy())
    }
  }
}

// Two archives that place the same records alike, and flag the same ones, cover a moment alike. It
// doesn't matter which window or page the moment is in, or which copies each search dropped.
pub proof fn pages_agree(
  state: State,
  page: WindowPage,
  segment: Segment,
  other_state: State,
  other_page: WindowPage,
  other_segment: Segment,
  at: Int,
) {
  require every record: Placed {
    is_placed(state, page.view, record) == is_placed(other_state, other_page.view, record)
      and has_flag(state, page.view, record) == has_flag(other_state, other_page.view, record)
  }

  require page.view.include_flagged == other_page.view.include_flagged
  require page.is_drawn_from(state) and page.has_at(segment, at)
  require other_page.is_drawn_from(other_state) and other_page.has_at(other_segment, at)

  claim selection.is_same_cover(
    segment.cover, page.selection.records, other_segment.cover, other_page.selection.records,
  )

  pages_match(state, page, other_state, other_page, at)
  pages_match(other_state, other_page, state, page, at)
  selection.choice_is_unique(
    page.selection.records,
    page.policy(),
    segment.cover,
    other_page.selection.records,
    other_page.policy(),
    other_segment.cover,
    at,
  )
}

spec fn WindowPage.has_at(self, segment: Segment, at: Int) -> Bool {
  @span.has(at) and segment.span.has(at) and @selection.segments.has(segment)
}

proof fn pages_match(
  state: State,
  page: WindowPage,
  other_state: State,
  other_page: WindowPage,
  at: Int,
) {
  require every record: Placed {
    is_placed(state, page.view, record) == is_placed(other_state, other_page.view, record)
      and has_flag(state, page.view, record) == has_flag(other_state, other_page.view, record)
  }

  require page.span.start <= at < page.span.end
    and page.view.include_flagged == other_page.view.include_flagged
  require page.is_drawn_from(state) and other_page.is_drawn_from(other_state)

  claim selection.match_at(
    page.selection.records,
    page.policy(),
    other_page.selection.records,
    other_page.policy(),
    at,
  )
}

// Every stored record has a place, so the claims about placed records leave none of them out.
pub proof fn each_record_is_placed(state: State, page: WindowPage, stored: Record) {
  require are_in_force(page.corrections, state, page.view)
  require state.archive.holds(page.view.stream, stored)

  claim any placed: Placed {
    placed.stored == stored and is_placed(state, page.view, placed)
  }

  stamp = stored.header.timing.start
  applied = page.corrections.all.first_where(((_, it)) => placement.applies(it.line, stored.header))
  start = if applied is some((_, correction)) { correction.line.true_time(stamp) } else { stamp }
  prove page.corrections.explain(Placed { stored, start })
  prove is_placed(state, page.view, Placed { stored, start })
}

// Only the lines that stand now decide where a record is, and not their ids or their history.
pub proof fn places_agree(state: State, other: State, view: View, record: Placed) {
  require state.archive.holds(view.stream, record.stored)
    == other.archive.holds(view.stream, record.stored)
  require has_lines_of(state, other, view.stream.station)
    and has_lines_of(other, state, view.stream.station)

  claim is_placed(state, view, record) == is_placed(other, view, record)
}

spec fn has_lines_of(state: State, other: State, station: Text) -> Bool {
  every other_id: Text {
    if other.corrections.row((station, other_id)) is some(correction) {
      any id: Text {
        state.corrections.row((station, id))?.line == correction.line
      }
    }
  }
}
