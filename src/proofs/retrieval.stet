// What follows from the claims about a page: its seams are tight, and any two pages agree.
part of retrieval

// The id that a page's corrections give a record is that of the stored one that applies to it.
pub proof fn name_is_right(corrections: Corrections, state: State, view: View) {
  require are_in_force(corrections, state, view)

  claim every told: Text? {
    every stored: Record {
      if corrections.name(told, stored) { names_correction(state, view, told, stored) }
    }
  }
}

// Where one segment of a page meets the next, their samples are at most half a sample out.
pub proof fn seams_are_tight(state: State, page: WindowPage) {
  require state.archive.is_valid() and page.is_drawn_from(state) and page.reports_holes()

  claim every i in 1..page.segments.size {
    selection.is_tight(page.segments[i - 1], page.segments[i], page.selection.records)
  }

  (segments, records) = (page.segments, page.selection.records)

  // Records that tied could take turns anywhere, and both be cut.
  prove every one in records {
    every other in records { one == other or one.rank() != other.rank() }
  } by {
    // A rank has the file and the position, which name one stored record.
    archive.ranks_differ(state.archive, page.view.stream, one.stored, other.stored)
  }

  prove every i in 1..segments.size {
    selection.is_tight(segments[i - 1], segments[i], records)
  } by {
    if segments[i - 1].cover is :record(_) and segments[i].cover is :record(_) {
      selection.seam_is_tight(segments[i - 1], segments[i], records, page.policy())
    }
  }
}

// Two archives that place the same records alike, and flag the same ones, cover a moment alike. It
// doesn't matter which window or page the moment is in, or which copies each search dropped.
pub proof fn pages_agree(
  state: State,
  page: WindowPage,
  segment: Segment,
  other_state: State,
  other_page: WindowPage,
  other_segment: Segment,
  at: Int,
) {
  require every record: Placed {
    is_placed(state, page.view, record) == is_placed(other_state, other_page.view, record)
      and has_flag(state, page.view, record) == has_flag(other_state, other_page.view, record)
  }

  require page.view.include_flagged == other_page.view.include_flagged
  require page.is_drawn_from(state) and page.has_at(segment, at)
  require other_page.is_drawn_from(other_state) and other_page.has_at(other_segment, at)

  claim selection.is_same_cover(
    segment.cover, page.selection.records, other_segment.cover, other_page.selection.records,
  )

  pages_match(state, page, other_state, other_page, at)
  pages_match(other_state, other_page, state, page, at)
  selection.choice_is_unique(
    page.selection.records,
    page.policy(),
    segment.cover,
    other_page.selection.records,
    other_page.policy(),
    other_segment.cover,
    at,
  )
}

spec fn WindowPage.has_at(self, segment: Segment, at: Int) -> Bool {
  @span.has(at) and segment.span.has(at) and @selection.segments.has(segment)
}

proof fn pages_match(
  state: State,
  page: WindowPage,
  other_state: State,
  other_page: WindowPage,
  at: Int,
) {
  require every record: Placed {
    is_placed(state, page.view, record) == is_placed(other_state, other_page.view, record)
      and has_flag(state, page.view, record) == has_flag(other_state, other_page.view, record)
  }

  require page.span.start <= at < page.span.end
    and page.view.include_flagged == other_page.view.include_flagged
  require page.is_drawn_from(state) and other_page.is_drawn_from(other_state)

  claim selection.match_at(
    page.selection.records,
    page.policy(),
    other_page.selection.records,
    other_page.policy(),
    at,
  )
}

// Every stored record has a place, so the claims about placed records leave none of them out.
pub proof fn each_record_is_placed(state: State, page: WindowPage, stored: Record) {
  require are_in_force(page.corrections, state, page.view)
  require state.archive.holds(page.view.stream, stored)

  claim any placed: Placed {
    placed.stored == stored and is_placed(state, page.view, placed)
  }

  stamp = stored.header.timing.start
  applied = page.corrections.all.first_where(((_, it)) => placement.applies(it.line, stored.header))
  start = if applied is some((_, correction)) { correction.line.true_time(stamp) } else { stamp }
  prove page.corrections.explain(Placed { stored, start })
  prove is_placed(state, page.view, Placed { stored, start })
}

// Only the lines that stand now decide where a record is, and not their ids or their history.
pub proof fn places_agree(state: State, other: State, view: View, record: Placed) {
  require state.archive.holds(view.stream, record.stored)
    == other.archive.holds(view.stream, record.stored)
  require has_lines_of(state, other, view.stream.station)
    and has_lines_of(other, state, view.stream.station)

  claim is_placed(state, view, record) == is_placed(other, view, record)
}

spec fn has_lines_of(state: State, other: State, station: Text) -> Bool {
  every other_id: Text {
    if other.corrections.row((station, other_id)) is some(correction) {
      any id: Text {
        state.corrections.row((station, id))?.line == correction.line
      }
    }
  }
}
