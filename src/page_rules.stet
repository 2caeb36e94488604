// The terms that the claims about a page are written in.
part of retrieval

// Whether one of the station's stored flags touches the record, where it's stamped.
pub spec fn has_flag(state: State, view: View, record: Placed) -> Bool {
  any id: Text {
    state.flags.row((view.stream.station, id)) is some(flag)
      and flag.period.start < record.stored.span().end
      and record.stored.span().start < flag.period.end
  }
}

// The line of the station's correction with this id, if it applies to the record. None does
// unless the view is corrected.
pub spec fn line_for(state: State, view: View, id: Text, stored: Record) -> OffsetLine? {
  correction = try state.corrections.row((view.stream.station, id))
  if view.corrected and placement.applies(correction.line, stored.header) {
    correction.line
  } else {
    none
  }
}

// The record is stored, and is at its stamp, moved by just the correction that applies to it.
pub spec fn is_placed(state: State, view: View, record: Placed) -> Bool {
  state.archive.holds(view.stream, record.stored) and has_right_start(state, view, record)
}

spec fn has_right_start(state: State, view: View, record: Placed) -> Bool {
  opaque

  (every id: Text {
    if line_for(state, view, id, record.stored) is some(line) {
      record.start == line.true_time(record.stamp())
    }
  })
    and (record.start == record.stamp()
      or any id: Text { line_for(state, view, id, record.stored) is not none })
}

// Whether `told` is the id of the correction that applies to the record, or none if none does.
pub spec fn names_correction(state: State, view: View, told: Text?, stored: Record) -> Bool {
  opaque

  every id: Text {
    (told == id) == (line_for(state, view, id, stored) is not none)
  }
}

// These are all of the station's corrections, or none of them unless the view is corrected.
pub spec fn are_in_force(corrections: Corrections, state: State, view: View) -> Bool {
  opaque

  (every (id, listed) in corrections.all {
    view.corrected and state.corrections.row((view.stream.station, id)) == listed
  })
    and every id: Text {
      if view.corrected and state.corrections.row((view.stream.station, id)) is some(correction) {
        any (listed_id, listed) in corrections.all { listed_id == id and listed == correction }
      }
    }
}

// What the page's records were chosen by.
pub spec fn WindowPage.policy(self) -> ClockPolicy {
  ClockPolicy { periods: @flagged, include_flagged: @view.include_flagged }
}

// The page was chosen among the stored records, by the stored flags and corrections, and nothing
// was missed.
pub spec fn WindowPage.is_drawn_from(self, state: State) -> Bool {
  timeline.reach(@selection.segments, @span.start, @span.end)
    and selection.are_chosen(@selection.segments, @selection.records, @policy())
    and @misses_nothing(state)
    and every record in @selection.records {
      is_placed(state, @view, record) and @is_flagged(record) == has_flag(state, @view, record)
    }
}

// It has each stored record that comes within half a sample of it, or a better one to stand for it.
spec fn WindowPage.misses_nothing(self, state: State) -> Bool {
  every placed: Placed {
    if is_placed(state, @view, placed) and placed.timing().span_with_slack().overlaps(@span) {
      any record in @selection.records {
        (record.stands_in_for(placed) or record.outranks_through(placed, @span))
          and has_flag(state, @view, record) == has_flag(state, @view, placed)
      }
    }
  }
}

// Its segments are the selection's, apart from the holes that are now gaps.
pub spec fn WindowPage.reports_holes(self) -> Bool {
  timeline.reach(@segments, @span.start, @span.end)
    and holes.has_same_samples(@segments, @selection.segments, @selection.records)
    and holes.hides_none(@segments, @selection.records)
}
