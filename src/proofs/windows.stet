// Carries what's proved of a page over to its reply.
part of windows

// The segments so far name their records by position in `used`, which has no others.
spec fn are_numbered(segments: [SegmentJson], used: [Size], chosen: Selection) -> Bool {
  segments.size <= chosen.segments.size
    and (every i, segment in segments { segment.matches(chosen.segments[i], chosen.records) })
    and (every i, segment in segments {
      if segment is :samples(samples) {
        used.get(samples.record) is some(index) and chosen.segments[i].cover == :record(index)
      }
    })
    and every index in used {
      any segment in chosen.segments { segment.cover == :record(index) }
    }
}

proof fn carries_over(page: WindowPage, reply: WindowJson, state: State, stream: Stream) {
  require reply.tells(page, state.archive, stream)
  require timeline.reach(page.selection.segments, page.span.start, page.span.end)
  require every segment in page.selection.segments {
    selection.is_justified(segment, page.selection.records, page.policy)
      and selection.is_best(segment, page.selection.records, page.policy)
  }

  claim reply.has_no_hole()
  claim if page.is_drawn_from(state, stream) {
    reply.tells_a_page(state, stream, page.policy.include_flagged)
      and (every shown in reply.records {
        shown.may_be_sent(state, stream, page.policy.include_flagged)
      })
      and every segment in reply.segments {
        is_best_stored(segment, reply.records, state, stream, page.policy.include_flagged)
      }
  }

  if page.is_drawn_from(state, stream) {
    records_are_stored(reply, page, state, stream)
    prove every i, segment in reply.segments {
      is_best_stored(segment, reply.records, state, stream, page.policy.include_flagged)
    } by {
      segment_is_best(segment, reply.records, page.selection.segments[i], page, state, stream)
    }
  }
}

proof fn records_are_stored(reply: WindowJson, page: WindowPage, state: State, stream: Stream) {
  require page.is_drawn_from(state, stream) and reply.tells(page, state.archive, stream)
  require every segment in page.selection.segments {
    selection.is_justified(segment, page.selection.records, page.policy)
  }

  claim every shown in reply.records {
    shown.may_be_sent(state, stream, page.policy.include_flagged)
  }
}

proof fn segment_is_best(
  told: SegmentJson,
  records: [RecordJson],
  segment: Segment,
  page: WindowPage,
  state: State,
  stream: Stream,
) {
  require page.is_drawn_from(state, stream) and page.selection.segments.has(segment)
  require told.tells(records, segment, page, state.archive, stream)
  require selection.is_justified(segment, page.selection.records, page.policy)
  require selection.is_best(segment, page.selection.records, page.policy)

  claim is_best_stored(told, records, state, stream, page.policy.include_flagged)

  timeline.stay_inside(page.selection.segments, page.span.start, page.span.end)
  prove every stored: Record {
    if state.archive.holds(stream, stored) and stored.span().overlaps(segment.span) {
      any found in page.selection.records {
        found.stands_in_for(stored)
          and page.policy.is_flagged(found) == retrieval.has_flag(state, stream, stored)
      }
    }
  }
}
