// Carries what's proved of a page over to its reply.
part of windows

// The segments so far name their records by position in `used`, which has no others.
spec fn are_numbered(segments: [SegmentJson], used: [Size], page: WindowPage) -> Bool {
  segments.size <= page.segments.size
    and (every i, segment in segments { segment.matches(page.segments[i], page.selection.records) })
    and (every i, segment in segments {
      if segment is :samples(samples) {
        used.get(samples.record) is some(index) and page.segments[i].cover == :record(index)
      }
    })
    and every index in used {
      any segment in page.segments { segment.cover == :record(index) }
    }
}

proof fn carries_over(page: WindowPage, reply: WindowJson, state: State) {
  require reply.tells(page, state.archive)
  require page.reports_holes()
  require retrieval.are_in_force(page.corrections, state, page.view)
  require every segment in page.selection.segments {
    selection.is_justified(segment, page.selection.records, page.policy())
      and selection.is_best(segment, page.selection.records, page.policy())
  }

  claim reply.has_no_hole()
  claim if state.archive.is_valid() and page.is_drawn_from(state) { reply.hides_no_hole() }
  claim if page.is_drawn_from(state) {
    reply.tells_a_page(state, page.view)
      and (every shown in reply.records { shown.may_be_sent(state, page.view) })
      and every segment in reply.segments {
        is_best_stored(segment, reply.records, state, page.view)
      }
  }

  if page.is_drawn_from(state) {
    records_are_stored(reply, page, state)
    prove every i, segment in reply.segments {
      is_best_stored(segment, reply.records, state, page.view)
    } by {
      if page.segments[i].cover != :gap(:no_samples) {
        segment_is_best(segment, reply.records, page.segments[i], page, state)
      }
    }

    if state.archive.is_valid() { no_hole_is_hidden(reply, page, state) }
  }
}

proof fn no_hole_is_hidden(reply: WindowJson, page: WindowPage, state: State) {
  require state.archive.is_valid() and page.is_drawn_from(state) and page.reports_holes()
  require reply.tells(page, state.archive)

  claim reply.hides_no_hole()

  (segments, records) = (page.segments, page.selection.records)
  retrieval.seams_are_tight(state, page)
  prove every i in -1..segments.size + 1 { reply.keep_at(i) == holes.keep_at(segments, records, i) }
  prove every last in 0..segments.size {
    every first in 0..last {
      if reply.are_neighbors(first, last) { reply.is_hole_small(first, last) }
    }
  } by {
    prove holes.are_neighbors(segments, records, first, last)
    hole_is_as_told(reply, page, state.archive, first, last)
  }
}

proof fn hole_is_as_told(
  reply: WindowJson,
  page: WindowPage,
  archive: Archive,
  first: Int,
  last: Int,
) {
  require 0 <= first < last < page.segments.size and reply.tells(page, archive)
  require holes.is_hole_small(page.segments[first], page.segments[last], page.selection.records)

  claim reply.is_hole_small(first, last)
}

proof fn records_are_stored(reply: WindowJson, page: WindowPage, state: State) {
  require page.is_drawn_from(state) and page.reports_holes()
  require retrieval.are_in_force(page.corrections, state, page.view)
  require reply.tells(page, state.archive)
  require every segment in page.selection.segments {
    selection.is_justified(segment, page.selection.records, page.policy())
  }

  claim every shown in reply.records { shown.may_be_sent(state, page.view) }

  retrieval.name_is_right(page.corrections, state, page.view)
}

proof fn segment_is_best(
  told: SegmentJson,
  records: [RecordJson],
  segment: Segment,
  page: WindowPage,
  state: State,
) {
  require page.is_drawn_from(state) and page.selection.segments.has(segment)
  require told.tells(records, segment, page, state.archive)
  require selection.is_justified(segment, page.selection.records, page.policy())
  require selection.is_best(segment, page.selection.records, page.policy())

  claim is_best_stored(told, records, state, page.view)

  timeline.stay_inside(page.selection.segments, page.span.start, page.span.end)
  prove every placed: Placed {
    if retrieval.is_placed(state, page.view, placed) and placed.span().overlaps(segment.span) {
      any found in page.selection.records {
        (found.stands_in_for(placed) or found.outranks_through(placed, page.span))
          and page.is_flagged(found) == retrieval.has_flag(state, page.view, placed)
      }
    }
  }
}

// The reply has these segments, trimmed from these records.
spec fn WindowJson.has_trims(self, segments: [Segment], records: [Placed]) -> Bool {
  @segments.size == segments.size and every position, segment in @segments {
    match segment {
      :gap(_) => segments[position].cover is :gap(_)
      :samples(samples) => runs.part_at(segments, records, position) is some((span, timing))
        and samples.skip == timing.trim_to(span).skip
        and samples.keep == timing.trim_to(span).keep
        and @records.get(samples.record) is some(shown)
        and nanos_of(shown.start) == timing.start
        and shown.rate == timing.rate
    }
  }
}

proof fn runs_carry_over(reply: WindowJson, segments: [Segment], records: [Placed], joined: [Run]) {
  require reply.has_trims(segments, records) and reply.runs.size == joined.size
  require every i, run in joined {
    reply.runs[i].shows(run) and run.keeps_time(segments, records)
  }

  require every position in 0..segments.size {
    runs.samples_at(segments, records, position) == 0
      or any run in joined { run.segments.has(position) }
  }

  claim reply.has_true_runs()

  prove every i, shown in reply.runs { reply.is_true_run(shown) } by {
    run_is_true(reply, segments, records, joined[i], shown)
  }
}

spec fn RunJson.shows(self, run: Run) -> Bool {
  nanos_of(@start) == run.span.start
    and @rate == run.rate
    and @sample_count == run.sample_count
    and @segments == run.segments
}

proof fn run_is_true(
  reply: WindowJson,
  segments: [Segment],
  records: [Placed],
  run: Run,
  shown: RunJson,
) {
  require reply.has_trims(segments, records)
    and shown.shows(run)
    and run.keeps_time(segments, records)

  claim reply.is_true_run(shown)

  counts_agree(reply, segments, records, run.segments)
}

proof fn counts_agree(reply: WindowJson, segments: [Segment], records: [Placed], positions: [Int]) {
  require reply.has_trims(segments, records)

  claim reply.samples_in(positions) == runs.samples_in(segments, records, positions)
}

spec fn has_no_repeats(used: [Size]) -> Bool {
  every j in 0..used.size {
    every i in 0..j { used[i] != used[j] }
  }
}

proof fn marked_stay_apart(
  reply: WindowJson,
  page: WindowPage,
  used: [Size],
  marked: Set<Size>,
  joined: [Run],
) {
  require reply.segments.size == page.segments.size and are_numbered(reply.segments, used, page)
  require has_no_repeats(used)
    and reply.records.size == used.size
    and reply.runs.size == joined.size
  require every i, shown in reply.records {
    if shown.overlaps_own_file { marked.has(used[i]) }
  }

  require every i, run in joined {
    reply.runs[i].shows(run) and run.keeps_apart(page.segments, marked)
  }

  claim every run in reply.runs { reply.keeps_marked_apart(run) }
}

proof fn splices_stay_shown(
  reply: WindowJson,
  page: WindowPage,
  archive: Archive,
  used: [Size],
  joined: [Run],
) {
  require reply.tells(page, archive) and are_numbered(reply.segments, used, page)
  require has_no_repeats(used) and reply.runs.size == joined.size
  require every i, run in joined {
    reply.runs[i].shows(run)
      and run.keeps_time(page.segments, page.selection.records)
      and run.hides_no_splice(page.segments, page.selection.records)
  }

  claim every run in reply.runs { reply.hides_no_splice(run) }

  prove every k, run in reply.runs {
    every i in 1..run.segments.size {
      not reply.is_splice(run.segments[i - 1], run.segments[i], run.rate)
    }
  } by {
    prove joined[k].segments == run.segments
    before = page.selection.records[runs.record_at(page.segments, run.segments[i - 1]) else never]
    next = page.selection.records[runs.record_at(page.segments, run.segments[i]) else never]
    timing.overlap_at_one_rate(before.timing(), next.timing())
  }
}
