// The terms that the claims about a window's reply are written in.
part of windows

spec fn SegmentJson.start(self) -> Int {
  nanos_of(match self {
    :samples(samples) => samples.start
    :gap(gap) => gap.start
  })
}

spec fn SegmentJson.end(self) -> Int {
  nanos_of(match self {
    :samples(samples) => samples.end
    :gap(gap) => gap.end
  })
}

spec fn WindowJson.has_no_hole(self) -> Bool {
  not @segments.is_empty()
    and @segments[0].start() == nanos_of(@start)
    and @segments[@segments.size - 1].end() == nanos_of(@end)
    and (every segment in @segments { segment.start() < segment.end() })
    and every i in 1..@segments.size { @segments[i - 1].end() == @segments[i].start() }
}

spec fn WindowJson.covers(self, start: Int, end: Int) -> Bool {
  @has_no_hole() and nanos_of(@start) == start and match @next {
    none => nanos_of(@end) == end
    some(next) => next == @end and start < nanos_of(next) < end
  }
}

spec fn WindowJson.hides_no_hole(self) -> Bool {
  every last in 0..@segments.size {
    every first in 0..last {
      if @are_neighbors(first, last) { @is_hole_small(first, last) }
    }
  }
}

// Nothing between the two keeps a sample, and each either keeps one or is at a gap or an edge.
spec fn WindowJson.are_neighbors(self, first: Int, last: Int) -> Bool {
  (every i in first + 1..last { @keep_at(i) == 0 })
    and (@keep_at(first) != 0 or @keep_at(first - 1) is none)
    and (@keep_at(last) != 0 or @keep_at(last + 1) is none)
}

spec fn WindowJson.keep_at(self, position: Int) -> Int? {
  :samples(samples) = try @segments.get(position) else return none
  samples.keep
}

// As a client would work it out, it's at most half of the longer sample, plus a nanosecond.
spec fn WindowJson.is_hole_small(self, first: Int, last: Int) -> Bool {
  (some(:samples(left)), some(:samples(right))) =
    (@segments.get(first), @segments.get(last)) else return true
  before = @records.get(left.record) else return false
  after = @records.get(right.record) else return false
  after.time_of(right.skip) - before.time_of(left.skip + left.keep)
    <= max(before.half_sample(), after.half_sample()) + 1
}

spec fn RecordJson.time_of(self, index: Int) -> Int {
  nanos_of(@start) + index * 1_000_000_000_000_000_000 / @rate.units
}

spec fn RecordJson.half_sample(self) -> Int { 500_000_000_000_000_000 / @rate.units }

spec fn WindowJson.has_true_runs(self) -> Bool {
  (every position in 0..@segments.size {
    (@keep_at(position) else 0) == 0 or any run in @runs { run.segments.has(position) }
  }) and every run in @runs { @is_true_run(run) }
}

spec fn WindowJson.is_true_run(self, run: RunJson) -> Bool {
  run.sample_count == @samples_in(run.segments) and every i, position in run.segments {
    @is_on_time(position, run, @samples_in(run.segments[..i]))
  }
}

spec fn WindowJson.samples_in(self, positions: [Int]) -> Int {
  positions.sum(position => @keep_at(position) else 0)
}

// Whether the run has the right times for a segment's samples, which follow `before` others in it.
spec fn WindowJson.is_on_time(self, position: Int, run: RunJson, before: Int) -> Bool {
  some(:samples(samples)) = @segments.get(position) else return false
  record = @records.get(samples.record) else return false
  record.rate == run.rate and every i in 0..samples.keep {
    by_record = scaled_time(record.start, record.rate, samples.skip + i)
    by_run = scaled_time(run.start, run.rate, before + i)
    2 * (by_record - by_run).abs() < one_sample
  }
}

// A sample's time in nanoseconds, multiplied by its rate's units so that nothing is rounded.
spec fn scaled_time(start: Timestamp, rate: Rate, index: Int) -> Int {
  nanos_of(start) * rate.units + index * one_sample
}

const one_sample = 1_000_000_000_000_000_000

spec fn RecordJson.shows(self, record: Placed, archive: Archive, stream: Stream) -> Bool {
  codec.hex_decoded(@file) is some(file)
    and file == record.stored.file[..]
    and @position == record.stored.position
    and @quality == record.stored.header.quality
    and @revision == record.stored.header.revision
    and nanos_of(@start) == record.start
    and nanos_of(@stamped_start) == record.stored.header.timing.start
    and @sample_count == record.timing().sample_count
    and @rate == record.timing().rate
    and archive.payload_of(stream, record.stored) == @payload
    and archive.holds_mark(stream, record.stored) == @overlaps_own_file
}

spec fn RecordJson.is_copy_of(self, placed: Placed, state: State, view: View) -> Bool {
  retrieval.is_placed(state, view, placed)
    and @shows(placed, state.archive, view.stream)
    and retrieval.names_correction(state, view, @correction, placed.stored)
    and @is_flagged == retrieval.has_flag(state, view, placed)
}

spec fn RecordJson.may_be_sent(self, state: State, view: View) -> Bool {
  (view.include_flagged or not @is_flagged)
    and any placed: Placed { @is_copy_of(placed, state, view) }
}

spec fn RecordJson.has_true_mark(self, archive: Archive, stream: Stream) -> Bool {
  any placed: Placed {
    archive.holds(stream, placed.stored)
      and @shows(placed, archive, stream)
      and @overlaps_own_file == archive.overlaps_own_file(stream, placed.stored)
  }
}

spec fn WindowJson.keeps_marked_apart(self, run: RunJson) -> Bool {
  every position in run.segments {
    if @record_at(position) is some(index) and @records.get(index)?.overlaps_own_file == true {
      every other in run.segments { @record_at(other) == index }
    }
  }
}

spec fn WindowJson.hides_no_splice(self, run: RunJson) -> Bool {
  every i in 1..run.segments.size {
    not @is_splice(run.segments[i - 1], run.segments[i], run.rate)
  }
}

// Whether the segments have two records of one file, which overlap by half a sample or more.
spec fn WindowJson.is_splice(self, first: Int, next: Int, rate: Rate) -> Bool {
  (some(left), some(right)) = (@record_at(first), @record_at(next)) else return false
  (some(one), some(other)) = (@records.get(left), @records.get(right)) else return false
  start = max(scaled_time(one.start, rate, 0), scaled_time(other.start, rate, 0))
  end = min(
    scaled_time(one.start, rate, one.sample_count),
    scaled_time(other.start, rate, other.sample_count),
  )

  left != right and one.file == other.file and 2 * (end - start) >= one_sample
}

spec fn WindowJson.record_at(self, position: Int) -> Int? {
  :samples(samples) = try @segments.get(position) else return none
  samples.record
}

spec fn is_best_stored(
  segment: SegmentJson,
  records: [RecordJson],
  state: State,
  view: View,
) -> Bool {
  beats_all = every placed: Placed {
    if retrieval.is_placed(state, view, placed)
        and placed.span().start < segment.end()
        and segment.start() < placed.span().end {
      is_withheld = not view.include_flagged and retrieval.has_flag(state, view, placed)
      match segment {
        :samples(samples) => records.get(samples.record) is some(shown)
          and (is_withheld or shown.quality.grade >= placed.stored.header.quality.grade)
          and (is_withheld
            or shown.quality != placed.stored.header.quality
            or shown.revision >= placed.stored.header.revision)
        :gap(gap) => gap.reason == :no_samples or (is_withheld and gap.reason == :clock_fault)
      }
    }
  }

  is_fault = segment is :gap(gap) and gap.reason == :clock_fault
  beats_all
    and (not is_fault or every at in segment.start()..segment.end() {
      not view.include_flagged and is_near_flagged(state, view, at)
    })
}

spec fn is_near_flagged(state: State, view: View, at: Int) -> Bool {
  any placed: Placed {
    reach = placed.timing().span_with_slack()
    retrieval.is_placed(state, view, placed)
      and reach.start <= at < reach.end
      and retrieval.has_flag(state, view, placed)
  }
}

// The same times, and the same reason or the trim of the record that was chosen.
spec fn SegmentJson.matches(self, segment: Segment, records: [Placed]) -> Bool {
  @start() == segment.span.start and @end() == segment.span.end and match self {
    :gap(gap) => segment.cover == :gap(gap.reason)
    :samples(samples) => segment.cover is :record(index)
      and records.get(index) is some(record)
      and samples.skip == record.timing().trim_to(segment.span).skip
      and samples.keep == record.timing().trim_to(segment.span).keep
  }
}

spec fn RecordJson.is_chosen_for(
  self,
  segment: Segment,
  page: WindowPage,
  archive: Archive,
) -> Bool {
  segment.cover is :record(index)
    and page.selection.records.get(index) is some(record)
    and @shows(record, archive, page.view.stream)
    and @is_flagged == page.is_flagged(record)
    and page.corrections.name(@correction, record.stored)
}

spec fn SegmentJson.tells(
  self,
  records: [RecordJson],
  segment: Segment,
  page: WindowPage,
  archive: Archive,
) -> Bool {
  @matches(segment, page.selection.records)
    and if self is :samples(samples) {
      records.get(samples.record) is some(shown) and shown.is_chosen_for(segment, page, archive)
    } else {
      true
    }
}

// It has the page's segments, each naming the record that was chosen, and no other records.
spec fn WindowJson.tells(self, page: WindowPage, archive: Archive) -> Bool {
  chosen = page.segments
  nanos_of(@start) == page.span.start
    and nanos_of(@end) == page.span.end
    and @segments.size == chosen.size
    and (every i, segment in @segments { segment.tells(@records, chosen[i], page, archive) })
    and every shown in @records {
      any segment in chosen { shown.is_chosen_for(segment, page, archive) }
    }
}

spec fn WindowJson.tells_a_page(self, state: State, view: View) -> Bool {
  any page: WindowPage { @is_made_from(page, state, view) }
}

spec fn WindowJson.is_made_from(self, page: WindowPage, state: State, view: View) -> Bool {
  opaque

  page.is_drawn_from(state)
    and page.reports_holes()
    and page.view == view
    and @tells(page, state.archive)
}
