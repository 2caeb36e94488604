// Reports the holes that trimming leaves where records overlap.
//
// A record can win a stretch that's too short to have any of its samples. Each seam is at most half
// a sample out, but a row of such segments can go on for any length of time.
import ./archive { Placed }
import ./spans { Span }
import ./timeline { Segment }

// Makes one gap of each row of segments that keep no sample, if more than half a sample is missing.
pub fn report(segments: [Segment], records: [Placed]) -> List<Segment> {
  claim has_same_samples(result, segments, records) and hides_none(result, records)
  claim every start: Int {
    every end: Int {
      if timeline.reach(segments, start, end) { timeline.reach(result, start, end) }
    }
  }

  var shown = List<Segment>(), from = 0

  // Each round takes one row, which may be empty, and the segment that ends it.
  while from < segments.size {
    invariant 0 <= from <= segments.size + 1

    // What's shown so far has every sample of the segments that are done.
    invariant has_same_samples(shown, segments[..min(from, segments.size)], records)
    invariant hides_none(shown, records)
    invariant (from == 0) == shown.is_empty()
    invariant if 0 < from <= segments.size {
      shown[shown.size - 1] == segments[from - 1] and keep_of(segments[from - 1], records) != 0
    }

    invariant if from > 0
        and timeline.reach(segments, segments[0].span.start, segments[segments.size - 1].span.end) {
      timeline.reach(shown, segments[0].span.start, segments[min(from, segments.size) - 1].span.end)
    }

    var to = from
    while to < segments.size and keeps_none(segments[to], records) {
      invariant from <= to <= segments.size
        and every i in from..to { keep_of(segments[i], records) == 0 }

      to += 1
    }

    if from < to and has_hole(segments, records, from, to) {
      span = Span { start: segments[from].span.start, end: segments[to - 1].span.end }
      shown.push(Segment { span, cover: :gap(:no_samples) })
    } else {
      shown.extend(segments[from..to])
    }

    if to < segments.size { shown.push(segments[to]) }
    from = to + 1
  }

  shown
}

fn keeps_none(segment: Segment, records: [Placed]) -> Bool {
  segment.cover is :record(index) and records[index].timing().trim_to(segment.span).keep == 0
}

// A row's hole is between the samples on its two sides. Beside a gap or the page's edge, it's
// measured from where the row's own samples would have been.
fn has_hole(segments: [Segment], records: [Placed], from: Size, to: Size) -> Bool {
  first = if has_record(segments, from - 1) { from - 1 } else { from }
  last = if has_record(segments, to) { to } else { to - 1 }
  are_apart(segments[first], segments[last], records)
}

fn has_record(segments: [Segment], position: Int) -> Bool {
  segments.get(position)?.cover is some(:record(_))
}

// Whether their samples leave a wider hole than one seam can.
fn are_apart(left: Segment, right: Segment, records: [Placed]) -> Bool {
  (:record(first), :record(second)) = (left.cover, right.cover) else return false
  (before, after) = (records[first].timing(), records[second].timing())
  after.kept_from(right.span) - before.kept_until(left.span)
    > max(before.slack(), after.slack()) + 1
}

// Only segments that keep no sample have changed, and only into gaps that say so.
pub spec fn has_same_samples(shown: [Segment], segments: [Segment], records: [Placed]) -> Bool {
  (every segment in shown { segment.cover == :gap(:no_samples) or segments.has(segment) })
    and every segment in segments { keep_of(segment, records) == 0 or shown.has(segment) }
}

// Segments that are next to each other are left to `selection.seam_is_tight`.
pub spec fn hides_none(segments: [Segment], records: [Placed]) -> Bool {
  every last in 0..segments.size {
    every first in 0..last - 1 {
      if are_neighbors(segments, records, first, last) {
        is_hole_small(segments[first], segments[last], records)
      }
    }
  }
}

pub spec fn are_neighbors(segments: [Segment], records: [Placed], first: Int, last: Int) -> Bool {
  (every i in first + 1..last { keep_at(segments, records, i) == 0 })
    and (keep_at(segments, records, first) != 0 or keep_at(segments, records, first - 1) is none)
    and (keep_at(segments, records, last) != 0 or keep_at(segments, records, last + 1) is none)
}

// The `keep` of the segment at this position. A gap has none, as in a reply.
pub spec fn keep_at(segments: [Segment], records: [Placed], position: Int) -> Int? {
  keep_of(try segments.get(position), records)
}

pub spec fn keep_of(segment: Segment, records: [Placed]) -> Int? {
  :record(index) = segment.cover else return none
  records.get(index).map(record => record.timing().trim_to(segment.span).keep)
}

pub spec fn is_hole_small(left: Segment, right: Segment, records: [Placed]) -> Bool {
  (:record(first), :record(second)) = (left.cover, right.cover) else return true
  before = records.get(first)?.timing() else return false
  after = records.get(second)?.timing() else return false
  after.kept_from(right.span) - before.kept_until(left.span)
    <= max(before.slack(), after.slack()) + 1
}
