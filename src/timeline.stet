// Divides a window among the records that overlap it.
import ./ranks { Bid }
import ./spans { Span }

// One record's bid for a stretch of time. The record is named by its position in the caller's list.
pub data Candidate { record: Size, span: Span, bid: Bid }

// `no_samples` is found after trimming, in holes.stet.
pub type GapReason = no_data | clock_fault | no_samples

pub type Cover = record(Size) | gap(GapReason)
pub data Segment { span: Span, cover: Cover }

// The segments follow each other with nothing between them, from `start` to `end`.
pub spec fn reach(segments: [Segment], start: Int, end: Int) -> Bool {
  if segments.is_empty() { return start == end }
  segments[0].span.start == start
    and segments[segments.size - 1].span.end == end
    and every i in 1..segments.size { segments[i - 1].span.end == segments[i].span.start }
}

pub spec fn is_right_at(candidates: [Candidate], cover: Cover, at: Int) -> Bool {
  match cover {
    :record(chosen) => any best in candidates {
      best.record == chosen
        and best.span.has(at)
        and not best.bid.strength.is_withheld
        and every other in candidates { not (other.span.has(at) and other.bid.is_above(best.bid)) }
    }
    :gap(:no_data) => every other in candidates { not other.span.has(at) }
    :gap(:clock_fault) => (any other in candidates { other.span.has(at) })
      and every other in candidates { other.bid.strength.is_withheld or not other.span.has(at) }
    :gap(:no_samples) => false
  }
}

pub spec fn are_right(candidates: [Candidate], segments: [Segment]) -> Bool {
  every segment in segments {
    every at in segment.span.start..segment.span.end { is_right_at(candidates, segment.cover, at) }
  }
}

pub spec fn in_order(candidates: [Candidate]) -> Bool {
  every j in 0..candidates.size {
    every i in 0..j { candidates[i].span.start <= candidates[j].span.start }
  }
}

// Sweeps the window once, keeping the candidates that have started in a heap with the best on top.
pub fn divide(window: Span, candidates: [Candidate]) -> List<Segment> {
  proved require in_order(candidates)
  claim reach(result, window.start, window.end)
  claim are_right(candidates, result)

  var segments = List<Segment>(), started = Heap<Size>(), next = 0, at = window.start
  while at < window.end {
    // Everything before `at` is settled.
    invariant reach(segments, window.start, at) and are_right(candidates, segments)

    // The heap has every record that could still win, so its top is the best.
    invariant holds_started(started.items(), candidates, next, at)

    while next < candidates.size and candidates[next].span.start <= at {
      started.push(next, (a, b) => is_better(candidates, a, b))
      next += 1
    }

    while started.peek() is some(best) and candidates[best].span.end <= at {
      invariant holds_started(started.items(), candidates, next, at)

      started.pop((a, b) => is_better(candidates, a, b))
    }

    var end = window.end, cover = Cover.gap(:no_data)
    if next < candidates.size { end = min(end, candidates[next].span.start) }
    if started.peek() is some(best) {
      end = min(end, candidates[best].span.end)
      is_withheld = candidates[best].bid.strength.is_withheld
      cover = if is_withheld { :gap(:clock_fault) } else { :record(candidates[best].record) }
    }

    append(edit segments, Segment { span: Span { start: at, end }, cover })
    at = end
  }

  segments
}

fn is_better(candidates: [Candidate], a: Size, b: Size) -> Bool {
  candidates[a].bid.is_above(candidates[b].bid)
}

// The heap has only candidates before `next`, and all of those that haven't ended by `at`.
spec fn holds_started(heap: [Size], candidates: [Candidate], next: Int, at: Int) -> Bool {
  0 <= next <= candidates.size
    and (every index in heap { index < next })
    and is_heap(heap, (a, b) => is_better(candidates, a, b))
    and every i in 0..next {
      candidates[i].span.start <= at
        and (candidates[i].span.end <= at or any index in heap { index == i })
    }
}

// A worse record that starts under a better one mustn't split it.
fn append(edit segments: List<Segment>, segment: Segment) {
  if segments.last() is some(last) and last.cover == segment.cover {
    span = Span { start: last.span.start, end: segment.span.end }
    segments[segments.size - 1] = Segment { span, cover: segment.cover }
  } else {
    segments.push(segment)
  }
}

// Every moment of a window is in exactly one segment, and no segment has any other moment.
pub proof fn covers_once(segments: [Segment], start: Int, end: Int, at: Int) {
  require reach(segments, start, end)

  claim start <= end
  claim segments.count(segment => segment.span.has(at)) == if start <= at < end { 1 } else { 0 }

  if segments.last() is some(last) {
    covers_once(segments[..segments.size - 1], start, last.span.start, at)
  }
}

pub proof fn stay_inside(segments: [Segment], start: Int, end: Int) {
  require reach(segments, start, end)

  claim start <= end
  claim every segment in segments { start <= segment.span.start and segment.span.end <= end }

  if segments.last() is some(last) {
    stay_inside(segments[..segments.size - 1], start, last.span.start)
  }
}
