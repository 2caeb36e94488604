// Divides a window among the records that overlap it.
import ./sources { FileId, Quality }
import ./spans { Span }

// What decides an overlap. All of it comes from what's in a record's own file, and none from when
// that arrived or from the window. The file and the position only break ties.
pub data Rank { quality: Quality, run_length: Int, file: FileId, position: Int }

pub fn Rank.is_above(self, other: Rank) -> Bool {
  (@quality.grade, @run_length, @file, @position)
    > (other.quality.grade, other.run_length, other.file, other.position)
}

// A withheld record is never chosen. It only says why a gap is there.
pub data Candidate { span: Span, rank: Rank, is_withheld: Bool }

pub type GapReason = no_data | clock_fault

// A record is named by its position among the candidates.
pub type Cover = record(Size) | gap(GapReason)
pub data Segment { span: Span, cover: Cover }

// The segments follow each other with nothing between them, from `start` to `end`.
pub spec fn reach(segments: [Segment], start: Int, end: Int) -> Bool {
  if segments.is_empty() { return start == end }
  segments[0].span.start == start
    and segments[segments.size - 1].span.end == end
    and every i in 1..segments.size { segments[i - 1].span.end == segments[i].span.start }
}

pub spec fn is_right_at(candidates: [Candidate], cover: Cover, at: Int) -> Bool {
  match cover {
    :record(chosen) => chosen < candidates.size
      and candidates[chosen].span.has(at)
      and not candidates[chosen].is_withheld
      and every other in candidates {
        if other.span.has(at) {
          other.is_withheld or not other.rank.is_above(candidates[chosen].rank)
        }
      }
    :gap(:no_data) => every other in candidates { not other.span.has(at) }
    :gap(:clock_fault) => (any other in candidates { other.span.has(at) })
      and every other in candidates { other.is_withheld or not other.span.has(at) }
  }
}

pub spec fn are_right(candidates: [Candidate], segments: [Segment]) -> Bool {
  every segment in segments {
    every at in segment.span.start..segment.span.end { is_right_at(candidates, segment.cover, at) }
  }
}

pub spec fn in_order(candidates: [Candidate]) -> Bool {
  every j in 0..candidates.size {
    every i in 0..j { candidates[i].span.start <= candidates[j].span.start }
  }
}

// Sweeps the window once, keeping the candidates that have started in a heap with the best on top.
pub fn divide(window: Span, candidates: [Candidate]) -> List<Segment> {
  proved require in_order(candidates)
  claim reach(result, window.start, window.end)
  claim are_right(candidates, result)

  var segments = List<Segment>(), started = Heap<Entry>(), next = 0, at = window.start
  while at < window.end {
    // Everything before `at` is settled.
    invariant reach(segments, window.start, at) and are_right(candidates, segments)

    // The heap has every record that could still win, so its top is the best.
    invariant holds_started(started.items(), candidates, next, at)

    while next < candidates.size and candidates[next].span.start <= at {
      started.push(Entry { index: next, candidate: candidates[next] }, is_better)
      next += 1
    }

    while started.peek() is some(best) and best.candidate.span.end <= at {
      invariant holds_started(started.items(), candidates, next, at)

      started.pop(is_better)
    }

    var end = window.end, cover = Cover.gap(:no_data)
    if next < candidates.size { end = min(end, candidates[next].span.start) }
    if started.peek() is some(best) {
      end = min(end, best.candidate.span.end)
      cover = if best.candidate.is_withheld { :gap(:clock_fault) } else { :record(best.index) }
    }

    append(edit segments, Segment { span: Span { start: at, end }, cover })
    at = end
  }

  segments
}

data Entry { index: Size, candidate: Candidate }

fn is_better(a: Entry, b: Entry) -> Bool {
  if a.candidate.is_withheld != b.candidate.is_withheld { return b.candidate.is_withheld }
  a.candidate.rank.is_above(b.candidate.rank)
}

// The heap has only candidates before `next`, and all of those that haven't ended by `at`.
spec fn holds_started(heap: [Entry], candidates: [Candidate], next: Int, at: Int) -> Bool {
  0 <= next <= candidates.size
    and is_heap(heap, is_better)
    and (every entry in heap {
      entry.index < next and entry.candidate == candidates[entry.index]
    })
    and every i in 0..next {
      candidates[i].span.start <= at
        and (candidates[i].span.end <= at or any entry in heap { entry.index == i })
    }
}

// A worse record that starts under a better one mustn't split it.
fn append(edit segments: List<Segment>, segment: Segment) {
  if segments.last() is some(last) and last.cover == segment.cover {
    span = Span { start: last.span.start, end: segment.span.end }
    segments[segments.size - 1] = Segment { span, cover: segment.cover }
  } else {
    segments.push(segment)
  }
}

// Every moment of a window is in exactly one segment, and no segment has any other moment.
pub proof fn covers_once(segments: [Segment], start: Int, end: Int, at: Int) {
  require reach(segments, start, end)

  claim start <= end
  claim segments.count(segment => segment.span.has(at)) == if start <= at < end { 1 } else { 0 }

  if segments.last() is some(last) {
    covers_once(segments[..segments.size - 1], start, last.span.start, at)
  }
}

// The same candidates in any order give a moment the same record, or the same kind of gap. A rank
// names its record, since it has the file and the position.
pub proof fn order_is_ignored(
  some_order: [Candidate],
  cover: Cover,
  other_order: [Candidate],
  other_cover: Cover,
  at: Int,
) {
  require is_permutation(some_order, other_order)
  require is_right_at(some_order, cover, at) and is_right_at(other_order, other_cover, at)

  claim match cover {
    :record(chosen) =>
      other_cover is :record(other) and some_order[chosen].rank == other_order[other].rank
    :gap(_) => other_cover == cover
  }
}
