// Finds the holes between records that are too short to be missing a sample.
import ./ranks { Standing }
import ./spans { Span }
import ./timing { Timing }

pub data Contender { timing: Timing, standing: Standing }

// A record's own time, or the hole between it and `next`. Records are named by their positions.
pub data Stretch { span: Span, record: Size, next: Size? }

pub spec fn is_stretch_of(contenders: [Contender], stretch: Stretch) -> Bool {
  first = contenders.get(stretch.record) else return false
  index = stretch.next else return stretch.span == first.timing.span()
  next = contenders.get(index) else return false
  first.timing.has_hole_before(next.timing)
    and stretch.span.start == first.timing.span().end
    and stretch.span.end == next.timing.start
}

// `successor` is the best of those that continue `first` after a hole, or none if none does.
pub spec fn is_best_successor(contenders: [Contender], first: Timing, successor: Size?) -> Bool {
  index = successor
    else return every other in contenders { not first.has_hole_before(other.timing) }
  best = contenders.get(index) else return false
  first.has_hole_before(best.timing) and every other in contenders {
    not (first.has_hole_before(other.timing) and other.standing.is_above(best.standing))
  }
}

pub spec fn has_stretches_of(contenders: [Contender], found: [Stretch], record: Int) -> Bool {
  first = contenders.get(record) else return false
  (any stretch in found { stretch.record == record and stretch.next is none })
    and any stretch in found {
      stretch.record == record and is_best_successor(contenders, first.timing, stretch.next)
    }
}

// Each record's own time, and the hole before the best record that continues it, in order of time.
pub fn stretches(contenders: [Contender]) -> List<Stretch> {
  claim every stretch in result { is_stretch_of(contenders, stretch) }
  claim every record in 0..contenders.size { has_stretches_of(contenders, result, record) }
  claim every j in 0..result.size {
    every i in 0..j { result[i].span.start <= result[j].span.start }
  }

  // Spare room here would lower the size of pile that fits in a request's memory.
  successors = best_successors(contenders)
  var found = List<Stretch>()
  found.reserve(successors.size + successors.count(it => it is not none))
  for record, successor in successors {
    span = contenders[record].timing.span()
    found.push(Stretch { span, record, next: none })

    next = successor else continue
    hole = Span { start: span.end, end: contenders[next].timing.start }
    found.push(Stretch { span: hole, record, next })
  }

  found.sort_by_int(stretch => stretch.span.start)
  found
}

// A faulty clock can put any number of records within half a sample of each other. So this doesn't
// compare every pair, but sweeps each rate's records once, with the best that has started on top.
fn best_successors(contenders: [Contender]) -> List<Size?> {
  claim result.size == contenders.size
  claim every i, first in contenders { is_best_successor(contenders, first.timing, result[i]) }

  (starts, ends) = (edges(contenders, :start), edges(contenders, :end))
  var successors = List<Size?>.filled(contenders.size, none), started = Heap<Size>(), next = 0
  for done, end in ends {
    invariant every i in 0..done {
      is_best_successor(contenders, contenders[ends[i].index].timing, successors[ends[i].index])
    }

    too_late = end.at + contenders[end.index].timing.slack()
    while next < starts.size and (starts[next].rate, starts[next].at) < (end.rate, too_late) {
      // The heap has every record that could continue this one, so its top is the best.
      invariant holds_started(started.items(), contenders, starts, next, end)

      if end.is_before(starts[next]) {
        started.push(next, (a, b) => is_better(contenders, starts[a], starts[b]))
      }

      next += 1
    }

    while started.peek() is some(best) and not end.is_before(starts[best]) {
      invariant holds_started(started.items(), contenders, starts, next, end)

      started.pop((a, b) => is_better(contenders, starts[a], starts[b]))
    }

    prove every held in started.items() {
      not is_better(contenders, starts[held], starts[started.items()[0]])
    }

    prove every i, start in starts {
      if contenders[end.index].timing.has_hole_before(contenders[start.index].timing) {
        i < next and any held in started.items() { held == i }
      }
    }

    successor = started.peek().map(best => starts[best].index)
    prove is_best_successor(contenders, contenders[end.index].timing, successor)
    successors[end.index] = successor
  }

  successors
}

// The heap has only starts before `next`, which are less than half a sample after `end` at most,
// and it has all of those that are after `end`.
spec fn holds_started(
  heap: [Size],
  contenders: [Contender],
  starts: [Edge],
  next: Int,
  end: Edge,
) -> Bool {
  0 <= next <= starts.size
    and end.index < contenders.size
    and (every start in starts { start.index < contenders.size })
    and (every held in heap { held < next })
    and is_heap(heap, (a, b) => is_better(contenders, starts[a], starts[b]))
    and every i in 0..next {
      (starts[i].rate < end.rate
          or (starts[i].rate == end.rate
            and starts[i].at < end.at + contenders[end.index].timing.slack()))
        and (not end.is_before(starts[i]) or any held in heap { held == i })
    }
}

fn is_better(contenders: [Contender], a: Edge, b: Edge) -> Bool {
  contenders[a.index].standing.is_above(contenders[b.index].standing)
}

// Where the contender at `index` starts or ends.
data Edge { rate: Int, at: Int, index: Size }
type Side = start | end

fn Edge.is_before(self, other: Edge) -> Bool { (@rate, @at) < (other.rate, other.at) }

fn edge_of(timing: Timing, side: Side, index: Size) -> Edge {
  Edge {
    rate: timing.rate.units,
    at: if side == :start { timing.start } else { timing.span().end },
    index,
  }
}

fn edges(contenders: [Contender], side: Side) -> List<Edge> {
  claim are_edges(result, contenders, side)

  var found =
    List.filled_by(contenders.size, index => edge_of(contenders[index].timing, side, index))
  found.sort_with((a, b) => a.is_before(b))
  found
}

// Each contender's edge on that side, in order.
spec fn are_edges(found: [Edge], contenders: [Contender], side: Side) -> Bool {
  (every edge in found {
    edge.index < contenders.size
      and edge == edge_of(contenders[edge.index].timing, side, edge.index)
  })
    and (every i in 0..contenders.size {
      any edge in found { edge.index == i }
    })
    and every j in 0..found.size {
      every i in 0..j { not found[j].is_before(found[i]) }
    }
}
