// Chooses which records serve a window.
part proofs/selection

import ./archive { Placed }
import ./jitter { Contender, Stretch }
import ./ranks { Bid, Standing }
import ./spans { Span }
import ./timeline { Candidate, Cover, Segment }
import ./timing

// When the station's clock was wrong, and whether the researcher wants those records anyway.
pub data ClockPolicy { periods: List<Span>, include_flagged: Bool }

// A record has one time stamp, so a flag on any part of it casts doubt on all of it.
pub fn ClockPolicy.is_flagged(self, record: Placed) -> Bool { record.is_touched_by(@periods) }

fn ClockPolicy.standing_of(self, record: Placed) -> Standing {
  claim result.rank == record.rank() and result.is_withheld != may_serve(self, record)

  Standing { rank: record.rank(), is_withheld: not @include_flagged and @is_flagged(record) }
}

pub data Selection {
  records: List<Placed>,
  segments: List<Segment>,  // These name a record by its position in `records`.
  extent: Extent,
}

// The window, and the whole of each record that reaches into it, where that's stamped. A record
// that has moved may be stamped far away, so those are kept apart from the rest.
pub data Extent { unmoved: Span, moved: List<Span> }

pub fn Extent.overlaps(self, period: Span) -> Bool {
  period.overlaps(@unmoved) or @moved.any(span => period.overlaps(span))
}

fn Extent.add(edit self, record: Placed) {
  span = record.stored.span()
  if record.has_moved() { @moved.push(span) } else { @unmoved = @unmoved.hull(span) }
}

pub spec fn may_serve(policy: ClockPolicy, record: Placed) -> Bool {
  policy.include_flagged or every period in policy.periods {
    period.end <= record.stored.span().start or record.stored.span().end <= period.start
  }
}

// A segment's record may be served and lasts through it, and a gap has the right reason.
pub spec fn is_justified(segment: Segment, records: [Placed], policy: ClockPolicy) -> Bool {
  match segment.cover {
    :record(chosen) => chosen < records.size
      and may_serve(policy, records[chosen])
      and records[chosen].span().start <= segment.span.start
      and segment.span.end < records[chosen].span().end + records[chosen].timing().slack()
    :gap(:no_data) => every record in records { not record.span().overlaps(segment.span) }
    :gap(:clock_fault) => every at in segment.span.start..segment.span.end {
      any record in records {
        record.timing().span_with_slack().has(at) and not may_serve(policy, record)
      }
    }
    :gap(:no_samples) => false
  }
}

// No record that may be served is passed over for a gap, for a worse source, or for a lower
// revision of its own quality.
pub spec fn is_best(segment: Segment, records: [Placed], policy: ClockPolicy) -> Bool {
  every record in records {
    if record.span().overlaps(segment.span) and may_serve(policy, record) {
      segment.cover is :record(chosen)
        and chosen < records.size
        and records[chosen].stored.header.quality.grade >= record.stored.header.quality.grade
        and (records[chosen].stored.header.quality != record.stored.header.quality
          or records[chosen].stored.header.revision >= record.stored.header.revision)
    }
  }
}

// What `record` bids for a moment, if anything, when it's taken with `next`.
spec fn bid_at(record: Placed, next: Placed, policy: ClockPolicy, at: Int) -> Bid? {
  standing = policy.standing_of(record)
  if record.span().has(at) { return standing.bid() }
  is_in_hole =
    record.timing().has_hole_before(next.timing()) and record.span().end <= at < next.span().start
  if is_in_hole { standing.bid_for_hole(policy.standing_of(next)) } else { none }
}

spec fn is_unbeaten(best: Bid, records: [Placed], policy: ClockPolicy, at: Int) -> Bool {
  every record in records {
    every next in records {
      if bid_at(record, next, policy, at) is some(bid) { not bid.is_above(best) }
    }
  }
}

// The whole rule, with ties and jitter: a moment goes to the highest bid of any pair of records.
pub spec fn is_chosen_at(records: [Placed], policy: ClockPolicy, cover: Cover, at: Int) -> Bool {
  match cover {
    :record(chosen) => chosen < records.size and any next in records {
      bid_at(records[chosen], next, policy, at) is some(best)
        and not best.strength.is_withheld
        and is_unbeaten(best, records, policy, at)
    }
    :gap(:no_data) => every record in records {
      every next in records { bid_at(record, next, policy, at) is none }
    }
    :gap(:clock_fault) => (any record in records {
      any next in records { bid_at(record, next, policy, at) is not none }
    })
      and every record in records {
        every next in records {
          if bid_at(record, next, policy, at) is some(bid) { bid.strength.is_withheld }
        }
      }
    :gap(:no_samples) => false
  }
}

pub spec fn are_chosen(segments: [Segment], records: [Placed], policy: ClockPolicy) -> Bool {
  every segment in segments {
    every at in segment.span.start..segment.span.end {
      is_chosen_at(records, policy, segment.cover, at)
    }
  }
}

pub fn select(window: Span, take records: List<Placed>, policy: ClockPolicy) -> Selection {
  claim result.records == old records
  claim result.extent.unmoved.start <= window.start and window.end <= result.extent.unmoved.end
  claim timeline.reach(result.segments, window.start, window.end)
  claim every segment in result.segments { is_justified(segment, result.records, policy) }
  claim every segment in result.segments { is_best(segment, result.records, policy) }
  claim are_chosen(result.segments, result.records, policy)

  (candidates, extent) = candidates_of(window, records, policy)
  segments = timeline.divide(window, candidates)
  prove every segment in segments {
    every at in segment.span.start..segment.span.end {
      is_chosen_at(records, policy, segment.cover, at)
    }
  } by {
    holds_of_records(candidates, records, policy, segment.cover, at)
  }

  prove every segment in segments {
    is_justified(segment, records, policy) and is_best(segment, records, policy)
  } by {
    holds_of_segment(segment, records, policy)
  }

  Selection { records, segments, extent }
}

// Returns the records' bids in order of time, and the selection's extent.
fn candidates_of(
  window: Span,
  records: [Placed],
  policy: ClockPolicy,
) -> (List<Candidate>, Extent) {
  claim timeline.in_order(result.0) and stand_for(result.0, records, policy)
  claim result.1.unmoved.start <= window.start and window.end <= result.1.unmoved.end

  contenders = records.map(record => {
    Contender { timing: record.timing(), standing: policy.standing_of(record) }
  })

  stretches = jitter.stretches(contenders)
  candidates = stretches.map(it => candidate_of(it, contenders))
  proof stretches_stand_for(stretches, contenders, candidates, records, policy)
  (candidates, extent_of(window, stretches, records))
}

fn candidate_of(stretch: Stretch, contenders: [Contender]) -> Candidate {
  standing = contenders[stretch.record].standing
  bid = match stretch.next {
    some(next) => standing.bid_for_hole(contenders[next].standing)
    none => standing.bid()
  }

  Candidate { record: stretch.record, span: stretch.span, bid }
}

// The record after a hole counts too, since its flag may be why the hole is withheld.
fn extent_of(window: Span, stretches: [Stretch], records: [Placed]) -> Extent {
  var extent = Extent { unmoved: window, moved: [] }
  for Stretch { span, record, next } in stretches {
    if not span.overlaps(window) { continue }
    extent.add(records[record])
    if next is some(after) { extent.add(records[after]) }
  }

  extent
}

// Where two records meet, the samples that they keep leave a hole or an overlap of at most half of
// the longer sample, give or take a nanosecond.
pub spec fn is_tight(left: Segment, right: Segment, records: [Placed]) -> Bool {
  (:record(first), :record(second)) = (left.cover, right.cover) else return true
  before = records.get(first)?.timing() else return false
  after = records.get(second)?.timing() else return false
  (after.kept_from(right.span) - before.kept_until(left.span)).abs()
    <= max(before.slack(), after.slack()) + 1
}

pub proof fn seam_is_tight(left: Segment, right: Segment, records: [Placed], policy: ClockPolicy) {
  require left.span.end == right.span.start and are_chosen([left, right], records, policy)
  require every one in records {
    every other in records { one == other or one.rank() != other.rank() }
  }

  claim is_tight(left, right, records)

  holds_of_segment(left, records, policy)
  holds_of_segment(right, records, policy)
  if left.cover is :record(first) and right.cover is :record(second) {
    one_side_is_uncut(records, policy, first, second, right.span.start)
    timing.cuts_are_near(records[first].timing(), left.span)
    timing.cuts_are_near(records[second].timing(), right.span)
  }
}

// Whether it's at least as good, and has either the same times or samples at that moment as well.
spec fn is_as_good_at(record: Placed, other: Placed, at: Int) -> Bool {
  (record.timing() == other.timing() or (record.span().has(at) and other.span().has(at)))
    and not other.rank().is_above(record.rank())
}

// Each of `others` that's near the moment is matched by one of `records`.
pub spec fn match_at(
  records: [Placed],
  policy: ClockPolicy,
  others: [Placed],
  other_policy: ClockPolicy,
  at: Int,
) -> Bool {
  every other in others {
    if other.timing().span_with_slack().has(at) {
      any record in records {
        is_as_good_at(record, other, at)
          and may_serve(policy, record) == may_serve(other_policy, other)
      }
    }
  }
}

// The same kind of gap, or the same record. A rank names its record, by its file and position.
pub spec fn is_same_cover(
  cover: Cover,
  records: [Placed],
  other_cover: Cover,
  others: [Placed],
) -> Bool {
  :record(chosen) = cover else return other_cover == cover
  other_cover is :record(other)
    and chosen < records.size
    and other < others.size
    and records[chosen].rank() == others[other].rank()
}

// The order of the records, their worse copies and those that are far away make no difference.
pub proof fn choice_is_unique(
  records: [Placed],
  policy: ClockPolicy,
  cover: Cover,
  others: [Placed],
  other_policy: ClockPolicy,
  other_cover: Cover,
  at: Int,
) {
  require match_at(records, policy, others, other_policy, at)
  require match_at(others, other_policy, records, policy, at)
  require is_chosen_at(records, policy, cover, at)
  require is_chosen_at(others, other_policy, other_cover, at)

  claim is_same_cover(cover, records, other_cover, others)

  // Each list can match any bid of the other's, so their highest are equal.
  bids_are_matched(others, other_policy, records, policy, at)
  bids_are_matched(records, policy, others, other_policy, at)
  highest_bids_agree(records, policy, cover, others, other_policy, other_cover, at)
}
