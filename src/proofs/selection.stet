// Carries what `divide` says of its candidates over to the records that they came from.
part of selection

spec fn stand_for(candidates: [Candidate], records: [Placed], policy: ClockPolicy) -> Bool {
  (every candidate in candidates { is_bid_of(candidate, records, policy) })
    and every record in records {
      has_bid(candidates, record.span().start, record.span().end, policy.standing_of(record).bid())
        and every next in records { has_bid_for_hole(candidates, record, next, policy) }
    }
}

spec fn is_bid_of(candidate: Candidate, records: [Placed], policy: ClockPolicy) -> Bool {
  candidate.record < records.size and any next in records {
    every at in candidate.span.start..candidate.span.end {
      bid_at(records[candidate.record], next, policy, at) == candidate.bid
    }
  }
}

// Each moment from `start` to `end` has a candidate that bids at least this much.
spec fn has_bid(candidates: [Candidate], start: Int, end: Int, bid: Bid) -> Bool {
  every at in start..end { has_bid_at(candidates, at, bid) }
}

spec fn has_bid_at(candidates: [Candidate], at: Int, bid: Bid) -> Bool {
  any candidate in candidates {
    candidate.span.start <= at < candidate.span.end and not bid.is_above(candidate.bid)
  }
}

spec fn has_bid_for_hole(
  candidates: [Candidate],
  record: Placed,
  next: Placed,
  policy: ClockPolicy,
) -> Bool {
  bid = policy.standing_of(record).bid_for_hole(policy.standing_of(next))
  not record.timing().has_hole_before(next.timing())
    or has_bid(candidates, record.span().end, next.span().start, bid)
}

spec fn are_made_from(
  stretches: [Stretch],
  contenders: [Contender],
  candidates: [Candidate],
  records: [Placed],
  policy: ClockPolicy,
) -> Bool {
  contenders.size == records.size
    and candidates.size == stretches.size
    and (every i, record in records {
      contenders[i].timing == record.timing()
        and contenders[i].standing == policy.standing_of(record)
    })
    and (every i, stretch in stretches {
      jitter.is_stretch_of(contenders, stretch)
        and candidates[i] == candidate_of(stretch, contenders)
    })
    and every i in 0..records.size { jitter.has_stretches_of(contenders, stretches, i) }
}

proof fn stretches_stand_for(
  stretches: [Stretch],
  contenders: [Contender],
  candidates: [Candidate],
  records: [Placed],
  policy: ClockPolicy,
) {
  require are_made_from(stretches, contenders, candidates, records, policy)

  claim stand_for(candidates, records, policy)

  prove every i, candidate in candidates { is_bid_of(candidate, records, policy) } by {
    next = records[stretches[i].next else stretches[i].record]
    prove every at in candidate.span.start..candidate.span.end {
      bid_at(records[candidate.record], next, policy, at) == candidate.bid
    }
  }

  prove every i, record in records {
    has_bid(candidates, record.span().start, record.span().end, policy.standing_of(record).bid())
  } by {
    prove jitter.has_stretches_of(contenders, stretches, i)
  }

  prove every i, record in records {
    every j, next in records { has_bid_for_hole(candidates, record, next, policy) }
  } by {
    prove jitter.has_stretches_of(contenders, stretches, i)
    if record.timing().has_hole_before(next.timing()) {
      k = stretches.find_where(
        it => it.record == i and jitter.is_best_successor(contenders, record.timing(), it.next)
      ) else never
      best = records[stretches[k].next else never]
      prove not contenders[j].standing.is_above(policy.standing_of(best))
      best_successor_is_enough(candidates, k, record, next, best, policy)
    }
  }
}

// Before the best successor starts, the bid for its hole is at least as high as that for a worse
// one's. After that, its own bid is.
proof fn best_successor_is_enough(
  candidates: [Candidate],
  hole: Size,
  record: Placed,
  next: Placed,
  best: Placed,
  policy: ClockPolicy,
) {
  require not policy.standing_of(next).is_above(policy.standing_of(best))
  require record.timing().has_hole_before(best.timing())
  require hole < candidates.size
  require candidates[hole].span.start == record.span().end
    and candidates[hole].span.end == best.span().start
  require candidates[hole].bid == policy.standing_of(record).bid_for_hole(policy.standing_of(best))
  require has_bid(candidates, best.span().start, best.span().end, policy.standing_of(best).bid())

  claim has_bid_for_hole(candidates, record, next, policy)

  bid = policy.standing_of(record).bid_for_hole(policy.standing_of(next))
  prove not bid.is_above(candidates[hole].bid) and not bid.is_above(policy.standing_of(best).bid())
  prove best.span().end >= best.span().start + record.timing().slack()
}

proof fn no_bid_is_missed(
  candidates: [Candidate],
  record: Placed,
  next: Placed,
  policy: ClockPolicy,
  at: Int,
) {
  require Int.min_value() <= at <= Int.max_value()
  require has_bid(
    candidates,
    record.span().start,
    record.span().end,
    policy.standing_of(record).bid(),
  )
  require has_bid_for_hole(candidates, record, next, policy)

  claim if bid_at(record, next, policy, at) is some(bid) { has_bid_at(candidates, at, bid) }
}

proof fn holds_of_records(
  candidates: [Candidate],
  records: [Placed],
  policy: ClockPolicy,
  cover: Cover,
  at: Int,
) {
  require Int.min_value() <= at <= Int.max_value()
  require stand_for(candidates, records, policy) and timeline.is_right_at(candidates, cover, at)

  claim is_chosen_at(records, policy, cover, at)

  prove every record in records {
    every next in records {
      if bid_at(record, next, policy, at) is some(bid) { has_bid_at(candidates, at, bid) }
    }
  } by {
    no_bid_is_missed(candidates, record, next, policy, at)
  }

  prove every best in candidates {
    if every other in candidates { not (other.span.has(at) and other.bid.is_above(best.bid)) } {
      is_unbeaten(best.bid, records, policy, at)
    }
  }

  prove every candidate in candidates {
    if candidate.span.has(at) {
      any next in records {
        bid_at(records[candidate.record], next, policy, at) == candidate.bid
      }
    }
  }
}

// The rule for each moment gives what a researcher is promised of a whole segment.
proof fn holds_of_segment(segment: Segment, records: [Placed], policy: ClockPolicy) {
  require every at in segment.span.start..segment.span.end {
    is_chosen_at(records, policy, segment.cover, at)
  }

  claim is_justified(segment, records, policy) and is_best(segment, records, policy)

  prove every record in records {
    moment = max(record.span().start, segment.span.start)
    if record.span().overlaps(segment.span) {
      bid_at(record, record, policy, moment) == policy.standing_of(record).bid()
        and is_chosen_at(records, policy, segment.cover, moment)
    }
  }

  prove is_chosen_at(records, policy, segment.cover, segment.span.start)
  prove is_chosen_at(records, policy, segment.cover, segment.span.end - 1)
}

spec fn bids_at_least(records: [Placed], policy: ClockPolicy, at: Int, least: Bid) -> Bool {
  any record in records {
    any next in records {
      bid_at(record, next, policy, at) is some(bid) and not least.is_above(bid)
    }
  }
}

spec fn match_bids(
  records: [Placed],
  policy: ClockPolicy,
  others: [Placed],
  other_policy: ClockPolicy,
  at: Int,
) -> Bool {
  every other in others {
    every next in others {
      if bid_at(other, next, other_policy, at) is some(bid) {
        bids_at_least(records, policy, at, bid)
      }
    }
  }
}

proof fn bids_are_matched(
  records: [Placed],
  policy: ClockPolicy,
  others: [Placed],
  other_policy: ClockPolicy,
  at: Int,
) {
  require Int.min_value() <= at <= Int.max_value()
  require match_at(records, policy, others, other_policy, at)

  claim match_bids(records, policy, others, other_policy, at)

  prove every other in others {
    every next in others {
      if bid_at(other, next, other_policy, at) is some(bid) {
        bids_at_least(records, policy, at, bid)
      }
    }
  } by {
    bid = bid_at(other, next, other_policy, at) else never
    last = if other.span().has(at) { other } else { next }
    prove other.timing().span_with_slack().has(at) and last.timing().span_with_slack().has(at)
    first_copy = records.first_where(
      it => is_as_good_at(it, other, at) and may_serve(policy, it) == may_serve(other_policy, other)
    ) else never
    last_copy = records.first_where(
      it => is_as_good_at(it, last, at) and may_serve(policy, it) == may_serve(other_policy, last)
    ) else never
    prove not other_policy.standing_of(other).is_above(policy.standing_of(first_copy))
    prove not other_policy.standing_of(last).is_above(policy.standing_of(last_copy))
    prove bid_at(first_copy, last_copy, policy, at) is some(matched) and not bid.is_above(matched)
  }
}

proof fn highest_bids_agree(
  records: [Placed],
  policy: ClockPolicy,
  cover: Cover,
  others: [Placed],
  other_policy: ClockPolicy,
  other_cover: Cover,
  at: Int,
) {
  require Int.min_value() <= at <= Int.max_value()
  require match_bids(records, policy, others, other_policy, at)
  require match_bids(others, other_policy, records, policy, at)
  require is_chosen_at(records, policy, cover, at)
  require is_chosen_at(others, other_policy, other_cover, at)

  claim is_same_cover(cover, records, other_cover, others)

  if cover is :record(chosen) and other_cover is :record(other) {
    best = winning_bid(records, policy, chosen, at) else never
    other_best = winning_bid(others, other_policy, other, at) else never
    prove bids_at_least(records, policy, at, other_best)
      and bids_at_least(others, other_policy, at, best)
    unbeaten_is_highest(records, policy, at, best, other_best)
    unbeaten_is_highest(others, other_policy, at, other_best, best)
    prove best.bidder == other_best.bidder
  }
}

proof fn unbeaten_is_highest(
  records: [Placed],
  policy: ClockPolicy,
  at: Int,
  best: Bid,
  least: Bid,
) {
  require Int.min_value() <= at <= Int.max_value()
  require is_unbeaten(best, records, policy, at) and bids_at_least(records, policy, at, least)

  claim not least.is_above(best)
}

spec fn winning_bid(records: [Placed], policy: ClockPolicy, chosen: Size, at: Int) -> Bid? {
  claim if result is some(best) { is_unbeaten(best, records, policy, at) }

  record = try records.get(chosen)
  next = try records.first_where(
    it => bid_at(record, it, policy, at) is some(best) and is_unbeaten(best, records, policy, at)
  )
  bid_at(record, next, policy, at)
}

// The winner changes only where the old one's samples end, or the new one's start.
proof fn one_side_is_uncut(
  records: [Placed],
  policy: ClockPolicy,
  first: Size,
  second: Size,
  at: Int,
) {
  require Int.min_value() < at <= Int.max_value()
  require is_chosen_at(records, policy, :record(first), at - 1)
  require is_chosen_at(records, policy, :record(second), at)

  claim records[first].span().end == at
    or records[second].span().start == at
    or records[first].rank() == records[second].rank()

  (left, right) = (records[first], records[second])
  after_left = partner_of(records, policy, left, at - 1) else never
  after_right = partner_of(records, policy, right, at) else never
  left_bid = bid_at(left, after_left, policy, at - 1) else never
  right_bid = bid_at(right, after_right, policy, at) else never
  prove is_unbeaten(left_bid, records, policy, at - 1)
    and is_unbeaten(right_bid, records, policy, at)
  prove if bid_at(right, after_right, policy, at - 1) is some(bid) { not bid.is_above(left_bid) }
  prove if bid_at(left, after_left, policy, at) is some(bid) { not bid.is_above(right_bid) }
  prove if bid_at(after_left, after_left, policy, at) is some(bid) { not bid.is_above(right_bid) }
  if right.span().start != at {
    earlier = bid_at(right, after_right, policy, at - 1) else never
    prove not right_bid.is_above(earlier)
    prove not right_bid.is_above(left_bid)
  }
}

// The record that `winner` makes its unbeaten bid with.
spec fn partner_of(records: [Placed], policy: ClockPolicy, winner: Placed, at: Int) -> Placed? {
  records.first_where(
    next => bid_at(winner, next, policy, at) is some(best)
      and is_unbeaten(best, records, policy, at)
  )
}
