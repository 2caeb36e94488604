// Decides where a page of a window ends.
//
// A page starts out as all that's left of the window, and only ever gets shorter. Each of these
// cuts it, and nothing else does:
// 1. One lane of the search has had a page's share of records start inside it.
// 2. The search has passed over several shares of rows that belong to other lanes.
// 3. A share of the records that it holds end inside the page, as a crowd's do.
// 4. A share of them start inside it, counting all of the lanes.
// 5. The payloads of the records that were chosen don't fit.
//
// The search tries 1 and 2 at each row, 3 and 4 whenever it thins what it holds, and 4 again when
// it's done. Then retrieval.stet tries 5.
import ./archive { Placed }
import ./selection { Selection }
import ./spans { Span }
import ./timeline

// A page's share of records, which is rough, and how many bytes of payloads it may have.
pub data PageLimits { records: Int = 10_000, payload_bytes: Int = 16 << 20 }

// For each record that a page may hold, how many it may pass over because they aren't in their
// lane. Large payloads can end a page sooner, so this has to take less time than sending those.
const passes_per_record = 4

// A page whose records are still being searched for.
pub type DraftPage { pub readonly span: Span, pub readonly max_records: Int, passed_over: Int = 0 }

// How much of the page's share one lane has used.
pub type LaneShare { started: Int = 0 }

pub fn DraftPage.new(window: Span, max_records: Int) -> DraftPage {
  DraftPage { span: window, max_records }
}

pub fn LaneShare.new() -> LaneShare { LaneShare {} }

pub spec fn is_start_of(page: Span, window: Span) -> Bool {
  page.start == window.start and page.end <= window.end
}

// Whether the page could be cut there.
pub fn DraftPage.has_inside(self, at: Int) -> Bool { @span.start < at < @span.end }

fn DraftPage.cut_at(edit self, end: Int) { @span = Span { start: @span.start, end } }

// Rules 1 and 2. Counts a row that a lane of this length class puts at `start`. The search passes
// over one that isn't in the lane.
pub fn DraftPage.count_row(
  edit self,
  edit share: LaneShare,
  class: Int,
  start: Int,
  is_in_lane: Bool,
) {
  claim is_start_of(@span, old @span)

  if not @has_inside(start) { return }
  if is_in_lane { share.started += 1 } else { @passed_over += 1 }

  // The next page looks back by the lane's class, so ending sooner than that would save nothing.
  has_passed_enough =
    @passed_over >= passes_per_record * @max_records and start - @span.start > class
  if share.started >= @max_records or has_passed_enough { @cut_at(start) }
}

// Rule 3. Leaves at most a share of the records ending inside the page.
pub fn DraftPage.limit_ends(edit self, records: [Placed]) {
  claim is_start_of(@span, old @span)

  ends = records.map(it => it.span().end).filter(end => @has_inside(end)).sorted()
  if ends.get(@max_records) is some(end) { @cut_at(end) }
}

// Rule 4. Leaves less than a share of them starting inside it. Rule 1 is enough unless some have
// moved, since only corrections can bring records from thousands of lanes.
pub fn DraftPage.limit_starts(edit self, records: [Placed]) {
  claim is_start_of(@span, old @span)

  if not records.any(it => it.has_moved()) { return }
  starts = records.map(it => Int(it.start)).filter(start => @has_inside(start)).sorted()
  if starts.get(@max_records - 1) is some(start) { @cut_at(start) }
}

// Rule 5. If the page is too large, returns the part before the first segment whose record doesn't
// fit. The first record always does.
pub fn limit_payloads(page: Span, chosen: Selection, max_bytes: Int) -> Span? {
  proved require timeline.reach(chosen.segments, page.start, page.end)
  claim if result is some(shorter) { is_start_of(shorter, page) }

  // The page only gets shorter, since it ends where one of its segments started.
  proof timeline.stay_inside(chosen.segments, page.start, page.end)

  var counted = Set<Int>(), bytes = 0
  for segment in chosen.segments {
    :record(index) = segment.cover else continue
    if counted.has(index) { continue }
    bytes += chosen.records[index].stored.header.payload_size
    if bytes > max_bytes and not counted.is_empty() {
      return Span { start: page.start, end: segment.span.start }
    }

    counted.add(index)
  }

  none
}
