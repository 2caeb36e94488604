// Decides when one lane of a search gives way to another.
//
// The lane that's furthest behind always goes next, and reads until it's well ahead. So none is
// read far past where the page turns out to end, only to be read again for the next page.
part of archive

// How far a search has got along a lane. The rows from `stamp` on are still to be read, and the
// lane puts none of them before `start`.
data Cursor { lane: Lane, stamp: Int, start: Int, tally: Tally }

// What a lane has put inside the page, in all of its turns. `share` goes toward the page's end.
data Tally { rows: Int = 0, share: LaneShare = LaneShare() }

fn Lane.cursor_at(self, stamp: Int, tally: Tally = Tally {}) -> Cursor {
  Cursor { lane: self, stamp, start: @start_of(stamp), tally }
}

fn Cursor.is_behind(self, other: Cursor) -> Bool { @start < other.start }

spec fn Cursor.awaits(self, record: Placed) -> Bool {
  @lane.has(record) and @stamp <= record.stamp()
}

// A turn that began at `from`, when no other lane had anything left before `others_from`. Its
// `lead` is how many rows it has put inside the page after that time.
data Turn { from: Cursor, others_from: Int, tally: Tally, lead: Int = 0, rows_read: Int = 0 }

fn Cursor.begin_turn(self, others_from: Int) -> Turn {
  Turn { from: self, others_from, tally: @tally }
}

// About how many rows can be read in the time that it takes to find a lane's place again.
const min_lead = 16

// A lead may double what the lane has read, so turns are few and at most half is read in vain. The
// next turn reads all of this stamp's rows, even if this one has had some of them, so this one has
// to get past its first stamp.
fn Turn.is_over_at(self, stamp: Int) -> Bool {
  @lead >= min_lead + @tally.rows / 2 and stamp > @from.stamp
}

// Counts a row that the lane puts at `start`, both for this turn and for the page, which may end.
fn Turn.count_row(edit self, start: Int, is_in_lane: Bool, edit page: DraftPage) {
  claim is_start_of(page.span, old page.span)

  if page.has_inside(start) {
    @tally.rows += 1
    if start > @others_from { @lead += 1 }
  }

  page.count_row(edit @tally.share, @from.lane.class, start, is_in_lane)
}
