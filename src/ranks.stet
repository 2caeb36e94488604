// Decides which of two records gets a moment that both could cover.
import ./sources { FileId, Quality, Revision }

// What decides an overlap. All of it comes from what's in a record's own file, and none from when
// that arrived or from the window. The file and the position only break ties.
pub data Rank {
  quality: Quality,
  revision: Revision,
  chain_length: Int,
  file: FileId,
  position: Int,
}

// Quality comes first, since a better source always wins, even over a later revision of a worse
// one.
pub fn Rank.is_above(self, other: Rank) -> Bool {
  (@quality.grade, @revision, @chain_length, @file, @position)
    > (other.quality.grade, other.revision, other.chain_length, other.file, other.position)
}

// A withheld record is never chosen. It only says why a gap is there.
pub data Standing { rank: Rank, is_withheld: Bool }

pub fn Standing.is_above(self, other: Standing) -> Bool {
  if @is_withheld != other.is_withheld { other.is_withheld } else { @rank.is_above(other.rank) }
}

// A record bids for the time that its samples last, and for the hole before a record that continues
// it. A bid for a hole is only as strong as the weaker of the two. Otherwise it could keep a third
// record out of the hole only for that one to win just after it, having lost a sample.
pub data Bid { bidder: Standing, strength: Standing, is_for_hole: Bool }

pub fn Standing.bid(self) -> Bid { Bid { bidder: self, strength: self, is_for_hole: false } }

pub fn Standing.bid_for_hole(self, next: Standing) -> Bid {
  Bid { bidder: self, strength: if @is_above(next) { next } else { self }, is_for_hole: true }
}

pub fn Bid.is_above(self, other: Bid) -> Bool {
  if @strength != other.strength { return @strength.is_above(other.strength) }
  if @is_for_hole != other.is_for_hole { return other.is_for_hole }
  @bidder.is_above(other.bidder)
}
