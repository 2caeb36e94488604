import ./ranks { Rank, Standing }
import ./sources { Quality }

fn candidate(
  start: Int,
  end: Int,
  quality: Quality,
  file: u8 = 0,
  is_withheld: Bool = false,
) -> Candidate {
  rank = Rank { quality, revision: 0, chain_length: 100, file: [file; 32], position: 0 }
  Candidate { record: 0, span: Span { start, end }, bid: Standing { rank, is_withheld }.bid() }
}

fn withheld(start: Int, end: Int) -> Candidate {
  candidate(start, end, :reviewed, is_withheld: true)
}

// Makes each candidate a record of its own.
fn numbered(candidates: [Candidate]) -> List<Candidate> {
  List.filled_by(candidates.size, record => Candidate { ..candidates[record], record })
}

// Describes the window from 0 to 100.
fn divided(candidates: [Candidate]) -> Text {
  divide(Span { start: 0, end: 100 }, numbered(candidates))
    .map(segment => "{segment.span.start}-{segment.span.end} {segment.cover}")
    .join(", ")
}

test "a window with no records is one gap" { expect divided([]) == "0-100 gap(no_data)" }

test "records are cut at the window's edges, with gaps between them" {
  expect divided([candidate(-50, 20, :live), candidate(30, 150, :live)])
    == "0-20 record(0), 20-30 gap(no_data), 30-100 record(1)"
}

test "records that only touch the window aren't in it" {
  expect divided([candidate(-50, 0, :card), candidate(100, 150, :card)]) == "0-100 gap(no_data)"
}

test "a better record splits a worse one, and a worse one doesn't split a better" {
  expect divided([candidate(0, 100, :live), candidate(40, 60, :card)])
    == "0-40 record(0), 40-60 record(1), 60-100 record(0)"
  expect divided([candidate(0, 100, :reviewed), candidate(40, 60, :card)]) == "0-100 record(0)"
}

test "a tie goes to the same file whichever is listed first" {
  (low, high) = (candidate(0, 100, :card, file: 1), candidate(0, 100, :card, file: 2))
  expect divided([low, high]) == "0-100 record(1)" and divided([high, low]) == "0-100 record(0)"
}

test "withheld records leave one gap, which a worse record fills" {
  expect divided([withheld(10, 40), withheld(30, 100), candidate(70, 100, :live)])
    == "0-10 gap(no_data), 10-70 gap(clock_fault), 70-100 record(2)"
}

type Small = Int where 0 <= it <= 20
data Drawn { start: Small, extra: Small, quality: Quality, file: u8 }

test "each moment is in one segment, which has the best quality there" (drawn: List<Drawn>) {
  candidates = drawn
    .sorted_by(it => it.start)
    .map(it => candidate(it.start, it.start + it.extra + 1, it.quality, it.file))
  segments = divide(Span { start: 5, end: 30 }, numbered(candidates))
  for i in 1..segments.size { expect segments[i - 1].cover != segments[i].cover }

  for at in 5..30 {
    [segment] = segments.filter(it => it.span.start <= at < it.span.end) else panic("not once")
    best =
      drawn.filter(it => it.start <= at <= it.start + it.extra).map(it => Int(it.quality)).max()
    match segment.cover {
      :record(chosen) => expect Int(candidates[chosen].bid.bidder.rank.quality) == best
      :gap(_) => expect best is none
    }
  }
}
