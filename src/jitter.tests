import ./ranks { Rank }
import ./sources { Quality }
import ./timing { Rate }

const ms = 1_000_000

// Ten samples, which at the usual rate take 100 ms.
fn at(start_ms: Int, quality: Quality, rate: Rate = 100, is_withheld: Bool = false) -> Contender {
  rank = Rank { quality, revision: 0, chain_length: 1, file: [0; 32], position: start_ms }
  timing = Timing { start: start_ms * ms, sample_count: 10, rate }
  Contender { timing, standing: Standing { rank, is_withheld } }
}

// When the successor of a card record from 0 to 100 ms starts, given these others.
fn successor_start(others: List<Contender>) -> Int? {
  successor = try best_successors(others + [at(0, :card)])[others.size]
  others[successor].timing.start / ms
}

test "a successor has the same rate, and starts after a hole of less than half a sample" {
  expect successor_start([at(104, each(Quality.all))]) == 104
  expect successor_start([at(each(50, 95, 96, 100, 105), :card)]) is none
  expect successor_start([]) is none
  expect successor_start([at(104, :card, rate: 50), at(101, :card, rate: 200)]) is none
}

test "the best successor is chosen, and a withheld one only if there's no other" {
  expect successor_start([at(101, :live), at(103, :reviewed)]) == 103
  expect successor_start([at(101, :card), at(103, :live), at(97, :reviewed)]) == 101

  withheld = at(103, :reviewed, is_withheld: true)
  expect successor_start([at(101, :live), withheld]) == 101 and successor_start([withheld]) == 103
}
