// Measures how long a file goes on without a hole, which decides between records of equal quality
// and revision.
//
// A chain is a file's records of one channel and rate, by their stamps, for as long as no hole of
// half a sample or more comes between them. It takes in repeats, overlaps and drift, so it isn't
// one of a reply's runs, which end at those.
import ./sources { SourceRecord }

// For each record of a file, how long its chain lasts. The file's records may be in any order.
pub fn lengths_in_file(records: [SourceRecord]) -> List<Int> {
  order = List.filled_by(records.size, i => i).sorted_by(i => {
    (records[i].channel[..], records[i].timing.rate.units, records[i].timing.start)
  })

  var lengths = List.filled(records.size, 0), from = 0
  while from < order.size {
    first = records[order[from]]
    var end = first.timing.span().end, to = from + 1
    while to < order.size {
      next = records[order[to]]
      is_alike = next.channel == first.channel and next.timing.rate == first.timing.rate
      if not is_alike or next.timing.start >= end + first.timing.slack() { break }
      end = max(end, next.timing.span().end)
      to += 1
    }

    for i in order[from..to] { lengths[i] = end - first.timing.start }
    from = to
  }

  lengths
}
