// Joins records into continuous runs.
//
// Time stamps are never exact, so one record continues another of the same rate if it starts less
// than half a sample from where the other ends.
import ./sources { SourceRecord }

// For each record of a file, how long the run that it's part of lasts. The file's records may be in
// any order, and one that repeats or overlaps others of its channel and rate is in their run.
pub fn lengths_in_file(records: [SourceRecord]) -> List<Int> {
  order = List.filled_by(records.size, i => i).sorted_by(i => {
    (records[i].channel[..], records[i].timing.rate.units, records[i].timing.start)
  })

  var lengths = List.filled(records.size, 0), from = 0
  while from < order.size {
    first = records[order[from]]
    var end = first.timing.span().end, to = from + 1
    while to < order.size {
      next = records[order[to]]
      is_alike = next.channel == first.channel and next.timing.rate == first.timing.rate
      if not is_alike or next.timing.start >= end + first.timing.slack() { break }
      end = max(end, next.timing.span().end)
      to += 1
    }

    for i in order[from..to] { lengths[i] = end - first.timing.start }
    from = to
  }

  lengths
}
