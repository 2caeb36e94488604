// Works out the marks of the files that were stored before there were any.
part of archive

// To keep within memory, a channel is taken a stretch of time at once. Two records that overlap
// share a moment, so some stretch has both. A stuck clock can put any number of records in one, so
// that may take several passes, which go through its files in order of id.
pub data Pass { start: Int = spans.earliest, first_file: FileId = [0; 32] }

// Returns the records that one pass finds to overlap their own file, and the channel's next pass.
// It holds at most `max_records` at once, unless they're all of one file.
pub fn Archive.find_overlaps(
  self,
  stream: Stream,
  pass: Pass,
  max_records: Int,
) -> (List<Record>, Pass?) {
  stretch = @stretch_from(stream, pass.start, max_records / 2)
  var batch = Batch { first_file: pass.first_file }
  for class in length_classes {
    for row in @rows_from(stream, class, stretch.start - class) {
      (_, _, _, stamp, file, position) = row.key()
      if stamp >= stretch.end { break }
      if batch.takes(file) {
        batch.add(Record { file, position, header: row.value() }, max_records)
      }
    }
  }

  var found = List<Record>()
  for _, records in batch.files {
    for i, is_overlapped in overlaps.in_file(@for_comparing(stream, records)) {
      if is_overlapped { found.push(records[i]) }
    }
  }

  if batch.left_from is some(first_file) { return (found, Pass { ..pass, first_file }) }
  (found, if stretch.end < spans.latest { Pass { start: stretch.end } } else { none })
}

// The time until about `count` records of one class have started. It goes on for as long as they
// can last, so that a pile isn't split among many stretches, each of which would read all of it.
fn Archive.stretch_from(self, stream: Stream, start: Int, count: Int) -> Span {
  var end = spans.latest
  for class in length_classes {
    var started = 0
    for row in @rows_from(stream, class, start) {
      stamp = row.key().3
      if end - stamp <= class { break }
      started += 1
      if started >= count { end = stamp + class }
    }
  }

  Span { start, end }
}

// The records of the files from `first_file` on. Those from `left_from` on didn't fit.
type Batch {
  first_file: FileId,
  left_from: FileId? = none,
  files: Map<FileId, List<Record>> = Map(),
  record_count: Int = 0,
}

fn Batch.takes(self, file: FileId) -> Bool {
  @first_file <= file and not (@left_from is some(first_left) and first_left <= file)
}

// Once there are too many records, this leaves the later half of the files for another pass.
fn Batch.add(edit self, record: Record, max_records: Int) {
  @files.get_or_insert(record.file, []).push(record)
  @record_count += 1
  while @record_count > max_records and @files.size > 1 {
    ids = @files.keys().sorted()
    @left_from = ids[ids.size / 2]
    for id in ids[ids.size / 2..] {
      @record_count -= (@files.swap_remove(id) else panic("it's one of the keys")).size
    }
  }
}

// A payload only tells apart records with the same times, so the others' are left unread.
fn Archive.for_comparing(self, stream: Stream, records: [Record]) -> List<SourceRecord> {
  var counts = Map<Timing, Int>()
  for record in records { counts.increment(record.header.timing) }

  records.map(record => {
    timing = record.header.timing
    payload: Payload = if counts.get(timing) == 1 { [] } else { @payload(stream, record) }
    SourceRecord { channel: stream.channel, timing, payload }
  })
}

// An upgrade that was cut short starts again, so some of these may be marked already.
pub fn Archive.mark(edit self, stream: Stream, records: [Record]) {
  require not @has_marked_old_files

  for record in records { @marks.put(key_of(stream, record), ()) }
}

pub fn Archive.finish_marking_old_files(edit self) { @has_marked_old_files = true }
