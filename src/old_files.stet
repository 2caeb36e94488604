// Works out the marks of the files that were stored before there were any.
part of archive

// The tables are in order of time, so a file's records can be anywhere among their channel's. To
// keep within memory, each pass over the channel gathers only one share of its files.
pub data Share { index: Int, count: Int } where 0 <= index < count

fn Share.has(self, file: FileId) -> Bool {
  (file.be32(0) else panic("an id has 32 bytes")) % @count == @index
}

// The channel's records that overlap their own file, of those in one share of its files.
pub fn Archive.find_overlaps(self, stream: Stream, share: Share) -> List<Record> {
  var files = Map<FileId, List<Record>>()
  for row in @headers.all().under((stream.station, stream.channel)) {
    (_, _, _, _, file, position) = row.key()
    if share.has(file) {
      files.get_or_insert(file, []).push(Record { file, position, header: row.value() })
    }
  }

  var found = List<Record>()
  for _, records in files {
    for i, is_overlapped in overlaps.in_file(@for_comparing(stream, records)) {
      if is_overlapped { found.push(records[i]) }
    }
  }

  found
}

// A payload only tells apart records with the same times, so the others' are left unread.
fn Archive.for_comparing(self, stream: Stream, records: [Record]) -> List<SourceRecord> {
  var counts = Map<Timing, Int>()
  for record in records { counts.increment(record.header.timing) }

  records.map(record => {
    timing = record.header.timing
    payload: Payload = if counts.get(timing) == 1 { [] } else { @payload(stream, record) }
    SourceRecord { channel: stream.channel, timing, payload }
  })
}

// An upgrade that was cut short starts again, so some of these may be marked already.
pub fn Archive.mark(edit self, stream: Stream, records: [Record]) {
  require not @is_upgraded

  for record in records { @marks.put(key_of(stream, record), ()) }
}

pub fn Archive.finish_upgrade(edit self) { @is_upgraded = true }
