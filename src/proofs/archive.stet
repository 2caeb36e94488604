// Shows that a new file leaves every record with the right mark.
part of archive

spec fn Archive.has_same_other_files(self, before: Archive, station: Text, file: FileId) -> Bool {
  every key: RecordKey {
    if key.0 != station or key.4 != file {
      @headers.row(key) == before.headers.row(key)
        and @payloads.row(key) == before.payloads.row(key)
        and @marks.row(key) == before.marks.row(key)
    }
  }
}

// Of the file's records, just those that are stored and `overlapped` are marked.
spec fn Archive.has_marks_of(self, station: Text, file: FileId, overlapped: [Bool]) -> Bool {
  every key: RecordKey {
    if key.0 == station and key.4 == file {
      (@marks.row(key) is not none)
        == (@headers.row(key) is not none and overlapped.get(key.5) == true)
    }
  }
}

proof fn marks_stay_right(
  before: Archive,
  after: Archive,
  source: Source,
  file: FileId,
  chain_lengths: [Int],
  overlapped: [Bool],
) {
  require before.is_valid()
    and before.has_right_marks()
    and not before.holds_file(source.station, file)
  require after.has_gained(before, source, file, chain_lengths, source.records.size)
  require after.has_same_other_files(before, source.station, file)
  require after.has_marks_of(source.station, file, overlapped)
  require chain_lengths.size >= source.records.size and overlapped.size == source.records.size
  require every i, sent in source.records {
    overlapped[i] == overlaps.is_overlapped(source.records, sent)
  }

  claim after.has_right_marks()

  prove every stream: Stream {
    every record: Record {
      if after.holds(stream, record) {
        after.holds_mark(stream, record) == after.overlaps_own_file(stream, record)
      }
    }
  } by {
    if stream.station == source.station and record.file == file {
      overlaps_as_sent(before, after, source, file, chain_lengths, stream, record)
    }
  }
}

// The file's stored records overlap each other just as those that were sent do.
proof fn overlaps_as_sent(
  before: Archive,
  after: Archive,
  source: Source,
  file: FileId,
  chain_lengths: [Int],
  stream: Stream,
  record: Record,
) {
  require before.is_valid() and not before.holds_file(source.station, file)
  require after.has_gained(before, source, file, chain_lengths, source.records.size)
  require chain_lengths.size >= source.records.size
    and is_from(source, file, chain_lengths, stream, record)

  claim after.overlaps_own_file(stream, record)
    == overlaps.is_overlapped(source.records, source.records[record.position])

  sent = source.records[record.position]

  // The record that clashes with it was stored too.
  if source.records.find_where(other => overlaps.clash(sent, other)) is some(position) {
    SourceRecord { timing, payload, .. } = source.records[position]
    header = Header {
      ..record.header,
      timing,
      chain_length: chain_lengths[position],
      payload_size: payload.size,
    }

    other = Record { file, position, header }
    prove is_from(source, file, chain_lengths, stream, other) and after.holds(stream, other)
  }
}
