// The stored records. Only this module can edit the tables, and it only ever adds to them.
import server/store
import ./sources { FileId, Payload, Quality, Source }
import ./timing { Timing }

// The station, the channel, the record's start, its file, and its position in that file.
type RecordKey = (Text, Text, Int, FileId, Int)

// All that choosing among records needs. It's kept apart from the payload, so that the payloads of
// those that lose are never read.
data Header { timing: Timing, quality: Quality, payload_size: Size }

data StoredFile { received_at: Moment }

pub type Archive {
  // by station and id
  files: store.Table<(Text, FileId), StoredFile, store.OnDisk> = store.Table(),
  headers: store.Table<RecordKey, Header, store.OnDisk> = store.Table(),
  payloads: store.Table<RecordKey, Payload, store.OnDisk> = store.Table(),
}

pub Archive is store.Tables

pub fn Archive.new() -> Archive { Archive {} }

pub fn Archive.has_file(self, station: Str, file: FileId) -> Bool { @files.has((station, file)) }

// `file` is the source's id, which takes too long to work out while other writers wait.
pub fn Archive.add(edit self, source: Source, file: FileId, now: Moment) {
  @files.insert((source.station, file), StoredFile { received_at: now })
  for position, record in source.records {
    key: RecordKey = (source.station, record.channel, record.timing.start, file, position)
    @headers.insert(key, Header {
      timing: record.timing,
      quality: source.quality,
      payload_size: record.payload.size,
    })

    @payloads.insert(key, record.payload)
  }
}

// Whether every row of `before` is still here, and unchanged.
pub fn Archive.keeps_all_of(self, before: Archive) -> Bool {
  Archive { files, headers, payloads } = self
  files.all_old_rows(before.files, _ => false)
    and headers.all_old_rows(before.headers, _ => false)
    and payloads.all_old_rows(before.payloads, _ => false)
}

// Whether every row that differs from `before` belongs to a station that `may_edit` accepts.
pub fn Archive.differs_only_for(self, before: Archive, may_edit: fn(Str) -> Bool) -> Bool {
  Archive { files, headers, payloads } = self
  files.all_changes(before.files, (key, _, _) => may_edit(key.0))
    and headers.all_changes(before.headers, (key, _, _) => may_edit(key.0))
    and payloads.all_changes(before.payloads, (key, _, _) => may_edit(key.0))
}
