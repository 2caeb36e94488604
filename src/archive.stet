// The stored records. Only this module can edit the tables, and it never removes anything.
part search, lanes, turns, crowds, old_files, proofs/archive, proofs/lanes, proofs/search

import server/store
import ./chains
import ./offsets { OffsetLine }
import ./overlaps
import ./page_ends { DraftPage, LaneShare, is_start_of }
import ./placement { Corrections }
import ./ranks { Rank }
import ./sources { FileId, Payload, Quality, Revision, Source, SourceRecord }
import ./spans { Instant, Span }
import ./timing { Timing }

// A station and one of its channels.
pub data Stream { station: Text, channel: Text }

// All that choosing among records needs. It's kept apart from the payload, so that the payloads of
// those that lose are never read.
pub data Header {
  timing: Timing,
  quality: Quality,
  revision: Revision = 0,
  chain_length: Int,
  payload_size: Size,
}

// The stored name is from when a chain was called a run.
pub Header is store.Row { chain_length as "run_length" }

pub data Record { file: FileId, position: Int, header: Header }

pub fn Record.span(self) -> Span { @header.timing.span() }

pub fn Record.rank(self) -> Rank {
  Rank {
    quality: @header.quality,
    revision: @header.revision,
    chain_length: @header.chain_length,
    file: @file,
    position: @position,
  }
}

// A stored record at its corrected start.
pub data Placed { stored: Record, start: Instant }
  where timing.ends_in_range(start, stored.header.timing.sample_count, stored.header.timing.rate)

pub fn Placed.stamp(self) -> Instant { @stored.header.timing.start }

pub fn Placed.has_moved(self) -> Bool { @start != @stamp() }

pub fn Placed.timing(self) -> Timing { Timing { ..@stored.header.timing, start: @start } }

pub fn Placed.span(self) -> Span { @timing().span() }

pub fn Placed.rank(self) -> Rank { @stored.rank() }

// Flags go by stamps, wherever the record has moved.
pub fn Placed.is_touched_by(self, periods: [Span]) -> Bool {
  span = @stored.span()
  periods.any(period => period.overlaps(span))
}

// The station, the channel, the record's length class, its start, its file, and its position there.
type RecordKey = (Text, Text, Int, Int, FileId, Int)

// A record that overlaps a window may start well before it. Records are grouped by the longest that
// they can last, so a search knows how far back to look, and one very long record doesn't make it
// look that far among all the short ones. These are in stored keys, so they must never change.
const length_classes: List<Int> =
  List.filled_by(16, i => 10.pow(i + 3)) + [spans.latest - spans.earliest]

fn class_of(timing: Timing) -> Int {
  claim never panics
  claim length_classes.has(result) and timing.span().length() <= result

  length = timing.span().length()
  length_classes.first_where(longest => length <= longest)
    else panic("the last class fits any record")
}

fn key_of(stream: Stream, record: Record) -> RecordKey {
  timing = record.header.timing
  (stream.station, stream.channel, class_of(timing), timing.start, record.file, record.position)
}

data StoredFile { received_at: Moment }

// A summary of a channel's records, which counts every copy.
pub data Channel { extent: Span, record_count: Int }

pub type Archive {
  usage: store.Table<Text, Int> = store.Table(),  // in bytes, by station
  // by station and id
  files: store.Table<(Text, FileId), StoredFile, store.OnDisk> = store.Table(),
  headers: store.Table<RecordKey, Header, store.OnDisk> = store.Table(),
  payloads: store.Table<RecordKey, Payload, store.OnDisk> = store.Table(),
  // the records that overlap their own file
  marks: store.Table<RecordKey, (), store.OnDisk> = store.Table(),
  // false until upgrade.stet has marked the files that were stored before there were marks
  pub readonly has_marked_old_files: Bool = false,
  // by station and code
  pub readonly channels: store.Table<(Text, Text), Channel, store.OnDisk> = store.Table(),
}

pub Archive is store.Tables { has_marked_old_files as "is_upgraded" }

pub fn Archive.new() -> Archive { Archive {} }

pub spec fn Archive.holds(self, stream: Stream, record: Record) -> Bool {
  @headers.row(key_of(stream, record)) == record.header
}

pub spec fn Archive.holds_file(self, station: Text, file: FileId) -> Bool {
  @files.row((station, file)) is not none
}

pub spec fn Archive.payload_of(self, stream: Stream, record: Record) -> Payload? {
  @payloads.row(key_of(stream, record))
}

// Whether another record of its file and channel overlaps it, and isn't an exact repeat.
pub spec fn Archive.overlaps_own_file(self, stream: Stream, record: Record) -> Bool {
  any other: Record {
    @holds(stream, other)
      and other.file == record.file
      and record.header.timing.shares_half_a_sample(other.header.timing)
      and (other.header.timing != record.header.timing
        or @payload_of(stream, other) != @payload_of(stream, record))
  }
}

pub spec fn Archive.holds_mark(self, stream: Stream, record: Record) -> Bool {
  @marks.row(key_of(stream, record)) is not none
}

// Just the stored records that overlap their own file are marked.
pub spec fn Archive.has_right_marks(self) -> Bool {
  (every key: RecordKey { @marks.row(key) is none or @headers.row(key) is not none })
    and every stream: Stream {
      every record: Record {
        if @holds(stream, record) {
          @holds_mark(stream, record) == @overlaps_own_file(stream, record)
        }
      }
    }
}

pub spec fn Archive.is_valid(self) -> Bool { @has_right_keys() and @has_no_namesakes() }

// Each header is under the key that it should have, and has a payload and a file.
spec fn Archive.has_right_keys(self) -> Bool {
  every key: RecordKey {
    if @headers.row(key) is some(header) {
      key.2 == class_of(header.timing)
        and key.3 == header.timing.start
        and @payloads.row(key) is not none
        and @files.row((key.0, key.4)) is not none
    }
  }
}

// A station, a file and a position name one record.
spec fn Archive.has_no_namesakes(self) -> Bool {
  every key: RecordKey {
    every other: RecordKey {
      if @headers.row(key) is not none and @headers.row(other) is not none {
        key == other or (key.0, key.4, key.5) != (other.0, other.4, other.5)
      }
    }
  }
}

// No two stored records tie.
pub proof fn ranks_differ(archive: Archive, stream: Stream, one: Record, other: Record) {
  require archive.is_valid() and archive.holds(stream, one) and archive.holds(stream, other)

  claim one == other or one.rank() != other.rank()
}

pub fn Archive.has_file(self, station: Str, file: FileId) -> Bool { @files.has((station, file)) }

pub fn Archive.bytes_used(self, station: Str) -> Int { @usage.get(station) else 0 }

// Whether this is one of the file's records. Nothing outside the file has a say in how it's ranked.
pub spec fn is_from(
  source: Source,
  file: FileId,
  chain_lengths: [Int],
  stream: Stream,
  record: Record,
) -> Bool {
  sent = source.records.get(record.position) else return false
  stream == Stream { station: source.station, channel: sent.channel }
    and record.file == file
    and record.header.timing == sent.timing
    and record.header.quality == source.quality
    and record.header.revision == source.revision
    and record.header.payload_size == sent.payload.size
    and chain_lengths.get(record.position) == record.header.chain_length
}

// `file` is the source's id, which takes too long to work out while other writers wait.
pub fn Archive.add(edit self, source: Source, file: FileId, now: Moment) {
  claim if (old self).is_valid() { @is_valid() }
  claim if (old self).is_valid() and (old self).has_right_marks() { @has_right_marks() }

  // It gains just the file's records, each with the payload that was sent.
  claim @has_gained(
    old self,
    source,
    file,
    chains.lengths_in_file(source.records),
    source.records.size,
  )

  @files.insert((source.station, file), StoredFile { received_at: now })
  @usage.put(source.station, @bytes_used(source.station) + source.stored_bytes())
  chain_lengths = chains.lengths_in_file(source.records)
  overlapped = overlaps.in_file(source.records)
  for position, SourceRecord { channel, timing, payload } in source.records {
    invariant every key: RecordKey {
      if (old self).is_valid() and @headers.row(key) is not none {
        key.0 != source.station or key.4 != file or key.5 < position
      }
    }

    invariant @has_gained(old self, source, file, chain_lengths, position)

    // Other files are left alone, and this one's records have their marks as they're added.
    invariant @has_same_other_files(old self, source.station, file)
    invariant if (old self).is_valid() and (old self).has_right_marks() {
      @has_marks_of(source.station, file, overlapped)
    }

    chain_length = chain_lengths[position]
    header = Header {
      timing,
      quality: source.quality,
      revision: source.revision,
      chain_length,
      payload_size: payload.size,
    }

    key = key_of(Stream { station: source.station, channel }, Record { file, position, header })
    @headers.insert(key, header)
    @payloads.insert(key, payload)
    if overlapped[position] { @marks.insert(key, ()) }
  }

  for code, added in channels_in(source) {
    key = (source.station, code)
    @channels.put(key, added.merged_with(@channels.get(key)))
  }

  prove if (old self).is_valid() and (old self).has_right_marks() { @has_right_marks() } by {
    marks_stay_right(old self, self, source, file, chain_lengths, overlapped)
  }
}

// Whether it holds just what `before` did, and the file's first `count` records.
pub spec fn Archive.has_gained(
  self,
  before: Archive,
  source: Source,
  file: FileId,
  chain_lengths: [Int],
  count: Int,
) -> Bool {
  every stream: Stream {
    every record: Record {
      if record.position < count and is_from(source, file, chain_lengths, stream, record) {
        @holds(stream, record)
          and @payload_of(stream, record) == source.records[record.position].payload
      } else {
        @holds(stream, record) == before.holds(stream, record)
      }
    }
  }
}

// Two files leave the same records, with the same ranks, whichever of them arrives first.
pub fn arrival_is_ignored(
  edit forward: Archive,
  edit backward: Archive,
  one: Source,
  other: Source,
  times: [Moment; 4],
) -> ProofOnly<Bool> {
  claim if identical(old forward, old backward) { result }

  (one_id, other_id) = (one.id(), other.id())
  forward.add(one, one_id, times[0])
  forward.add(other, other_id, times[1])
  backward.add(other, other_id, times[2])
  backward.add(one, one_id, times[3])
  proof_only(
    every stream: Stream {
      every record: Record {
        forward.holds(stream, record) == backward.holds(stream, record)
      }
    }
  )
}

fn channels_in(source: Source) -> Map<Text, Channel> {
  var channels = Map<Text, Channel>()
  for record in source.records {
    added = Channel { extent: record.timing.span(), record_count: 1 }
    channels[record.channel] = added.merged_with(channels.get(record.channel))
  }

  channels
}

fn Channel.merged_with(self, known: Channel?) -> Channel {
  other = known else return self
  Channel { extent: @extent.hull(other.extent), record_count: @record_count + other.record_count }
}

pub fn Archive.payload(self, stream: Stream, record: Record) -> Payload {
  claim @payload_of(stream, record) == result

  @payloads.get(key_of(stream, record)) else panic("a header is saved with its payload")
}

pub fn Archive.is_marked(self, stream: Stream, record: Record) -> Bool {
  claim result == @holds_mark(stream, record)

  @marks.has(key_of(stream, record))
}

// Whether every file and record of `before` is still here, and unchanged.
pub fn Archive.keeps_all_of(self, before: Archive) -> Bool {
  Archive { usage: _, files, headers, payloads, marks, has_marked_old_files, channels: _ } = self
  files.all_old_rows(before.files, _ => false)
    and headers.all_old_rows(before.headers, _ => false)
    and payloads.all_old_rows(before.payloads, _ => false)
    and marks.all_old_rows(before.marks, _ => false)
    and (has_marked_old_files or not before.has_marked_old_files)
}

// Whether every row that differs from `before` belongs to a station that `may_edit` accepts.
// The upgrade adds marks for every station, and ends before any request is served.
pub fn Archive.differs_only_for(self, before: Archive, may_edit: fn(Str) -> Bool) -> Bool {
  Archive { usage, files, headers, payloads, marks, has_marked_old_files: _, channels } = self
  usage.all_changes(before.usage, (station, _, _) => may_edit(station))
    and files.all_changes(before.files, (key, _, _) => may_edit(key.0))
    and headers.all_changes(before.headers, (key, _, _) => may_edit(key.0))
    and payloads.all_changes(before.payloads, (key, _, _) => may_edit(key.0))
    and marks.all_changes(
      before.marks,
      (key, _, _) => may_edit(key.0) or not before.has_marked_old_files,
    )
    and channels.all_changes(before.channels, (key, _, _) => may_edit(key.0))
}
