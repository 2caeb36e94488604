// Takes in files from stations.
import codec
import error
import json { Json }
import settings
import time { Timestamp }
import server/http { Request, Response }
import server/verbs { Verbs }
import ./access { Uploader }
import ./archive { Archive }
import ./chains
import ./codes { Code }
import ./sources { FileId, Payload, Quality, Source, SourceRecord }
import ./spans
import ./state { database }
import ./timing { Rate, SampleCount, Timing }

// A file is saved in one change, which other writers wait for. So a card comes as several files.
const max_file_bytes = 32 << 20
const max_records_per_file = 10_000

// How much each station may store, so that one that's broken or stolen can't fill the disk.
pub data Quota { bytes: Int }

pub fn Quota.from_settings() -> Quota {
  Quota { bytes: settings.size("STATION_QUOTA", :decimal, min: 1, unit: 1) else 1_000_000_000_000 }
}

pub fn add_routes(edit router: http.Router<Text>) {
  router.with(http.Options { max_body: max_file_bytes, cpu: 5s }, group => {
    group.write("POST /stations/:station/files", upload)
  })
}

data RecordJson {
  channel: Code,
  start: Timestamp,
  sample_count: SampleCount,
  rate: Rate,
  payload: Payload,
}

type RecordsJson = List<RecordJson>
  where 1 <= it.size <= max_records_per_file, "must have 1 to 10,000 records"

// Read as a u32, a negative one would be refused with that type's range.
type RevisionJson = Int where 0 <= it <= sources.max_revision

data FileJson is Json { quality: Quality, revision: RevisionJson = 0, records: RecordsJson }

data Receipt is Json { id: Text, record_count: Int }

fn timing_of(record: RecordJson) -> Timing? {
  start = try spans.instant_of(record.start)
  if not timing.ends_in_range(start, record.sample_count, record.rate) { return none }
  Timing { start, sample_count: record.sample_count, rate: record.rate }
}

spec fn is_in_range(sent: RecordJson) -> Bool {
  start = spans.nanos_of(sent.start)
  start >= spans.earliest
    and sent.sample_count * spans.second * 1_000_000_000 <= (spans.latest - start) * sent.rate.units
}

spec fn is_as_sent(record: SourceRecord, sent: RecordJson) -> Bool {
  record.channel == sent.channel
    and record.payload == sent.payload
    and record.timing.start == spans.nanos_of(sent.start)
    and record.timing.sample_count == sent.sample_count
    and record.timing.rate == sent.rate
}

fn source_of(station: Code, take file: FileJson) -> Source {
  // What's stored is what was sent, in the same order.
  claim if succeeds {
    result.station == station
      and result.quality == old file.quality
      and result.revision == old file.revision
      and result.records.size == old file.records.size
      and every i, sent in old file.records { is_as_sent(result.records[i], sent) }
  }

  // A file is refused here only if a record is outside the years that are allowed.
  claim succeeds == every sent in old file.records { is_in_range(sent) }

  var records = List<SourceRecord>()
  for record in take file.records {
    timed = timing_of(record) else fail error.with_field(
      error.bad_request("must lie within the years 1950 to 2199", code: "out_of_range"),
      "records[{records.size}]",
    )

    records.push(SourceRecord { channel: record.channel, timing: timed, payload: record.payload })
  }

  Source { station, quality: file.quality, revision: u32(file.revision), records }
}

// A file that's sent again changes nothing, and gets 200 in place of 201.
fn upload(uploader: Uploader, request: Request, file: FileJson) -> Response {
  source = source_of(uploader.station, file)
  id = request.compute(() => source.id())
  receipt = Receipt { id: codec.hex(id), record_count: source.records.size }
  quota = settings.Given<Quota>.get().bytes
  database.write(request, uploader.caller, (state, tx) => {
    is_new = store(edit state.archive, source, id, quota, tx.now)
    http.json_of(if is_new { 201 } else { 200 }, receipt)
  })
}

// Returns false if the archive already has the file.
fn store(edit stored: Archive, source: Source, id: FileId, quota: Int, now: Moment) -> Bool {
  // A new file is kept whole if it fits in the quota, and nothing changes otherwise.
  claim fails
    == (not (old stored).holds_file(source.station, id)
      and (old stored).bytes_used(source.station) + source.stored_bytes() > quota)
  claim if succeeds { result != (old stored).holds_file(source.station, id) }
  claim if succeeds and result {
    stored.has_gained(
      old stored,
      source,
      id,
      chains.lengths_in_file(source.records),
      source.records.size,
    )
  } else {
    identical(stored, old stored)
  }

  if stored.has_file(source.station, id) { return false }
  if source.stored_bytes() > quota - stored.bytes_used(source.station) {
    fail error.conflict("the station has used up its quota of storage", code: "over_quota")
  }

  stored.add(source, id, now)
  true
}
