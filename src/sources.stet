// A source is one file from a station: some records, and the quality and revision that they share.
import sha256
import ./codes { Code }
import ./timing { Timing }

pub table Quality | grade: Int {
  live            | 0
  card            | 1
  reviewed        | 2
}

// The claims about the best source compare grades.
claim Quality.live.grade < Quality.card.grade < Quality.reviewed.grade

// A later version of a file has a higher one. It's narrow because a page may hold a great many.
pub const max_revision = 1_000_000
pub type Revision = u32 where it <= max_revision

pub const max_payload_bytes = 1 << 20
pub type Payload = List<u8> where it.size <= max_payload_bytes

pub data SourceRecord { channel: Code, timing: Timing, payload: Payload }

pub data Source {
  station: Code,
  quality: Quality,
  revision: Revision = 0,
  records: List<SourceRecord>,
}

// About what the rest of a record takes in the store.
const overhead_bytes = 256

// What a file counts toward its station's quota.
pub fn Source.stored_bytes(self) -> Int { @records.sum(it => it.payload.size + overhead_bytes) }

pub type FileId = [u8; 32]

// A file is known by a hash of what it says, so its id doesn't depend on when it arrived or on how
// its JSON was laid out. Ids are stored, so this layout must never change. Revision 0 is left
// out, so that files from before there were revisions keep their ids.
pub fn Source.id(self) -> FileId {
  var hash = sha256.Sha256.new()
  revision = if @revision == 0 { "" } else { " {@revision}" }
  hash.add("{@station} {@quality.name}{revision}\n")
  for SourceRecord { channel, timing, payload } in @records {
    hash.add("{channel} {timing.start} {timing.sample_count} {timing.rate.units} {payload.size}\n")
    hash.add(payload)
  }

  hash.digest()
}
