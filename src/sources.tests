import codec

fn record(payload: Str) -> SourceRecord {
  timing = Timing { start: -5, sample_count: 10, rate: 100 }
  SourceRecord { channel: "HHZ", timing, payload: copy payload.bytes }
}

test "a file's id never changes" {
  source = Source { station: "WEL", quality: :live, records: [record("abc")] }
  expect codec.hex(source.id())
    == "7066097c11e5cb4865c9030887e0143e9eac60b16c53f31f17d7e8fb884bde61"
  expect codec.hex(Source { ..source, revision: 12 }.id())
    == "1187b8b2047b9f6078a8de019bd8c34b493ea3b24e9f87a541c403bcc1be3482"
}

test "different files have different ids" (first: Source, second: Source) {
  expect (first.id() == second.id()) == (first == second)
}

test "the same records have another id with each revision" (source: Source, revision: Revision) {
  expect (Source { ..source, revision }.id() == source.id()) == (revision == source.revision)
}

test "a payload can't pass for the record after it" {
  two = Source { station: "WEL", quality: :live, records: [record("a"), record("b")] }
  one = Source { ..two, records: [record("aHHZ -5 10 100000000000 1\nb")] }
  expect one.id() != two.id()
}
