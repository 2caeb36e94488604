import random
import ./model { Fault, File, Model, tick }
import ./retrieval { PageLimits }
import ./sources { Source, SourceRecord }
import ./timing { Timing }

const stream = Stream { station: "WEL", channel: "HHZ" }

fn span_of(start: Int, end: Int) -> Span { Span { start: start * tick, end: end * tick } }

fn source_of(station: Code, file: File) -> Source {
  records = file.records.map(sent => SourceRecord {
    channel: sent.channel,
    timing: Timing { start: sent.start * tick, sample_count: sent.count, rate: sent.rate() },
    payload: sent.payload,
  })

  quality = Quality.from_name(file.quality()) else panic("the model has the same qualities")
  Source { station, quality, records }
}

fn add_flag(edit state: State, station: Str, fault: Fault) {
  period = span_of(fault.start, fault.end)
  flag = Flag { period, reason: "-", flagged_by: "", flagged_at: Moment.epoch() }
  state.flags.put((station, fault.id), flag)
}

// Returns a model of WEL, and a state that got its files in any order, among another station's.
fn draw_archive(edit rng: random.Rng) -> (Model, State) {
  var plain = Model {}, state = State {}
  var sent: List<Source> = [source_of("WEL2", plain.draw_file(edit rng))]
  for _ in 0..rng.between(1, 7) {
    file = plain.draw_file(edit rng)
    source = source_of("WEL", file)
    if sent.has(source) { continue }
    plain.files.push(File { ..file, id: codec.hex(source.id()) })
    sent.push(source)
  }

  rng.shuffle(edit sent)
  for source in sent {
    state.archive.add(source, source.id(), Moment.from_ms(rng.below(1_000)))
  }

  plain.faults =
    List.filled_by(rng.below(4), i => Fault { ..model.draw_fault(edit rng), id: "{i}" })
  for fault in plain.faults { add_flag(edit state, "WEL", fault) }
  add_flag(edit state, "WEL2", model.draw_fault(edit rng))
  (plain, state)
}

test "a reply is the plain model's, with jitter and ties, in any order and in any pages" (
  seed: u64,
) {
  set_time_limit(120s)
  var rng = random.new(seed)
  for _ in 0..5 {
    (plain, state) = draw_archive(edit rng)
    for _ in 0..4 {
      limits = PageLimits { records: rng.between(1, 12), payload_bytes: rng.between(1, 20) }
      plain.check(plain.draw_question(edit rng), asked => {
        window = span_of(asked.start, asked.end)
        page = retrieval.first_page(state, stream, window, asked.include_flagged, limits)
        json.encode(window_json(state.archive, stream, window, page))
      })
    }
  }
}
