// Tests of a window's reply, without HTTP. They're in three parts, each with its helpers first.
import random
import ./fixtures {
  add_correction, add_file, add_flag, add_source, line_over, new_state, record_of, stream,
}
import ./model { Fault, File, Model, Sent, Shift, tick, time_at }
import ./offsets { Offset, OffsetLine }
import ./sources { Source, SourceRecord }
import ./spans { second }
import ./timing { Timing }

// Part 1: whole replies, against the plain model. Times are in its ticks, here and in part 2.

fn span_of(start: Int, end: Int) -> Span { Span { start: start * tick, end: end * tick } }

fn source_of(station: Code, file: File) -> Source {
  records = file.records.map(sent => SourceRecord {
    channel: sent.channel,
    timing: Timing { start: sent.start * tick, sample_count: sent.count, rate: sent.rate() },
    payload: sent.payload,
  })

  quality = Quality.from_name(file.quality()) else panic("the model has the same qualities")
  Source { station, quality, revision: u32(file.revision), records }
}

fn Fault.period(self) -> Span { span_of(@start, @end) }

fn Shift.line(self) -> OffsetLine {
  line_over(span_of(@start, @end), Offset.units(@offset * tick))
}

// Returns a model of WEL, and a state that got its files in any order, among another station's.
fn draw_archive(edit rng: random.Rng) -> (Model, State) {
  var plain = Model {}, state = new_state()
  var sent: List<Source> = [source_of("WEL2", plain.draw_file(edit rng))]
  for _ in 0..rng.between(1, 7) {
    file = if rng.chance(0.15) {
      model.draw_creeping_file(edit rng)
    } else if rng.chance(0.15) {
      model.draw_drifting_file(edit rng)
    } else {
      plain.draw_file(edit rng)
    }

    source = source_of("WEL", file)
    if sent.has(source) { continue }
    plain.files.push(File { ..file, id: codec.hex(source.id()) })
    sent.push(source)
  }

  rng.shuffle(edit sent)
  for source in sent {
    add_source(edit state.archive, source, Moment.from_ms(rng.below(1_000)))
  }

  plain.faults =
    List.filled_by(rng.below(4), i => Fault { ..model.draw_fault(edit rng), id: "{i}" })
  for fault in plain.faults { add_flag(edit state, fault.id, fault.period()) }
  add_flag(edit state, "", model.draw_fault(edit rng).period(), station: "WEL2")

  add_correction(edit state, "", plain.draw_shift(edit rng).line(), station: "WEL2")
  for i in 0..rng.below(6) {
    shift = Shift { ..plain.draw_shift(edit rng), id: "{i}" }
    if plain.shifts.any(other => other.touches(shift.start, shift.end)) { continue }
    add_correction(edit state, shift.id, shift.line())
    plain.shifts.push(shift)
  }

  (plain, state)
}

test "a reply is the plain model's, with jitter and ties, in any order and in any pages" (
  seed: u64,
) {
  set_time_limit(120s)
  var rng = random.new(seed)
  for _ in 0..5 {
    (plain, state) = draw_archive(edit rng)
    for _ in 0..8 {
      limits = PageLimits { records: rng.between(1, 12), payload_bytes: rng.between(1, 20) }
      plain.check(plain.draw_question(edit rng), asked => {
        (start, end) = (time_at(asked.start), time_at(asked.end))
        wanted = Wanted {
          start,
          end,
          include_flagged: asked.include_flagged,
          corrected: asked.corrected,
        }

        json.encode(answer(state, stream, wanted, limits) catch _ { panic("it was refused") })
      })
    }
  }
}

// Part 2: the harm that a wrong rule would do. These draw the model's files, but don't use its rule
// for jitter.

// The reply for all of the time that these files can reach.
fn reply_for(files: [File]) -> WindowJson {
  var state = State {}
  for file in files { add_source(edit state.archive, source_of("WEL", file)) }
  window = span_of(-10_000, 10_000)
  window_json(state.archive, window, retrieval.first_page(state, View { stream }, window))
}

fn ticks_of(time: Timestamp) -> Int { (spans.instant_of(time) else panic("it's in range")) / tick }

data Kept { file: Text, at: Int, step: Int, segment: Int }

// Trims the records as a client would.
fn kept_samples(reply: WindowJson) -> List<Kept> {
  var kept = List<Kept>()
  for segment, each in reply.segments {
    :samples(SamplesJson { record, skip, keep, .. }) = each else continue
    RecordJson { file, start, rate, .. } = reply.records[record]
    step = 10_000_000_000 / rate.units
    for i in skip..skip + keep {
      kept.push(Kept { file, at: ticks_of(start) + i * step, step, segment })
    }
  }

  kept
}

fn gaps(reply: WindowJson, reason: GapReason) -> List<(Int, Int)> {
  reply.segments.filter_map(segment => {
    :gap(gap) = segment else return none
    if gap.reason == reason { (ticks_of(gap.start), ticks_of(gap.end)) } else { none }
  })
}

fn draw_files(seed: u64) -> List<File> {
  var rng = random.new(seed), plain = Model {}
  for _ in 0..6 { plain.files.push(plain.draw_file(edit rng)) }
  plain.files
}

// A file with one record of one sample a second.
fn one_record(grade: Int, start: Int, count: Int) -> File {
  File { grade, records: [Sent { channel: "HHZ", start, count, step: 10, payload: [] }] }
}

test "kept samples are at most half a sample out for each seam between them" (seed: u64) {
  reply = reply_for(draw_files(seed))
  kept = kept_samples(reply)
  for i in 1..kept.size {
    (last, next) = (kept[i - 1], kept[i])
    passed = reply.segments[last.segment..=next.segment]
    rates = passed.filter_map(segment => {
      :samples(samples) = segment else return none
      reply.records[samples.record].rate.units
    })

    if rates.size < passed.size { continue }  // The reply has a gap between them.
    longest_step = 10_000_000_000 / (rates.min() else panic("a sample has a segment"))
    expect 2 * (next.at - last.at - last.step).abs() <= (next.segment - last.segment) * longest_step
  }
}

test "after trimming, each moment is within half a sample of a kept one, or in a gap" (seed: u64) {
  var rng = random.new(seed), plain = Model {}
  for _ in 0..rng.below(3) { plain.files.push(plain.draw_file(edit rng)) }
  for _ in 0..rng.between(1, 3) { plain.files.push(model.draw_creeping_file(edit rng)) }

  reply = reply_for(plain.files)
  kept = kept_samples(reply)
  half =
    (plain.files.flat_map(file => file.records.map(it => it.step)).max() else panic("none")) / 2
  for segment in reply.segments {
    :samples(SamplesJson { start, end, .. }) = segment else continue
    for at in ticks_of(start)..ticks_of(end) {
      expect kept.any(sample => sample.at - half <= at < sample.at + sample.step + half)
    }
  }
}

test "a run's start and rate put each sample within half a sample of its own time" (seed: u64) {
  var rng = random.new(seed), plain = Model {}
  for _ in 0..rng.between(1, 3) { plain.files.push(model.draw_drifting_file(edit rng)) }
  for _ in 0..rng.below(3) { plain.files.push(plain.draw_file(edit rng)) }

  reply = reply_for(plain.files)
  by_runs = reply.runs.flat_map(run => {
    List.filled_by(run.sample_count, i => ticks_of(run.start) + i * 10_000_000_000 / run.rate.units)
  })

  kept = kept_samples(reply)
  expect by_runs.size == kept.size
  for i, sample in kept { expect 2 * (by_runs[i] - sample.at).abs() < sample.step }
}

test "another file never opens a gap in the data" (seed: u64) {
  files = draw_files(seed)
  earlier = gaps(reply_for(files[..5]), :no_data)
  for (start, end) in gaps(reply_for(files), :no_data) {
    expect earlier.any(((from, to)) => from <= start and end <= to)
  }
}

test "a file's records that are sent again with a higher revision hide the first copies" (
  seed: u64,
) {
  var rng = random.new(seed)
  files = draw_files(seed).map(file => File { ..file, revision: rng.below(3) })
  wrong = files[rng.below(files.size)]
  mended = File { ..wrong, revision: wrong.revision + rng.between(1, 3) }
  id = codec.hex(source_of("WEL", wrong).id())
  expect reply_for(files + [mended]).records.all(record => record.file != id)
}

test "at one rate, a file that's in no segment changes no sample" {
  for phase in 0..10 {
    two: List<File> = [one_record(1, 0, 10), one_record(0, phase, 30)]
    expected = kept_samples(reply_for(two))
    for start in 94..=106 {
      expect kept_samples(reply_for(two + [one_record(0, start, 10)])) == expected
    }
  }
}

test "two seams around a segment with no samples add up to a gap" {
  reply = reply_for([one_record(2, 0, 10), one_record(1, 4, 10), one_record(0, 8, 20)])
  expect reply.runs.map(run => (ticks_of(run.start), ticks_of(run.end))) == [(0, 100), (108, 208)]
  expect gaps(reply, :no_samples) == [(100, 104)] and gaps(reply, :no_data).size == 2
}

test "jitter that always goes one way ends a run, and opens no gap" {
  // Either way, that's 85 s at one sample a second.
  (spacing, sample_count) = each((14, 61), (6, 141))
  records = List.filled_by(sample_count, i => Sent {
    channel: "HHZ",
    start: i * spacing,
    count: 1,
    step: 10,
    payload: [],
  })

  reply = reply_for([File { grade: 1, records }])
  expect reply.runs.map(run => run.sample_count) == List.filled(sample_count / 2, 2) + [1]
  expect reply.segments.count(it => it is :gap(_)) == 2
}

// Part 3: examples of bad clocks, by subject. Their times are seconds after the start of 2026.

type Seconds = Decimal(9)

const new_year = 1_767_225_600 * second

fn moment(seconds: Seconds) -> Timestamp { timestamp_of(new_year + seconds.units) }

fn period_of(start: Seconds, end: Seconds) -> Span {
  Span { start: new_year + start.units, end: new_year + end.units }
}

fn seconds_of(time: Timestamp) -> Text {
  nanos = (spans.instant_of(time) else panic("it's in range")) - new_year
  Seconds.units(nanos).text().without_trailing_zeros()
}

// Records at 100 samples a second, each with a payload of its own.
fn records_at(starts: [Seconds], sample_count: Int) -> List<SourceRecord> {
  List.filled_by(starts.size, i => SourceRecord {
    channel: "HHZ",
    timing: Timing { start: new_year + starts[i].units, sample_count, rate: 100 },
    payload: "{i}".into_bytes(),
  })
}

fn state_with(quality: Quality, records: [SourceRecord]) -> State {
  var state = new_state()
  add_file(edit state.archive, quality, records)
  state
}

fn ask(state: State, start: Seconds = 0, end: Seconds = 86_400) -> WindowJson {
  answer(state, stream, Wanted { start: moment(start), end: moment(end) })
}

// What covers each segment, and where that ends.
fn covers_of(reply: WindowJson) -> List<Text> {
  reply.segments.map(segment => match segment {
    :gap(gap) => "{gap.reason} to {seconds_of(gap.end)}"
    :samples(it) => "{reply.records[it.record].quality} to {seconds_of(it.end)}"
  })
}

// Each segment's `skip` and `keep`, unless it's a gap.
fn trims_of(reply: WindowJson) -> List<(Int, Int)> {
  reply.segments.filter_map(segment => {
    :samples(samples) = segment else return none
    (samples.skip, samples.keep)
  })
}

// Each record's start, and the correction that put it there.
fn starts_of(reply: WindowJson) -> List<Text> {
  reply.records.map(record => "{seconds_of(record.start)} by {record.correction else "none"}")
}

// Each record's position in its file, and whether it's marked.
fn marks_of(reply: WindowJson) -> List<(Int, Bool)> {
  reply.records.map(record => (record.position, record.overlaps_own_file))
}

// Each run's start and its count of samples.
fn runs_of(reply: WindowJson) -> List<(Timestamp, Int)> {
  reply.runs.map(run => (run.start, run.sample_count))
}

// Drift and jitter.

test "a clock that drifts starts a new run at each half sample" {
  set_time_limit(120s)
  (spacing, second_start): (Seconds, Seconds) = each((4.00004, 500.005), (3.99996, 499.995))
  reply = ask(state_with(:card, records_at(List.filled_by(9_000, i => spacing * i), 400)))
  expect reply.runs.map(run => run.sample_count) == List.filled(72, 50_000)
  expect reply.runs[1].start == moment(second_start)
  expect reply.segments.find_where(it => it is :gap(_)) == 9_000
  expect not reply.records.any(it => it.overlaps_own_file)
}

test "jitter that doesn't add up leaves one run" {
  (whole, jitter): (Seconds, Seconds) = (1, 0.004)
  starts = List.filled_by(1_000, i => whole * i + jitter * (i % 2))
  reply = ask(state_with(:card, records_at(starts, 100)))
  expect runs_of(reply) == [(moment(0), 100_000)]
  expect not reply.records.any(it => it.overlaps_own_file)
}

test "drift adds up across files, from the first sample in the window" {
  var state = state_with(:live, records_at([0], 100))
  add_file(edit state.archive, :card, records_at([1.003], 100))
  add_file(edit state.archive, :reviewed, records_at([2.006], 100))
  expect runs_of(ask(state)) == [(moment(0), 200), (moment(2.006), 100)]
  expect runs_of(ask(state, 1.003, 3.006)) == [(moment(1.003), 200)]
}

// Marks.

test "an exact repeat isn't marked, and doesn't end a run" {
  var records = records_at([0, 10, 10, 20], 1_000)
  records[2].payload = records[1].payload
  reply = ask(state_with(:card, records))
  expect marks_of(reply) == [(0, false), (2, false), (3, false)]
  expect runs_of(reply) == [(moment(0), 3_000)] and reply.segments.size == 4
}

test "a step back is marked, even if the other record is outside the window or withheld" {
  var state = state_with(:card, records_at([0, 10, 15], 1_000))
  expect marks_of(ask(state)) == [(0, false), (1, true), (2, true)]
  expect runs_of(ask(state)) == [(moment(0), 1_000), (moment(10), 500), (moment(15), 1_000)]
  expect ask(state).runs.map(run => run.end) == [moment(10), moment(15), moment(25)]
  expect marks_of(ask(state, 11, 12)) == [(1, true)]

  add_flag(edit state, "a", period_of(24, 25))
  flagged = ask(state, 0, 25)
  expect marks_of(flagged) == [(0, false), (1, true)]
  expect flagged.segments[1..] == [
    :samples(SamplesJson { start: moment(10), end: moment(20), record: 1, skip: 0, keep: 1_000 }),
    :gap(GapJson { start: moment(20), end: moment(25), reason: :clock_fault }),
  ]
}

test "an overlap of half a sample is marked, and a shorter one is jitter" {
  expect marks_of(ask(state_with(:card, records_at([0, 9.995], 1_000)))) == [(0, true), (1, true)]

  jittered = ask(state_with(:card, records_at([0, 9.995_000_001], 1_000)))
  expect marks_of(jittered) == [(0, false), (1, false)]
  expect runs_of(jittered) == [(moment(0), 2_000)]
}

test "an overlap with another file or another channel isn't marked" {
  var records = records_at([0, 5], 1_000)
  var two_files = state_with(:card, records[..1])
  add_file(edit two_files.archive, :card, records[1..])
  expect marks_of(ask(two_files)) == [(0, false), (0, false)]

  moved = each(0, 1)
  records[moved].channel = "HHN"
  expect marks_of(ask(state_with(:card, records))) == [(1 - moved, false)]
}

test "a step back between two files gets no mark, and a flag there withholds both copies" {
  records = records_at([0, 10, 15], 1_000)
  var state = state_with(:card, records[..2])
  add_file(edit state.archive, :card, records[2..])
  reply = ask(state, 0, 25)
  expect covers_of(reply) == ["card to 10", "card to 20", "card to 25"]
  expect trims_of(reply) == [(0, 1_000), (0, 1_000), (500, 500)]
  expect runs_of(reply) == [(moment(0), 2_500)]
  expect marks_of(reply) == [(0, false), (1, false), (0, false)]

  add_flag(edit state, "a", period_of(16, 17))
  expect covers_of(ask(state, 0, 25)) == ["card to 10", "clock_fault to 25"]
  expect trims_of(ask(state, 0, 25)) == [(0, 1_000)]
}

test "each record measures an overlap in its own samples" {
  var records = records_at([0, 9.9], 1_000)
  records[0].timing = Timing { start: new_year, sample_count: 10, rate: 1 }
  expect marks_of(ask(state_with(:card, records))) == [(0, false), (1, true)]
}

// Corrections.

test "a correction for drift joins a drifting clock's records into one run" {
  set_time_limit(120s)
  spacing: Seconds = 4.00004
  var state = state_with(:card, records_at(List.filled_by(9_000, i => spacing * i), 400))
  add_correction(edit state, "a", line_over(period_of(0, 36_000.36), 0, -0.36))
  reply = ask(state)
  expect starts_of(reply) == List.filled_by(9_000, i => "{4 * i} by a")
  expect runs_of(reply) == [(moment(0), 3_600_000)]
}

test "a corrected start is rounded to the earlier nanosecond" {
  var state = state_with(:card, records_at([1], 1_000))
  (end_offset, start): (Offset, Str) = each((-0.001, "0.999666666"), (-0.000_001, "0.999999666"))
  add_correction(edit state, "a", line_over(period_of(0, 3), 0, end_offset))
  expect starts_of(ask(state)) == ["{start} by a"]
}

test "a record moves only once, and a window lists the corrections that bear on it" {
  var state = state_with(:card, records_at([0, 10, 20], 1_000))
  add_correction(edit state, "b", line_over(period_of(5, 20), 100))
  add_correction(edit state, "a", line_over(period_of(100, 200), 7))
  expect starts_of(ask(state)) == ["0 by none", "20 by none", "110 by b"]
  expect covers_of(ask(state, 0, 120))
    == ["card to 10", "no_data to 20", "card to 30", "no_data to 110", "card to 120"]
  expect ask(state, 11, 12).records.is_empty()
  expect ask(state, 11, 12).clock_corrections.map(it => it.id) == ["b"]
  expect ask(state, 111, 112).clock_corrections.map(it => it.id) == ["b", "a"]
}

test "a correction moves the files that arrive after it, unless they're reviewed" {
  var state = new_state()
  add_correction(edit state, "a", line_over(period_of(100, 110), -95))
  add_file(edit state.archive, :live, records_at([0], 3_000))
  add_file(edit state.archive, :card, records_at([100], 1_000))
  add_file(edit state.archive, :reviewed, records_at([104], 200))

  reply = ask(state, 0, 106)
  expect covers_of(reply)
    == ["live to 5", "card to 15", "live to 30", "no_data to 104", "reviewed to 106"]
  expect reply.segments[2] is :samples(SamplesJson { skip: 1_500, .. })
  expect starts_of(reply) == ["0 by none", "5 by a", "104 by none"]
}

test "a flag goes by a record's stamp, and its gap by the corrected time" {
  var state = state_with(:card, records_at([100], 1_000))
  add_correction(edit state, "a", line_over(period_of(100, 110), -50))
  add_flag(edit state, "a", period_of(105, 106))
  expect covers_of(ask(state, 50, 60)) == ["clock_fault to 60"]
    and ask(state, 50, 60).clock_flags.size == 1
  expect covers_of(ask(state, 100, 110)) == ["no_data to 110"]
  asked =
    answer(state, stream, Wanted { start: moment(50), end: moment(60), include_flagged: true })
  expect asked.records.map(it => it.is_flagged) == [true]

  add_flag(edit state, "a", period_of(55, 56))  // This replaces the first.
  expect ask(state, 50, 60).records.map(it => it.is_flagged) == [false]
}

test "a withheld record doesn't hide another that's corrected to the same times" {
  var state = state_with(:card, records_at([0, 100], 1_000))
  add_correction(edit state, "a", line_over(period_of(100, 110), -100))
  (flagged, served): (Seconds, Str) = each((0, "0 by a"), (100, "0 by none"))
  add_flag(edit state, "a", period_of(flagged, flagged + 1))
  expect starts_of(ask(state, 5, 6)) == [served] and ask(state, 5, 6).clock_flags.size == 1
}

test "1,024 lost weeks can be put back, unless that would pass the year 2199" {
  (in_2006, in_2199): (Seconds, Seconds) = (-619_315_200, 5_488_214_400)
  expect "{moment(in_2006)} {moment(in_2199)}" == "2006-05-18T00:00:00Z 2199-12-01T00:00:00Z"

  var state = state_with(:card, records_at([in_2006, in_2199], 1_000))
  add_correction(edit state, "a", line_over(period_of(in_2006, in_2006 + 86_400), 619_315_200))
  add_correction(edit state, "b", line_over(period_of(in_2199, in_2199 + 86_400), 619_315_200))
  expect covers_of(ask(state, 0, 10)) == ["card to 10"] and starts_of(ask(state)) == ["0 by a"]
  expect starts_of(ask(state, in_2199, in_2199 + 10)) == ["5488214400 by none"]
}

test "a correction that's made between two pages can lose or repeat records" {
  var state = state_with(:card, records_at([0, 10, 20, 30], 1_000))
  first =
    answer(state, stream, Wanted { start: moment(0), end: moment(60) }, PageLimits { records: 2 })
  expect first.records.map(it => it.position) == [0, 1] and first.next == moment(20)

  (offset, rest): (Offset, List<Int>) = each((-10, [3]), (10, [1, 2, 3]))
  add_correction(edit state, "a", line_over(period_of(0, 40), offset))
  expect ask(state, 20, 60).records.map(it => it.position) == rest
}

// Splices.

test "a run ends where a correction pushes a record onto another of its file" {
  var state = state_with(:card, records_at([0, 10], 1_000))
  add_correction(edit state, "a", line_over(period_of(10, 20), -5))
  reply = ask(state, 0, 15)
  expect reply.segments == [
    :samples(SamplesJson { start: moment(0), end: moment(5), record: 0, skip: 0, keep: 500 }),
    :samples(SamplesJson { start: moment(5), end: moment(15), record: 1, skip: 0, keep: 1_000 }),
  ]
  expect marks_of(reply) == [(0, false), (1, false)]
  expect runs_of(reply) == [(moment(0), 500), (moment(5), 1_000)]

  stamped = answer(state, stream, Wanted { start: moment(0), end: moment(20), corrected: false })
  expect runs_of(stamped) == [(moment(0), 2_000)]
}

test "a correction ends no run by less than half a sample, or between two files" {
  (offset, end, per_file, counts): (Offset, Seconds, Int, List<Int>) =
    each((-0.004, 19.996, 2, [2_000]), (-0.01, 19.99, 2, [999, 1_000]), (-5, 15, 1, [1_500]))
  files = records_at([0, 10], 1_000).chunks(per_file).map(file => copy file)
  var state = state_with(:card, files[0])
  for file in files[1..] { add_file(edit state.archive, :card, file) }
  add_correction(edit state, "a", line_over(period_of(10, 20), offset))
  expect ask(state, 0, end).runs.map(run => run.sample_count) == counts
}

test "a run ends where a correction for drift cuts samples from a long record" {
  var state = state_with(:card, records_at([0, 3_600], 360_000))
  add_correction(edit state, "a", line_over(period_of(0, 7_200), 0, -0.72))
  expect runs_of(ask(state, 0, 7_199.64)) == [(moment(0), 359_964), (moment(3_599.64), 360_000)]
}

test "a run goes on across a splice if another file's sample lies between its two sides" {
  var state = state_with(:card, records_at([0, 10], 1_000))
  add_correction(edit state, "a", line_over(period_of(10, 20), -5))
  add_file(edit state.archive, :reviewed, records_at([5], 1))
  reply = ask(state, 0, 15)
  expect covers_of(reply) == ["card to 5", "reviewed to 5.01", "card to 15"]
  expect starts_of(reply) == ["0 by none", "5 by none", "5 by a"]
  expect trims_of(reply) == [(0, 500), (0, 1), (1, 999)]
  expect runs_of(reply) == [(moment(0), 1_500)]
}

// Qualities and revisions.

test "a better source wins even where it keeps no sample" {
  var state = state_with(:live, records_at([0], 1_000))
  timing = Timing { start: new_year, sample_count: 1, rate: 0.1 }
  add_file(edit state.archive, :card, [record_of(timing, [1])])

  (short, whole) = (ask(state, 0, 4), ask(state, 0, 10))
  expect covers_of(short) == ["card to 4"] and trims_of(short) == [(0, 0)] and short.runs.is_empty()
  expect covers_of(whole) == ["card to 10"] and trims_of(whole) == [(0, 1)]
  expect runs_of(whole) == [(moment(0), 1)]
}

test "a higher revision never beats a better quality" {
  (worse, better): (Quality, Quality) = each((:live, :card), (:live, :reviewed), (:card, :reviewed))
  var state = state_with(better, records_at([1], 500))
  add_file(edit state.archive, worse, records_at([0], 1_000), revision: 1_000_000)
  expect covers_of(ask(state, 0, 10)) == ["{worse} to 1", "{better} to 6", "{worse} to 10"]
}

test "a lower revision stands in for a higher one that's withheld" {
  var state = state_with(:card, records_at([0], 500))
  add_file(edit state.archive, :card, records_at([0], 1_000), revision: 1)
  add_flag(edit state, "a", period_of(8, 9))
  expect covers_of(ask(state, 0, 10)) == ["card to 5", "clock_fault to 10"]
  expect ask(state, 0, 10).records.map(it => it.revision) == [0]

  asked = answer(state, stream, Wanted { start: moment(0), end: moment(10), include_flagged: true })
  expect asked.records.map(it => it.revision) == [1]
}

test "jitter within a higher revision doesn't let a lower one back in" {
  var state = state_with(:card, records_at([0], 1_000))
  add_file(edit state.archive, :card, records_at([1, 2.004], 100), revision: 1)
  expect ask(state, 1, 3).records.map(it => it.revision) == [1, 1]
}

test "a revision can't mend a wrong time" {
  records = records_at([100, 0], 1_000)
  var state = state_with(:card, records[..1])
  add_file(edit state.archive, :card, records[1..], revision: 1)
  reply = ask(state, 0, 110)
  expect covers_of(reply) == ["card to 10", "no_data to 100", "card to 110"]
  expect trims_of(reply) == [(0, 1_000), (0, 1_000)]
  expect reply.records.map(it => it.revision) == [1, 0]
}
