// A slow, plain version of a window's reply, written from README.md. It decides each tenth of a
// second by itself, and calls none of the server's code.
import json { Json }
import random { Rng }
import time { Timestamp }
import ./timing { Rate }

// All times here are counted in ticks since 1970.
pub const tick = 100_000_000

pub fn time_at(ticks: Int) -> Timestamp { Timestamp.from_nanos(ticks * tick) }

const qualities: List<Text> = ["live", "card", "reviewed"]

// `step` is the ticks from one sample to the next, and is even.
pub data Sent { channel: Text, start: Int, count: Int, step: Int, payload: List<u8> }
pub data File { id: Text = "", grade: Int, revision: Int = 0, records: List<Sent> }
pub data Fault { id: Text = "", start: Int, end: Int }
pub data Question { start: Int, end: Int, include_flagged: Bool, corrected: Bool }

// A correction. It has no drift, which would take records off the ticks.
pub data Shift { id: Text = "", start: Int, end: Int, offset: Int }

// One station's data.
pub data Model { files: List<File> = [], faults: List<Fault> = [], shifts: List<Shift> = [] }

pub fn File.quality(self) -> Text { qualities[@grade] }

pub fn Sent.rate(self) -> Rate {
  json.try_decode<Rate>("{10.0 / F64(@step)}") else panic("a step gives an exact rate")
}

fn Sent.end(self) -> Int { @start + @count * @step }

fn Fault.touches(self, start: Int, end: Int) -> Bool { max(@start, start) < min(@end, end) }

pub fn Shift.touches(self, start: Int, end: Int) -> Bool { max(@start, start) < min(@end, end) }

// A reply, as a client reads it.
pub data Answer {
  start: Timestamp,
  end: Timestamp,
  next: Timestamp?,
  segments: List<Part>,
  runs: List<Joined>,
  clock_flags: List<ShownFault>,
  clock_corrections: List<ShownShift>,
  records: List<Served>,
}

pub Answer is Json

pub data Part {
  start: Timestamp,
  end: Timestamp,
  reason: Text? = none,
  record: Int? = none,
  skip: Int? = none,
  keep: Int? = none,
}

pub data Joined {
  start: Timestamp,
  end: Timestamp,
  rate: Rate,
  sample_count: Int,
  segments: List<Int>,
}

pub data ShownFault { id: Text, start: Timestamp, end: Timestamp }

pub data ShownShift { id: Text, start: Timestamp, end: Timestamp, offset: F64 }

pub data Served {
  file: Text,
  position: Int,
  quality: Text,
  revision: Int,
  start: Timestamp,
  stamped_start: Timestamp,
  correction: Text?,
  sample_count: Int,
  rate: Rate,
  is_flagged: Bool,
  overlaps_own_file: Bool,
  payload: List<u8>,
}

// Whether it may be served, its quality, its revision, its chain's length, its file and its
// position.
type Merit = (Bool, Int, Int, Int, Text, Int)

// `sent` is at its corrected time, and `stamped` is as it was uploaded.
data Known { sent: Sent, stamped: Sent, merit: Merit, served: Served }

// Grows a record's time by each one like it that comes within half a sample, until none is left.
fn chain_length(file: File, record: Sent) -> Int {
  alike =
    file.records.filter(other => other.channel == record.channel and other.step == record.step)
  var start = record.start, end = record.end()
  for _ in alike {
    for other in alike {
      if 2 * max(other.start - end, start - other.end()) < record.step {
        (start, end) = (min(start, other.start), max(end, other.end()))
      }
    }
  }

  end - start
}

fn overlaps_own_file(file: File, record: Sent) -> Bool {
  file.records.any(other => {
    overlap = min(record.end(), other.end()) - max(record.start, other.start)
    other.channel == record.channel and other != record and 2 * overlap >= record.step
  })
}

fn Model.shift_of(self, file: File, stamped: Sent) -> Shift? {
  if file.quality() == "reviewed" { return none }
  @shifts.first_where(shift => shift.start <= stamped.start < shift.end)
}

fn Model.known(self, include_flagged: Bool) -> List<Known> {
  var known = List<Known>()
  for file in @files {
    for position, stamped in file.records {
      if stamped.channel != "HHZ" { continue }
      shift = @shift_of(file, stamped)
      sent = Sent { ..stamped, start: stamped.start + (shift?.offset else 0) }
      is_flagged = @faults.any(fault => fault.touches(stamped.start, stamped.end()))
      merit: Merit = (
        include_flagged or not is_flagged,
        file.grade,
        file.revision,
        chain_length(file, stamped),
        file.id,
        position,
      )
      served = Served {
        file: file.id,
        position,
        quality: file.quality(),
        revision: file.revision,
        start: time_at(sent.start),
        stamped_start: time_at(stamped.start),
        correction: shift?.id,
        sample_count: sent.count,
        rate: sent.rate(),
        is_flagged,
        overlaps_own_file: overlaps_own_file(file, stamped),
        payload: sent.payload,
      }

      known.push(Known { sent, stamped, merit, served })
    }
  }

  known
}

fn successors(known: [Known], first: Sent) -> List<Known> {
  known.filter(next => {
    next.sent.step == first.step and 0 < 2 * (next.sent.start - first.end()) < first.step
  })
}

// The position in `known` of the record that has a tick, or why none does.
type Holder = record(Int) | gap(Text)

fn holder_at(known: [Known], at: Int) -> Holder {
  // Each has its strength, whether it has samples there, its own merit and its position.
  var offers = List<(Merit, Bool, Merit, Int)>()
  for index, Known { sent, merit, .. } in known {
    if sent.start <= at < sent.end() { offers.push((merit, true, merit, index)) }
    if not (sent.end() <= at < sent.end() + sent.step) { continue }
    for next in successors(known, sent) {
      weaker = if merit < next.merit { merit } else { next.merit }
      if at < next.sent.start { offers.push((weaker, false, merit, index)) }
    }
  }

  (strength, _, _, index) = offers.max() else return :gap("no_data")
  if strength.0 { :record(index) } else { :gap("clock_fault") }
}

// The ticks from `from` to `to`, which all have one holder.
data Held { from: Int, to: Int, holder: Holder }

fn Sent.samples_before(self, at: Int) -> Int {
  List.filled_by(@count, i => @start + i * @step + @step / 2).count(middle => middle < at)
}

fn Held.sent(self, known: [Known]) -> Sent? {
  if @holder is :record(index) { known[index].sent } else { none }
}

fn Held.is_bare(self, known: [Known]) -> Bool {
  @sent(known) is some(sent) and sent.samples_before(@from) == sent.samples_before(@to)
}

// Whether the stretch at this position keeps no sample, and is where over half of one is missing.
fn is_in_hole(held: [Held], known: [Known], position: Int) -> Bool {
  if not held[position].is_bare(known) { return false }
  var left = position, right = position
  while held[left].is_bare(known) and held.get(left - 1)?.holder is some(:record(_)) { left -= 1 }
  while held[right].is_bare(known) and held.get(right + 1)?.holder is some(:record(_)) {
    right += 1
  }

  (some(before), some(after)) =
    (held[left].sent(known), held[right].sent(known)) else panic("neither is a gap")
  ended = before.start + before.samples_before(held[left].to) * before.step
  resumed = after.start + after.samples_before(held[right].from) * after.step
  2 * (resumed - ended) > max(before.step, after.step)
}

// Joins neighbors that have the same holder.
fn joined(held: [Held]) -> List<Held> {
  held.chunks_by(it => it.holder).map(alike => Held { ..alike[0], to: alike[alike.size - 1].to })
}

// A sample that's kept, and how many gaps come before it.
data Sample { at: Int, sent: Sent, served: Served, part: Int, gaps_before: Int }

// Whether they're from two records of one file, which overlap by half a sample once corrected.
fn is_splice(last: Sample, next: Sample) -> Bool {
  overlap = min(last.sent.end(), next.sent.end()) - max(last.sent.start, next.sent.start)
  last.served != next.served
    and last.served.file == next.served.file
    and 2 * overlap >= next.sent.step
}

fn runs_of(samples: [Sample]) -> List<Joined> {
  var runs = List<Joined>(), due = 0  // where the last run puts its next sample
  for i, Sample { at, sent, served, part, gaps_before } in samples {
    is_next = samples.get(i - 1) is some(last)
      and last.gaps_before == gaps_before
      and last.sent.step == sent.step
      and 2 * (at - last.at - sent.step).abs() < sent.step
      and 2 * (at - due).abs() < sent.step
      and (last.served == served or not (last.served.overlaps_own_file or served.overlaps_own_file))
      and not is_splice(last, samples[i])
    (start, end) = (time_at(at), time_at(at + sent.step))
    if not is_next {
      runs.push(Joined { start, end, rate: sent.rate(), sample_count: 0, segments: [] })
      due = at
    }

    due += sent.step
    edit run = runs[runs.size - 1]
    run.end = end
    run.sample_count += 1
    run.segments.push_unique(part)
  }

  runs
}

// Where a flag touches a record that reaches the time from `start` to `end`. That's where it's
// stamped, and across any jitter if it hasn't moved.
fn Known.reach(self, start: Int, end: Int) -> (Int, Int) {
  if @sent != @stamped { return (@stamped.start, @stamped.end()) }
  (min(@sent.start, end), max(@sent.end(), start))
}

fn Model.faults_shown(self, known: [Known], start: Int, end: Int) -> List<ShownFault> {
  var reaches: List<(Int, Int)> = [(start, end)]
  for first in known {
    sent = first.sent
    if sent.start < end and start < sent.end() { reaches.push(first.reach(start, end)) }
    after_hole = successors(known, sent)
    next = after_hole.max_by(it => it.merit) else continue
    if sent.end() < end and start < next.sent.start {
      reaches.extend([first.reach(start, end), next.reach(start, end)])
    }
  }

  @faults
    .filter(fault => reaches.any(((from, to)) => fault.touches(from, to)))
    .sorted_by(fault => (fault.start, fault.id))
    .map(fault => ShownFault { id: fault.id, start: time_at(fault.start), end: time_at(fault.end) })
}

fn Model.shifts_shown(self, records: [Served], start: Int, end: Int) -> List<ShownShift> {
  @shifts
    .filter(shift => shift.touches(start, end) or records.any(it => it.correction == shift.id))
    .sorted_by(shift => shift.start)
    .map(it => ShownShift {
      id: it.id,
      start: time_at(it.start),
      end: time_at(it.end),
      offset: F64(it.offset) / 10.0,
    })
}

// The reply for the channel HHZ, if its page ends at `end`. Where that is, is up to the server.
fn Model.answer(self, asked: Question, end: Int) -> Answer {
  known = @known(asked.include_flagged)
  chosen = joined(List.filled_by(end - asked.start, i => {
    Held {
      from: asked.start + i,
      to: asked.start + i + 1,
      holder: holder_at(known, asked.start + i),
    }
  }))

  trimmed = joined(List.filled_by(chosen.size, i => {
    if is_in_hole(chosen, known, i) {
      Held { ..chosen[i], holder: :gap("no_samples") }
    } else {
      chosen[i]
    }
  }))

  var segments = List<Part>(), records = List<Served>(), samples = List<Sample>()
  for Held { from, to, holder } in trimmed {
    part = Part { start: time_at(from), end: time_at(to) }
    match holder {
      :gap(reason) => segments.push(Part { ..part, reason })
      :record(index) => {
        Known { sent, served, .. } = known[index]
        times = List.filled_by(sent.count, i => sent.start + i * sent.step)
        kept = times.filter(at => from <= at + sent.step / 2 < to)
        gaps_before = segments.count(it => it.reason is not none)
        for at in kept {
          samples.push(Sample { at, sent, served, part: segments.size, gaps_before })
        }

        records.push_unique(served)
        skip = sent.samples_before(from)
        segments.push(Part { ..part, record: records.find(served), skip, keep: kept.size })
      }
    }
  }

  Answer {
    start: time_at(asked.start),
    end: time_at(end),
    next: if end == asked.end { none } else { time_at(end) },
    segments,
    runs: runs_of(samples),
    clock_flags: @faults_shown(known, asked.start, end),
    clock_corrections: @shifts_shown(records, asked.start, end),
    records,
  }
}

// Follows a window through its pages, and expects each to be the model's. `ask` returns a page's
// JSON.
pub fn Model.check(self, window: Question, ask: fn(Question) -> Text) {
  seen = Model { ..self, shifts: @shifts.filter(_ => window.corrected) }
  var asked = window
  while asked.start < asked.end {
    got = json.decode<Answer>(ask(asked))
    (seconds, nanos) = got.end.to_parts()
    end = seconds * 10 + nanos / tick
    expect asked.start < end <= asked.end
    expect got == seen.answer(asked, end)
    asked.start = end
  }
}

// Most are 0, so that there are still many ties for the length of a chain to decide.
fn draw_revision(edit rng: Rng) -> Int {
  if rng.chance(0.7) { 0 } else { [1, 1, 2, 10, 1_000_000][rng.below(5)] }
}

// Most records start within a sample of where another ends, or have another's times, so that there
// are many seams and ties. They lie on both sides of 1970, and in three of the archive's classes.
pub fn Model.draw_file(self, edit rng: Rng) -> File {
  var earlier = @files.flat_map(file => file.records), records = List<Sent>()
  for _ in 0..rng.between(1, 4) {
    var sent = Sent {
      channel: if rng.chance(0.1) { "HHN" } else { "HHZ" },
      start: rng.between(-60, 60),
      count: rng.between(1, 7),
      step: [2, 4, 10, 10, 10, 20][rng.below(6)],
      payload: rng.bytes(rng.below(4)),
    }

    if rng.choice(earlier) is some(other) {
      match rng.below(8) {
        0 => sent = Sent { ..other, payload: sent.payload }
        1 => sent.start = other.end() + rng.between(-3, 3)
        2..=5 => {
          sent.start = other.end() + rng.between(-other.step / 2, other.step / 2 + 1)
          sent.step = other.step
        }
        else => {}
      }
    }

    earlier.push(sent)
    records.push(sent)
  }

  rng.shuffle(edit records)
  File { grade: [0, 0, 1, 1, 2][rng.below(5)], revision: draw_revision(edit rng), records }
}

// A bad clock's records, each of which starts just after the last and overlaps most of it.
pub fn draw_creeping_file(edit rng: Rng) -> File {
  var start = rng.between(-60, 60), records = List<Sent>()
  for _ in 0..rng.between(2, 14) {
    start += rng.between(0, 7)
    (count, step) = (rng.between(1, 4), if rng.chance(0.1) { 20 } else { 10 })
    records.push(Sent { channel: "HHZ", start, count, step, payload: rng.bytes(1) })
  }

  // At equal rank the last one listed wins, so this decides which end of each record is left.
  if rng.chance(0.5) { records.reverse() }
  File { grade: rng.below(3), revision: draw_revision(edit rng), records }
}

// A bad clock's records, each of which continues the last, with jitter that may lean one way.
pub fn draw_drifting_file(edit rng: Rng) -> File {
  var start = rng.between(-60, 60), records = List<Sent>()
  (step, lean) = (if rng.chance(0.3) { 20 } else { 10 }, rng.between(-2, 2))
  for _ in 0..rng.between(2, 14) {
    sent = Sent { channel: "HHZ", start, count: rng.between(1, 3), step, payload: rng.bytes(1) }
    start = sent.end() + lean + rng.between(-2, 2)
    records.push(sent)
  }

  File { grade: rng.below(3), revision: draw_revision(edit rng), records }
}

pub fn draw_fault(edit rng: Rng) -> Fault {
  start = rng.between(-80, 160)
  Fault { start, end: start + rng.between(1, 20) }
}

// Most corrections put a record on top of another, or within a sample of where one ends. The period
// may overlap another's.
pub fn Model.draw_shift(self, edit rng: Rng) -> Shift {
  var stamp = rng.between(-80, 160), offset = rng.between(-100, 100)
  known = @known(true)
  if rng.choice(known) is some(moved) and rng.choice(known) is some(other) {
    stamp = moved.stamped.start
    match rng.below(5) {
      0 => offset = other.sent.start - stamp
      1 | 2 => offset = other.sent.end() - stamp + rng.between(-3, 5)
      3 => offset = rng.between(-3, 3)
      else => {}
    }
  }

  start = stamp - rng.below(3) * rng.below(10)
  Shift { start, end: max(start + 1, stamp + rng.below(3) * rng.below(20) + rng.below(2)), offset }
}

// Half of the windows are short and near a record's end, where one that's outside can matter.
pub fn Model.draw_question(self, edit rng: Rng) -> Question {
  var start = rng.between(-80, 60), length = rng.between(1, 200)
  if rng.chance(0.5) and rng.choice(@known(true).map(it => it.sent)) is some(record) {
    (start, length) = (record.end() + rng.between(-3, 5), rng.between(1, 5))
  }

  Question {
    start,
    end: start + length,
    include_flagged: rng.chance(0.3),
    corrected: rng.chance(0.8),
  }
}
