# Reviews

## 2027-01-08, of 3a3353a
One bug, of speed. I found no wrong answer, lost data or panic.

### Bug: corrections make a long window of `reviewed` records take minutes
**Input.** One channel has 180 days of `reviewed` data and nothing else. That's 3,888,000 records of
400 samples at rate 100, one every 4 s from 2026-01-01T00:00:00Z, with payloads of 16 bytes, in files
of 10,000. A technician makes six corrections that meet, each of 30 days with `offset` 0.5. Ask for the
window of all 180 days, and follow `next` to its end.

**The right answer** takes seconds, as it did before the corrections, since they leave `reviewed`
records alone. They cover the whole station, so one that's meant for another channel is enough.
README.md warns only of passing over records that "have moved away", at about 0.4 s for a million, and
says that "a page ends after that many". Here no record has moved.

**What it did.** It served all of the records in 389 pages, but took 220 s:

| The same window | First page | All pages |
|-|-|-|
| Before the corrections | 0.04 s | 16 s |
| After them | 1.19 s | 220 s |
| After them, with `corrected=false` | 0.04 s | 14 s |

A page's time grows with how much of the window is left, so the total grows with the square of its
length. With a `card` copy under it in records of 40 s, the first pages still took 1 s each. With a
`live` copy in records of 4 s, they took 0.03 s again. A window of one day took 0.1 s. Under a single
correction, 1,500,000 `reviewed` records took 30 s, up from 4.4 s.

### For the owner to decide
README.md or NOTES.md allows each of these, and each could hurt a user. I saw them all, apart from the
last. Times are in seconds, and records are at rate 100 unless it says otherwise.

1. **A clock that steps back where a card is split into files isn't reported.** One `card` file has 0
   to 10 and 10 to 20, and the next has different data at 15 to 25. The window drops 500 samples, and
   gives one run of 2,500 with no mark. README.md tells stations to split a card.
2. **A correction can push a record onto another of its own file with no warning.** A file has 0 to 10
   and 10 to 20, and a correction moves the second by -5. The window drops 500 samples, and gives one
   run of 1,500 with no mark.
3. **A correction for drift drops samples of long records in the same way.** Two records of an hour
   meet, and a correction goes from 0 to -0.72 over both. The first loses its last 36 samples, and the
   reply has one run.
4. **A flag can bring back the copy that was mended.** Revision 0 has 0 to 10 and 10 to 20, revision 1
   has 1 to 16, and 12 to 13 is flagged. The wrong copy serves 0 to 10. The flag is listed, but nothing
   says that a later version exists.
5. **A revision can't mend a wrong time.** A `card` record at 100 is sent again at 0 with revision 1,
   and both are served. A correction of -100 from 0 to 200 then moves the mended copy too.
6. **A mend can get 201 and never be served.** A `live` file at revision 5 loses to a `card` at 0, which
   is the first question in NOTES.md. And nothing outranks by revision a `reviewed` file at 1,000,000.
7. **A stuck clock can block a window for good.** After 750,000 records that start 1 ns apart from 0,
   the windows from -1 to 1 and from -1 to 0 get 507. The second has no record in it, and a flag
   doesn't clear the first. The message says to ask for less.
8. **A smaller pile is slow.** With 800,000 records of 4 s stamped within one second, the window from 0
   to 60 takes 159 pages and 38 s, for 155 records. With 10,000 flags at other times, a page takes 3 s.
9. **A better source can hide good samples and give none.** A `card` record of one sample at rate 0.1
   lies over full `live` data. The window from 0 to 4 has one segment with `keep` 0, and no gap. A hole
   of 7 ms in a card can also be a `no_samples` gap, though `live` data covers it.
10. **Keys outlast the technician who issued them,** so one who leaves can keep a station's key, and
    what that uploads can't be taken back.

### What I tried
All of it was on the built server, over HTTP.
- 124,000 random windows on 20,000 stations, against a model of my own. They had jitter, ties, mixed
  rates, revisions, flags and drifting corrections. Segments, trims, marks, payloads and the corrections
  listed all agreed, and no flag was missing.
- Odd numbers, times, base64, fields and queries, at and past each limit.
- Strangers, each kind of key, a revoked key, and repeated requests.
- Ten kills during uploads by four callers at once. Every acknowledged file came back whole.
- Data files that were cut short, changed by a bit or removed. Each time it refused to start, answered
  500 `damaged`, or served everything unchanged. A second server on the same folder is refused, a
  linked folder works, and the three folders from earlier releases open.
- Files of 10,000 channels or 5,000 rates, and a station with 10,000 flags and 10,000 corrections.
