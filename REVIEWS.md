# Reviews

## 2027-01-08, of 3a3353a
One bug, of speed. I found no wrong answer, lost data or panic.

### Bug: corrections make a long window of `reviewed` records take minutes
**Input.** One channel has 180 days of `reviewed` data and nothing else. That's 3,888,000 records of
400 samples at rate 100, one every 4 s from 2026-01-01T00:00:00Z, with payloads of 16 bytes, in files
of 10,000. A technician makes six corrections that meet, each of 30 days with `offset` 0.5. Ask for the
window of all 180 days, and follow `next` to its end.

**The right answer** takes seconds, as it did before the corrections, since they leave `reviewed`
records alone. They cover the whole station, so one that's meant for another channel is enough.
README.md warns only of passing over records that "have moved away", at about 0.4 s for a million, and
says that "a page ends after that many". Here no record has moved.

**What it did.** It served all of the records in 389 pages, but took 220 s:

| The same window | First page | All pages |
|-|-|-|
| Before the corrections | 0.04 s | 16 s |
| After them | 1.19 s | 220 s |
| After them, with `corrected=false` | 0.04 s | 14 s |

A page's time grows with how much of the window is left, so the total grows with the square of its
length. With a `card` copy under it in records of 40 s, the first pages still took 1 s each. With a
`live` copy in records of 4 s, they took 0.03 s again. A window of one day took 0.1 s. Under a single
correction, 1,500,000 `reviewed` records took 30 s, up from 4.4 s.

### For the owner to decide
README.md or NOTES.md allows each of these, and each could hurt a user. I saw them all, apart from the
last. Times are in seconds, and records are at rate 100 unless it says otherwise.

1. **A clock that steps back where a card is split into files isn't reported.** One `card` file has 0
   to 10 and 10 to 20, and the next has different data at 15 to 25. The window drops 500 samples, and
   gives one run of 2,500 with no mark. README.md tells stations to split a card.
2. **A correction can push a record onto another of its own file with no warning.** A file has 0 to 10
   and 10 to 20, and a correction moves the second by -5. The window drops 500 samples, and gives one
   run of 1,500 with no mark.
3. **A correction for drift drops samples of long records in the same way.** Two records of an hour
   meet, and a correction goes from 0 to -0.72 over both. The first loses its last 36 samples, and the
   reply has one run.
4. **A flag can bring back the copy that was mended.** Revision 0 has 0 to 10 and 10 to 20, revision 1
   has 1 to 16, and 12 to 13 is flagged. The wrong copy serves 0 to 10. The flag is listed, but nothing
   says that a later version exists.
5. **A revision can't mend a wrong time.** A `card` record at 100 is sent again at 0 with revision 1,
   and both are served. A correction of -100 from 0 to 200 then moves the mended copy too.
6. **A mend can get 201 and never be served.** A `live` file at revision 5 loses to a `card` at 0, which
   is the first question in NOTES.md. And nothing outranks by revision a `reviewed` file at 1,000,000.
7. **A stuck clock can block a window for good.** After 750,000 records that start 1 ns apart from 0,
   the windows from -1 to 1 and from -1 to 0 get 507. The second has no record in it, and a flag
   doesn't clear the first. The message says to ask for less.
8. **A smaller pile is slow.** With 800,000 records of 4 s stamped within one second, the window from 0
   to 60 takes 159 pages and 38 s, for 155 records. With 10,000 flags at other times, a page takes 3 s.
9. **A better source can hide good samples and give none.** A `card` record of one sample at rate 0.1
   lies over full `live` data. The window from 0 to 4 has one segment with `keep` 0, and no gap. A hole
   of 7 ms in a card can also be a `no_samples` gap, though `live` data covers it.
10. **Keys outlast the technician who issued them,** so one who leaves can keep a station's key, and
    what that uploads can't be taken back.

### What I tried
All of it was on the built server, over HTTP.
- 124,000 random windows on 20,000 stations, against a model of my own. They had jitter, ties, mixed
  rates, revisions, flags and drifting corrections. Segments, trims, marks, payloads and the corrections
  listed all agreed, and no flag was missing.
- Odd numbers, times, base64, fields and queries, at and past each limit.
- Strangers, each kind of key, a revoked key, and repeated requests.
- Ten kills during uploads by four callers at once. Every acknowledged file came back whole.
- Data files that were cut short, changed by a bit or removed. Each time it refused to start, answered
  500 `damaged`, or served everything unchanged. A second server on the same folder is refused, a
  linked folder works, and the three folders from earlier releases open.
- Files of 10,000 channels or 5,000 rates, and a station with 10,000 flags and 10,000 corrections.

## 2027-01-08, of f1f7047
A second look at the same code, where the review above didn't go. Two bugs: one of speed, and a small one
in the upgrade. I found no wrong answer or lost data. Records here are `card` on HHZ at rate 100, and
large inputs have payloads of 16 bytes, in files of 10,000.

### Bug 1: a correction at the end of a long window slows every page before it
This is like the bug above, but needs no `reviewed` record, so check a fix for that one against it too.

**Input.** A channel has 4,000,000 records of 1,200 samples, one every 12 s from 2026-01-01T00:00:00Z.
Then come 1,000,000 of 400 samples, one every 4 s from 2027-07-10T13:20:00Z to 2027-08-25T20:26:40Z.
That clock was a year behind, so a technician corrects just this last period, with `offset` 31536000.
Ask for 2026-01-01T00:00:00Z to 2027-08-25T20:26:40Z, and follow `next` to its end.

**The right answer** takes about 16 s. README.md says that a window passes over records that have moved
away at "about 0.4 s for a million", and there's one million here.

**What it did.** It served the 4,000,000 records in 128 s. A page took 0.3 s longer, even one that lay
eighteen months before the correction.

| The same data | Pages | First page | All pages |
|-|-|-|-|
| Before the correction | 500 | 0.04 s | 22 s |
| After it | 401 | 0.32 s | 128 s |
| After it, ending the window where the correction starts | 400 | 0.04 s | 16 s |

If the earlier records last 4 s too, it takes 18 s.

### Bug 2: with 256 MB, the upgrade crashes on data that the earlier release serves
**Input.** Run ed62281, which is from before `overlaps_own_file`, with `STET_MEMORY=256M`. Upload
4,000,000 records of 400 samples, one every 4 s, which is six months of one channel. It stores and serves
them. Stop it, and start today's program on that folder with the same limit.

**The right answer** is that it starts. README.md names only a full disk and a damaged table as reasons
that it wouldn't, and doesn't say that the first start needs more memory.

**What it did.** It exited with 101 after 7 s, three times out of three, and logged "task stopped: Memory:
there isn't enough memory left to copy its data". With 401 samples in each record, so that they overlap,
it failed in the same way, and the earlier release then wouldn't start either. Nothing was lost: it starts
with 384 MB, and once upgraded it runs in 256 MB. With 1,000,000 records, 256 MB is enough.

### For the owner to decide
README.md or NOTES.md allows these, or is silent. I saw them all. Times are in seconds.

11. **A clock that resets to 1970 can't be corrected.** A record from 2026 that's stamped
    1970-01-01T00:00:00Z needs an offset of 1,767,225,600, which gets 400. Corrections don't add up, so
    the station has to restamp and send all of it again.
12. **A clock that jumps back onto good data hides it, and no technician can part the two.** A good file
    has 0 to 10, and a later one is wrongly stamped 0 to 10 and 10 to 20. The wrong one is served, with no
    mark, since its run is longer. A flag withholds both, and a correction moves both.
13. **A correction made between two pages loses or repeats records, with no gap.** Records of 4 s go from 0
    to 80,000. Take the first page, correct them all by -8, and follow `next`. Two records are in neither
    page. With 8, two are in both. The only sign is that the later page lists a correction.
14. **A window ignores a parameter that it doesn't know.** `corected=false` gets 200 and corrected times.
    Passing `next` as `from`, as for a list, gets the same page again. A mistyped channel is a `no_data` gap.

### What I tried
All of it was on the built server, over HTTP.
- Windows at the real limits of a page, against a model of my own: 12,600 pages on 609 stations, with 26
  million records. They had crowds of long records, stuck clocks, large payloads, jitter, revisions, flags,
  and up to 149 corrections that drift or land on each other. Segments, trims, payloads, and the flags and
  corrections listed all agreed. Runs weren't compared. The largest page had 16,942 records.
- 14 GB from 40 stations, with four kills and four clean stops. Every acknowledged live file came back, and
  so did one channel of each acknowledged card. A restart took 0.5 s at most.
- 40 readers of full pages, 16 readers of a pile, and 12 uploads of 32 MiB at once, with no memory limit,
  2 GB and 512 MB. It stayed up. A live upload waited up to 14 s behind the cards. With 512 MB, most of
  those cards got 500, 503 or 507, and most of the 40 readers' pages got 503.
- 180 days under daily corrections, hourly ones and offsets of months or years. They took 16 to 40 s, against
  15 s with none. A reply of 91 MB, with 10,000 each of records, flags and corrections, took 0.3 s.
- An upgrade that was killed four times, which gave the right marks. Three earlier releases refuse data
  that has a revision. Writes that failed at a limit on file size got 507, stored nothing, and later resumed.
- Races for the quota, for one file and for one period of correction. Idempotency keys, a key that's revoked
  during its upload, lists paged across a restart or while withdrawing, and codes that begin alike.
- Escapes in base64, exponents, repeated fields, bodies of 30 MB that are malformed, and odd `TECHNICIANS`.
