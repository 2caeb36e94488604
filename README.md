# Seismic record window server

A regional seismic network gets patchy live data first, and fuller copies from its stations' memory
cards months later. This HTTP service stores all of those uploads. A researcher asks it for a window of
time on one channel, and gets the best original records for each moment, with instructions for trimming
them and a reason for each gap. Technicians flag the periods when a station's clock was wrong, and
correct those whose error is known.

## Getting started
Build the server and start it, with one technician named `tess`:

    stet build
    TECHNICIANS=tess:[REDACTED] tmp/main

Run the rest in a second terminal, with curl 7.82 or later. The technician registers a station and
issues its key:

    api=http://127.0.0.1:8080
    tess='authorization: Bearer [REDACTED]'
    curl $api/stations -H "$tess" --json '{"code": "WEL"}'
    key=$(curl $api/keys -H "$tess" --json '{"holder": {"station": "WEL"}}' | sed 's/.*"key":"\([^"]*\)".*/\1/')

The station uploads ten seconds of live data, and later four seconds from its card:

    curl $api/stations/WEL/files -H "authorization: Bearer $key" --json '{"quality": "live", "records": [
      {"channel": "HHZ", "start": "2026-01-01T00:00:00Z", "sample_count": 1000, "rate": 100, "payload": "bGl2ZQ=="}]}'
    curl $api/stations/WEL/files -H "authorization: Bearer $key" --json '{"quality": "card", "records": [
      {"channel": "HHZ", "start": "2026-01-01T00:00:08Z", "sample_count": 400, "rate": 100, "payload": "Y2FyZA=="}]}'

Now ask for a window:

    curl "$api/stations/WEL/channels/HHZ/window?start=2026-01-01T00:00:05Z&end=2026-01-01T00:00:15Z" -H "$tess"

The reply lists both records whole, and has these `segments`. They say to drop the live record's first
500 samples and use the next 300, then to use all of the card's, and that there's nothing after that.

    {"type":"samples","start":"2026-01-01T00:00:05Z","end":"2026-01-01T00:00:08Z","record":0,"skip":500,"keep":300}
    {"type":"samples","start":"2026-01-01T00:00:08Z","end":"2026-01-01T00:00:12Z","record":1,"skip":0,"keep":400}
    {"type":"gap","start":"2026-01-01T00:00:12Z","end":"2026-01-01T00:00:15Z","reason":"no_data"}

The server takes its settings from the environment.

| Setting | Meaning | Default |
|-|-|-|
| `TECHNICIANS` | The technicians, as `name:token,name:token` | required |
| `HOST`, `PORT` | Where it listens | 127.0.0.1, 8080 |
| `HOSTS` | The names that it answers to, once deployed | |
| `DATA` | The folder for its data | data |
| `STATION_QUOTA` | How much each station may store, as in `50GB` | 1TB |

## Routes
Send a key or a technician's token as a bearer token. Technicians may also do what researchers may. A
station's key only uploads.

| Route | Who | What it does |
|-|-|-|
| `POST /stations` | technician | Registers `{"code"}` |
| `POST /keys` | technician | Issues a key to `{"holder": {"station": CODE}}` or `{"holder": {"researcher": NAME}}`, and shows it once |
| `GET /keys`, `DELETE /keys/:id` | technician | Lists keys, or revokes one |
| `POST /stations/:station/files` | that station | Stores `{"quality", "records"}` and any `"revision"` with 201, or answers 200 if it already has that file |
| `POST /stations/:station/clock-flags` | technician | Flags `{"start", "end", "reason"}` |
| `DELETE /stations/:station/clock-flags/:id` | technician | Withdraws a flag |
| `POST /stations/:station/clock-corrections` | technician | Corrects `{"start", "end", "offset", "reason"}`, with `"end_offset"` for drift |
| `DELETE /stations/:station/clock-corrections/:id` | technician | Withdraws a correction |
| `GET /stations`, `GET /stations/:station/channels`, `GET /stations/:station/clock-flags`, `GET /stations/:station/clock-corrections` | researcher | Lists them |
| `GET /stations/:station/channels/:channel/window` | researcher | Serves `?start=&end=`, and with `&include_flagged=true` flagged records too. `&corrected=false` ignores corrections |
| `GET /healthz` | anyone | Says whether the server is ready |

A file is JSON. Its `quality` is `live`, `card` or `reviewed`, as its station says, and each of its
records has a `channel`, a `start`, a `sample_count`, a `rate` in samples a second and a `payload` in
base64. Times are RFC 3339, and a period includes its start but not its end. A list has `items` and
`next`, which you pass as `?from=`. An error has `error`, `message`, and the `field` at fault if there
is one.

Keys outlast the technician who issued them. **When you remove a technician, go through `GET /keys`,**
which shows each key's `issued_by`, and revoke those that should end.

## Reading a window
### What a reply has
- `segments` go from `start` to `end`, with no hole or overlap. A `samples` segment names a position
  in `records`: drop that record's first `skip` samples, and use the next `keep`. A `gap` has the
  `reason` `no_data`, `clock_fault` if only withheld records are there, or `no_samples` if records
  overlap there in such a way that trimming leaves no sample of them.
- `records` has each chosen record once, whole, with its `file`, `position`, `quality`, `revision` and
  `is_flagged`. Its `start` is corrected, its `stamped_start` is as uploaded, and its `correction` is an
  id or null.
- A record's `overlaps_own_file` warns of a clock that stepped back. The record is *marked* in this way
  if another of its file and channel, at any rate, overlaps it by at least half of one of its own
  samples. That one counts even if it's outranked, withheld or outside the window, but not if it's an
  exact repeat, with the same start, sample count, rate and payload. A mark withholds nothing.
- `runs` joins the kept samples into stretches at one rate, across files and sources. A segment joins
  the run before it if its first kept sample is less than half a sample from where the run's samples
  end, and from where the run's `start` and `rate` put it. Otherwise it starts a new run, with no gap.
  So you can time a run's samples from its `start`, and a clock that drifts gives several runs.
  A marked record shares a run with no other record.
- A run also ends, with no gap, at a *splice*. That's where it would pass straight from one record to
  another of the same file, and the two overlap by half a sample or more at their corrected times. It
  shows where a correction has cut samples out.
- `clock_flags` has the flags that touch the window, or a record that reaches into it. The records
  on both sides of jitter reach across it. A flag touches a moved record only where that's stamped.
- `clock_corrections` has, in order of `start`, the corrections whose periods touch the page, or that
  apply to one of its `records`.
- **If `next` isn't null, the reply has only the first part of the window,** which is called a page. Ask
  again with `next` as `start`. A page may be a single gap and still have a `next`.

### Which record wins
`reviewed` beats `card`, which beats `live`. At equal quality, the higher revision wins. If those are
equal too, the record in the longer *chain* wins, so that a window has few seams. A chain is a file's
records of one channel and rate, for as long as no hole of half a sample or more comes between them.
Unlike a run, it takes in overlaps and drift. After that, the file's hash and the position in it decide.

### Trimming and jitter
Segments' times are exact, but samples can't be split. So a cut falls on the nearest edge between
two samples, and a segment that's shorter than a sample may have a `keep` of 0. Where two segments
meet, their samples can leave a hole or an overlap of up to half a sample. A row of segments that keep
nothing is a `no_samples` gap if it leaves a wider hole than that. Each reply measures its own holes,
so a window or a page that has only a sliver of one may show a `keep` of 0 there instead.

A hole of less than half a sample between two records of one rate is jitter, and the first record's
segment covers it. The hole counts as the worse of the two, so a third record that beats either is
served there, and if either is withheld, so is the hole.

## Dealing with a bad clock
A record's *stamp* is its start as uploaded. A flag or a correction names a period of stamps, and covers
all of the station's channels, including files that arrive later. Nothing that's stored changes, so
making or withdrawing one takes effect at once.

### Flagging it
A record that a flag touches anywhere is withheld whole, unless the window has `include_flagged=true`.
After this flag, the example's card record is withheld, and the live one serves until its own end:

    curl $api/stations/WEL/clock-flags -H "$tess" --json '{"start": "2026-01-01T00:00:11Z", "end": "2026-01-01T01:00:00Z", "reason": "no GPS lock"}'

### Correcting it
If that record was simply stamped two seconds early, this moves it. Check the result with
`include_flagged=true`, and then withdraw the flag by the `id` that its reply gave.

    curl $api/stations/WEL/clock-corrections -H "$tess" --json '{"start": "2026-01-01T00:00:08Z", "end": "2026-01-01T01:00:00Z", "offset": 2, "reason": "two seconds slow"}'

A correction applies to the `live` and `card` records whose stamps are in its period. It leaves
`reviewed` records alone, and any that it would take outside the years 1950 to 2199.

A record's offset, in seconds, lies on the straight line from `offset` at `start` to `end_offset` at
`end`, read at its stamp. `end_offset` defaults to `offset`. The record moves by that, whole and only
once, and its start is rounded to the earlier nanosecond. Windows go by the corrected times, but
**some things still go by stamps:**
- A correction lifts no flag. A withheld record's `clock_fault` gap is at its corrected time, and a
  window there lists its flag.
- A correction neither makes nor clears a mark.
- It doesn't change the length of a chain, a file's id or the list of channels.

## Mending a wrong file
A file can't be taken back, but a later version can be served in its place. Send the right records
with **the same `quality` and a higher `revision`**. Here five of ten reviewed seconds were wrong:

    curl $api/stations/WEL/files -H "authorization: Bearer $key" --json '{"quality": "reviewed", "records": [
      {"channel": "HHZ", "start": "2026-01-02T00:00:00Z", "sample_count": 1000, "rate": 100, "payload": "d3Jvbmc="}]}'
    curl $api/stations/WEL/files -H "authorization: Bearer $key" --json '{"quality": "reviewed", "revision": 1, "records": [
      {"channel": "HHZ", "start": "2026-01-02T00:00:01Z", "sample_count": 500, "rate": 100, "payload": "cmlnaHQ="}]}'

    curl "$api/stations/WEL/channels/HHZ/window?start=2026-01-02T00:00:00Z&end=2026-01-02T00:00:10Z" -H "$tess"

Record 1 has `revision` 1. The first version is record 0, and still serves on both sides of it:

    {"type":"samples","start":"2026-01-02T00:00:00Z","end":"2026-01-02T00:00:01Z","record":0,"skip":0,"keep":100}
    {"type":"samples","start":"2026-01-02T00:00:01Z","end":"2026-01-02T00:00:06Z","record":1,"skip":0,"keep":500}
    {"type":"samples","start":"2026-01-02T00:00:06Z","end":"2026-01-02T00:00:10Z","record":0,"skip":600,"keep":400}

A revision defaults to 0. Numbers may be skipped, and may arrive in any order. Count up from 1, to leave
room for the next mend. A file's revision is compared with that of every file that overlaps it at the
same quality, including later uploads.

## Limits
### What the server accepts
| What | Limit |
|-|-|
| A station's or a channel's code | 1 to 32 of A-Z, 0-9, `.`, `-` and `_`, starting with a letter or a digit |
| Records, windows and periods | Within the years 1950 to 2199 |
| A file | 1 to 10,000 records, and 32 MiB, so send a card as several files |
| A record | 1 to 1,000,000,000 samples, and a payload of 0 bytes to 1 MiB |
| A rate | 0.000001 to 1,000,000, with up to nine decimal places |
| A revision | A whole number from 0 to 1,000,000 |
| A station's data | `STATION_QUOTA`, where a record counts as its payload and 256 bytes. A file that would pass it gets 409 |
| A station's flags and corrections | 10,000 of each, with reasons of 1 to 500 bytes |
| A correction's period | It may meet another's, but an overlap gets 409 |
| An offset | 8,000,000,000 s either way, with up to nine decimal places |
| An `end_offset` | It differs from `offset` by at most a thousandth of the period's length |
| A page of a list | `?limit=` is 1 to 1,000, and defaults to 100 |
| A page of a window | About 10,000 records, or 16 MiB of payloads |

### What it doesn't notice or can't mend
- A clock that steps back between two files, or onto a good file, gets no mark. A flag or a correction
  there hits both copies, since it goes by stamps alone. Only a `reviewed` copy is never moved.
- A run doesn't end at a splice if another file's samples lie between its two sides. Nor does it show a
  record that a correction has wholly hidden, or an overlap between two different files.
- A revision can't mend a wrong time. If a record is sent again with another stamp, the first copy is
  still served where the second doesn't cover it.
- A revision never beats a better quality, so a `card` can't mend a `reviewed` file.
- If a flag withholds a record of a later revision, an earlier one that isn't flagged serves there.
- A correction that's made between two pages can lose or repeat records, since each page shows the data
  as it is when that page is asked for. If one was made or withdrawn as you read, start the window again.
- A window ignores a parameter that it doesn't know. So the misspelt `corected=false` gets 200, with
  corrected times.

### Time and memory
- A window's time goes with the records that are stamped in it or moved into it. It has to pass over
  those that have moved away, since `reviewed` ones may be among them. It also passes over the `reviewed`
  records that are stamped in a period that a correction brings into it. Passing over takes about 0.7 s
  for a million, and a page ends after about 40,000. The piles of a stuck clock may be slower.
- A page has to hold every record that starts or ends within half a sample of its edges, apart from
  exact copies of their stamps and times. Uploads don't limit such a pile, and **at about 700,000 records,
  a window that reaches or borders that moment gets 507,** for good. About 460,000 are enough if they end
  there and another record continues them after jitter. Only that station's channel is affected.
- Marking an earlier release's files, as below, takes about 1 s for each million records, or 5 s if they
  overlap. A stuck clock's pile takes 30 s for a million, and four times that for twice as many. It holds
  only 50,000 records at once, so `STET_MEMORY=128M` is enough for millions.

## Starting on an earlier release's data
Take a backup first, since the earlier release may refuse the data afterward. Data from before
corrections or revisions opens as it is. Its files keep their ids, and have revision 0.

If the data is from before `overlaps_own_file`, the first start marks the stored files before it listens.
If that's interrupted, it begins again at the next start. If the disk is full or a table is damaged, the
server doesn't start.

## What's proved, and what's only tested
`stet prove --thorough` proves the claims, and `stet test --thorough --scripts` runs the tests.

### Proved
These are proved of the reply to a window, against everything that's stored, at its corrected time:
- A window on a registered station is answered if it starts before it ends, within the years 1950 to
  2199. The exception is a pile of records that's too large for memory, which gets 507.
- The segments go from the window's start with no hole or overlap. `next` is null only if they reach
  its end, and is otherwise where they stop, which is later than the start.
- Unless a flag withholds it, a stored record is never passed over for a lower quality, for a lower
  revision of its own quality, or for a `no_data` or `clock_fault` gap.
- A `no_data` gap has no stored record in it. Each moment of a `clock_fault` gap is within half a sample
  of a withheld record. A `no_samples` gap replaces only segments that would keep no sample, though a
  worse source may have samples there.
- A segment's record lasts through it, apart from less than half a sample at its end. `skip` and `keep`
  pick just the samples whose middles are in the segment. So two cuts that meet in a record neither lose
  nor repeat a sample, and nor does a cut for jitter.
- Where two segments meet, their samples leave a hole or an overlap of at most half of the longer sample,
  plus a nanosecond. A row of segments that keep nothing hides no wider hole than that.
- Each kept sample is in a run, whose `start` and `rate` put it less than half a sample from the time
  that its own record gives it. A run has one rate, and its `sample_count` is the total that its
  segments keep.
- Each record is a stored one of that channel, with its own payload and revision. `is_flagged` says
  whether one of its station's flags touches it as stamped, and no such record is there unless it was
  asked for.
- Each record's `stamped_start` is its stamp, and its `start` is that moved by just the correction that
  applies to it, whose id is its `correction`. With `corrected=false`, none applies.
- A record has `overlaps_own_file` just when a different stored record of its file and channel overlaps
  it by half of one of its samples or more, as stamped. It then shares a run with no other.
- No run passes straight from one record to another of its file that it overlaps by half a sample or
  more, at the starts that the reply gives them.
- The same records, flags and corrections give a moment the same record or the same kind of gap, in any
  window or page, even where there are ties or jitter. Only whether a segment that keeps no sample is
  shown as a `no_samples` gap can differ.

These are proved of the steps that work out `runs` and `clock_flags`, though copying their answers into
the reply is only tested:
- A run has no hole or overlap of half a sample or more where two of its segments meet.
- The period of each flag that touches the page is listed.

These are proved of uploads:
- A new file is accepted if its records lie within the years 1950 to 2199 and it fits in the quota. The
  archive gains just its records, with the times, payloads and revision that were sent. Any other file
  changes nothing.
- If two files are both stored, either order leaves the same records, ranked in the same way. If the
  quota has room for only one, the first to arrive gets it.
- No route changes or removes an archived record, payload or mark.

It's also proved that no route leaves a station with two corrections whose periods overlap, and that the
limit on an offset is wide enough to take any stamp to any time in the years allowed.

### Where the proofs stop
- They take the store's word for its tables, and say nothing of a request that panics or runs out of
  memory or time.
- Reading a request, handing it to the proved code, and writing the reply as JSON are only tested.
- They go by the flags and corrections that are stored. That one is stored as it was sent, and is gone
  once it's withdrawn, is only tested.
- Most assume that each record is stored once, in the right place, and the one about
  `overlaps_own_file` assumes that the stored marks are right. A new archive is proved to start that way,
  and every route to keep it so, but nothing checks this of a data folder when the server starts.

### Checked on every change
The server checks on every change to the data that only a station adds to its own data, that only
technicians change stations, keys, flags and corrections, and that a station's flags and corrections are
within their limits. Those checks are tested too. The one exception is that the first start may add
marks for any station.

### Only tested
Whole replies are compared with the plain model in src/model.tests. Its archives have jitter, ties,
revisions and corrections without drift, and are uploaded in any order and read in any pages. These are
tested in that way:
- The right record wins at equal quality and revision, chains are measured rightly, and the right record
  gets jitter.
- A `no_samples` gap is reported only where over half a sample is missing.
- The runs are in order, have no segment twice, end at the right times and are split only by the rules
  above.
- `clock_flags` has just the right flags, and `clock_corrections` just the right corrections, in order.
- A payload comes back byte for byte over HTTP.

These are tested in other ways:
- A file is kept whole or not at all through simulated crashes, power failures and full disks.
- Earlier releases' data opens, and a file without a revision keeps its id. Files that were stored before
  there were marks get the same ones as new files, even if that start crashes.
- The right corrections and revisions are refused.
- Only researchers and technicians may read, and no reply tells a stranger or another station what's
  stored.
- Different files get different ids, and the right bytes count toward a quota.
- A page keeps to its size, and fits in memory however many records overlap it, apart from the piles
  under Limits.
- The pages of a long window read each record only a few times, whatever the corrections.

Two more tests take minutes, so those commands leave them out. Run them after `stet build`.
slow/long_windows.py times windows of millions of records with and without corrections, and
slow/upgrade.py starts on an earlier release's data under the memory limit that it was stored with.
