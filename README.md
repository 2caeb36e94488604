# Seismic record window server

An HTTP service that indexes overlapping uploads from seismic stations, and serves the original
records for any window of time. It picks the best source for each moment, says how to trim each
record, and reports gaps and clock faults.

## Running it

    stet build
    TECHNICIANS=tess:[REDACTED] tmp/main

| Setting | Meaning | Default |
|-|-|-|
| `TECHNICIANS` | The technicians, as `name:token,name:token` | required |
| `HOST`, `PORT` | Where it listens | 127.0.0.1, 8080 |
| `HOSTS` | The names that it answers to, once deployed | |
| `DATA` | The folder for its data | data |
| `STATION_QUOTA` | How much each station may store, as in `50GB` | 1TB |

A technician registers a station and issues its key. The station uploads ten seconds of live data,
and later four seconds from its card:

    api=http://127.0.0.1:8080
    tess='authorization: Bearer [REDACTED]'
    curl $api/stations -H "$tess" --json '{"code": "WEL"}'
    key=$(curl $api/keys -H "$tess" --json '{"holder": {"station": "WEL"}}' | sed 's/.*"key":"\([^"]*\)".*/\1/')

    curl $api/stations/WEL/files -H "authorization: Bearer $key" --json '{"quality": "live", "records": [
      {"channel": "HHZ", "start": "2026-01-01T00:00:00Z", "sample_count": 1000, "rate": 100, "payload": "bGl2ZQ=="}]}'
    curl $api/stations/WEL/files -H "authorization: Bearer $key" --json '{"quality": "card", "records": [
      {"channel": "HHZ", "start": "2026-01-01T00:00:08Z", "sample_count": 400, "rate": 100, "payload": "Y2FyZA=="}]}'

    curl "$api/stations/WEL/channels/HHZ/window?start=2026-01-01T00:00:05Z&end=2026-01-01T00:00:15Z" -H "$tess"

The reply's `segments` are:

    {"type":"samples","start":"2026-01-01T00:00:05Z","end":"2026-01-01T00:00:08Z","record":0,"skip":500,"keep":300}
    {"type":"samples","start":"2026-01-01T00:00:08Z","end":"2026-01-01T00:00:12Z","record":1,"skip":0,"keep":400}
    {"type":"gap","start":"2026-01-01T00:00:12Z","end":"2026-01-01T00:00:15Z","reason":"no_data"}

After this flag, the card's record is withheld, and the live one serves until its own end:

    curl $api/stations/WEL/clock-flags -H "$tess" --json '{"start": "2026-01-01T00:00:11Z", "end": "2026-01-01T01:00:00Z", "reason": "no GPS lock"}'

## Routes
Send a key or a technician's token as a bearer token. Technicians may also do what researchers may.

| Route | Who | What it does |
|-|-|-|
| `POST /stations` | technician | Registers `{"code"}` |
| `POST /keys` | technician | Issues a key to `{"holder": {"station": CODE}}` or `{"holder": {"researcher": NAME}}`, and shows it once |
| `GET /keys`, `DELETE /keys/:id` | technician | Lists keys, or revokes one |
| `POST /stations/:station/files` | that station | Stores `{"quality", "records"}` with 201, or answers 200 if it already has that file |
| `POST /stations/:station/clock-flags` | technician | Flags `{"start", "end", "reason"}` |
| `DELETE /stations/:station/clock-flags/:id` | technician | Withdraws a flag |
| `GET /stations`, `GET /stations/:station/channels`, `GET /stations/:station/clock-flags` | researcher | Lists them |
| `GET /stations/:station/channels/:channel/window` | researcher | Serves `?start=&end=`, and with `&include_flagged=true` flagged records too |
| `GET /healthz` | anyone | Says whether the server is ready |

Times are RFC 3339, and a period includes its start but not its end. A rate is in samples a second,
and a payload is base64. A file has up to 10,000 records and 32 MiB, so send a card as several
files. A list has `items` and `next`, which you pass as `?from=`. An error has `error`, `message`,
and the `field` at fault if there is one.

### A window
- `segments` go from `start` to `end`, with no hole or overlap. A `samples` segment names a position
  in `records`: drop that record's first `skip` samples, and use the next `keep`. A `gap` has the
  `reason` `no_data`, or `clock_fault` if only withheld records are there.
- `records` has each chosen record once, whole, with its `file`, `position`, `quality` and `is_flagged`.
- `runs` joins the kept samples into stretches at one rate with none missing, across files and sources.
- `clock_flags` has the flags that touch the window, or a record that reaches into it.
- **If `next` isn't null, the reply has only the first part of the window.** Ask again with that as
  `start`. A reply has about 10,000 records or 16 MiB of payloads at most.

`reviewed` beats `card`, which beats `live`. At equal quality, the record in the longer continuous
run of its own file wins, and then the file's hash and the position in it decide.

Segments' times are exact, but samples can't be split. So a cut falls on the nearest edge between
two samples, and a segment that's shorter than a sample may have a `keep` of 0. A hole of less than
half a sample between two records of one rate is jitter, and the first record's segment covers it.
The hole counts as the worse of the two, so a third record that beats either is served there, and
if either is withheld, so is the hole.

## What's proved, and what isn't
Proved, for any records and flags:
- A page starts where its window does, and each of its moments is in exactly one segment.
- A segment's record lasts through it, apart from less than half a sample at its end.
- Among the records that were found, one that may be served is never passed over for a gap or for a
  lower quality, and a gap has the right reason.
- Choosing among the same ranked records in any order gives each moment the same one.
- Unless they're asked for, no record is chosen that one of its station's stored flags touches.
- Trimming keeps exactly the samples whose middles are in the segment. So two cuts that meet in a
  record neither lose nor repeat a sample, and nor does a cut for jitter.
- No route changes or removes an archived record or payload. This takes the store's word for its tables.

Checked on every change to the data, and tested: only a station adds to its own data, and only
technicians change stations, keys and flags.

Only tested:
- The order of the three qualities, and that no flag but the station's own withholds a record.
- Finding a window's records in the archive, measuring and joining runs, and writing the reply.
- That the whole result is the same for any order of uploads and any split into pages. Generated
  archives are compared with each other, and with a plain model.
- That a payload comes back byte for byte, and that a file is kept whole or not at all through
  simulated crashes, power failures and full disks.
- Who may read, and the quotas.
