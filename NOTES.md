# Notes

## Open questions about the spec
None.

## Rules that must always hold
1. Every moment of the window that I get is covered once or reported as a gap.
2. I never get a worse source where a better one could be served.
3. What I get depends only on the files, flags and corrections that stand now, and not on their order or on any that were withdrawn.
4. A payload comes back exactly as it was uploaded, and an upload that was acknowledged is never lost or changed.
5. I never get a record with a flagged clock unless I ask for those.
6. Trimming neither loses nor repeats a sample where one window ends and the next begins.
7. Only a station adds to its own data, and only technicians flag or correct clocks, or let anyone in.
8. Where two segments meet, their samples leave a hole or an overlap of at most half a sample. Any wider hole in a reply is a gap.
9. If I time any sample of a run in my reply from that run's `start` and `rate`, I'm within half a sample of the time that its own record gives it, apart from rounding to the nanosecond.
10. I'm always told when a record that I get overlaps a different one of its own file and channel by half of one of its samples or more, going by their stamps, whatever window I ask for.
11. Every record that I get is at its stamp, moved by just the correction that applies to it, and I'm told which.
12. All that a window promises holds at the corrected times. I never miss a record because its stamp is outside my window or page.
13. No two corrections of a station have periods that overlap.
14. At equal quality, I never get a lower revision where a higher one could be served, whichever arrived first.
15. A file that's sent without a revision keeps the id that it had before there were revisions.
16. A run never passes straight from one record to another of its file, if the two overlap by half a sample or more at the times that I'm given. It may go on where another file's samples lie between them.
17. Following `next` through a window takes time in line with the records that are stamped in it or moved into it, and the `reviewed` ones that are stamped in a period that a correction brings into it. A stuck clock's piles may be slower.

## Other rules that a user would notice
- A file is JSON, and its station says what its quality is. It can't be taken back, but only outranked, flagged or moved by a correction.
- A flag on any part of a record flags all of it, since a record has only one time stamp.
- A station's or a channel's code has 1 to 32 of A-Z, 0-9, `.`, `-` and `_`, and starts with a letter or a digit.
- Records, windows and the periods of flags and corrections lie within the years 1950 to 2199. Times are kept to the nanosecond, and finer digits are dropped.
- There are no leap seconds: 23:59:60 is read as the next day's first second.
- A rate is from 0.000001 to 1,000,000, with up to nine decimal places. One with more is refused, and isn't rounded.
- A record has 1 to 1,000,000,000 samples, and a payload of up to 1 MiB, which may be empty.
- One bad record refuses its whole file, with 400.
- A file's `revision` is a whole number from 0 to 1,000,000, and 0 if it's left out or the file was stored before there were any. Anything else, including null, gets 400. As with `sample_count`, 1.0 is read as 1, and an exponent is refused.
- The same records in another order, or with another quality or revision, are another file, and count toward the quota again.
- A file that would take its station past its quota gets 409. Each record counts as its payload and 256 bytes.
- A flag covers all of its station's channels and sources, including files that arrive later. Its period is in the records' own time stamps, and has to have an end.
- With `include_flagged=true`, a flagged record competes by its quality like any other.
- A station has up to 10,000 flags, and a flag's reason has 1 to 500 bytes.
- A station has up to 10,000 corrections, and a correction's reason has 1 to 500 bytes. They're listed in the order that they were made.
- An offset has up to nine decimal places, and is at most 8,000,000,000 s either way. A correction's two differ by at most a thousandth of its period. Anything else gets 400, which comes before the 409 for an overlap.
- `end_offset` has to be left out to get its default. A null gets 400.
- A correction applies to the `live` and `card` records that are stamped in its period, unless it would take any part of one outside the years 1950 to 2199. It applies, and is named, even where its offset is 0.
- A record moves once and whole, by the offset at its stamp, rounded to the earlier nanosecond.
- Flags, `overlaps_own_file`, the length of a file's runs, a file's id and the list of channels go by stamps.
- For a record that moved, a window lists the flags that touch it where it's stamped. One that touches it only at its corrected time, outside the page, isn't listed.
- With `corrected=false`, every `correction` is null and `clock_corrections` is empty.
- A window on a station that isn't registered gets 404. One on a channel that has no data is a single gap.
- Each page of a window shows the data as it is when that page is asked for, and a run ends with its page.
- Drift and overlaps are measured exactly, even at a rate whose samples don't last a whole number of nanoseconds.
- A record that overlaps its own file ends no run where it keeps no sample.
- A station's key only uploads, and can't read.
- A better source wins even where it keeps no sample, and a hole of over half a sample that this leaves is a `no_samples` gap, even over good data from a worse source.
- Keys outlast the technician who issued them.
- An upload has no limit on records piled within half a sample of one moment. README.md gives the size of pile at which a window there gets 507.
