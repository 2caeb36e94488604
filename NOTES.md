# Notes

## Open questions about the spec
None.

## Rules that must always hold
1. Every moment of the window that I get is covered once or reported as a gap. The segments do that to the nanosecond. Where two of them meet, their samples leave a hole or an overlap of at most half a sample, and any wider hole is a gap.
2. I never get a worse source where a better one could be served. That's a lower quality or, at equal quality, a lower revision.
3. What I get depends only on the files, flags and corrections that stand now, and not on their order or on any that were withdrawn.
4. A payload comes back exactly as it was uploaded. A file that was acknowledged is never lost or changed, and keeps its id.
5. I never get a record with a flagged clock unless I ask for those.
6. Trimming neither loses nor repeats a sample where one window ends and the next begins.
7. Only a station adds to its own data, and only technicians flag or correct clocks, or let anyone in.
8. If I time any sample of a run in my reply from that run's `start` and `rate`, I'm within half a sample of the time that its own record gives it, apart from rounding to the nanosecond.
9. A run never passes straight from one record to another of its file, if the two overlap by half a sample or more at the times that I'm given. It may go on where another file's samples lie between them.
10. I'm always told when a record that I get overlaps a different one of its own file and channel by half of one of its samples or more, going by their stamps, whatever window I ask for.
11. Every record that I get is at its stamp, moved by just the correction that applies to it, and I'm told which. All that a window promises holds at those times, so I never miss a record because its stamp is outside my window or page.
12. No two corrections of a station have periods that overlap.
13. Following `next` through a window takes time in line with the records that are stamped in it or moved into it, and the `reviewed` ones that are stamped in a period that a correction brings into it. A stuck clock's piles may be slower.

## Other rules that a user would notice
- Times are kept to the nanosecond, and finer digits are dropped. There are no leap seconds: 23:59:60 is read as the next day's first second.
- A rate with more than nine decimal places is refused, and isn't rounded.
- One bad record refuses its whole file, with 400.
- A `revision` that's null or out of range gets 400. As with `sample_count`, 1.0 is read as 1, and an exponent is refused.
- The same records in another order, or with another quality or revision, are another file, and count toward the quota again.
- A flag's period has to have an end.
- With `include_flagged=true`, a flagged record competes by its quality like any other.
- Corrections are listed in the order that they were made.
- An offset that's past a limit gets 400, which comes before the 409 for an overlap. `end_offset` has to be left out to get its default, and a null gets 400.
- A correction applies, and is named, even where its offset is 0.
- A flag that touches a moved record only at its corrected time, and lies outside the page, isn't listed.
- With `corrected=false`, every `correction` is null and `clock_corrections` is empty.
- A window on a station that isn't registered gets 404. One on a channel that has no data is a single gap. One that gives a known parameter twice gets 400.
- A run ends with its page.
- Drift and overlaps are measured exactly, even at a rate whose samples don't last a whole number of nanoseconds.
- A marked record ends no run where it keeps no sample.
- A better source wins even where it keeps no sample, and a hole of over half a sample that this leaves is a `no_samples` gap, even over good data from a worse source.
