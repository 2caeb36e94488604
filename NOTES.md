# Notes

## Open questions about the spec
- **What is a file's format?** The spec names only a record's fields. A file is JSON, with payloads in base64.
- **Who says what a source's quality is?** The station does, once for each file: `live`, `card` or `reviewed`. The spec has only the first two. The third lets a corrected copy replace a bad card.
- **Which of two sources of equal quality is better?** The one with the longer continuous run, so that a window has few seams.
- **Is a record flagged if only part of it is in a flagged period?** Yes, all of it, since it has only one time stamp.
- **Who may read?** The spec doesn't say that the data is public, so researchers need a key.

## Rules that must always hold
1. Every moment of the window that I get is covered once or reported as a gap.
2. I never get a worse source where a better one could be served.
3. What I get doesn't depend on the order that the files arrived in.
4. A payload comes back exactly as it was uploaded, and an upload that was acknowledged is never lost or changed.
5. I never get a record with a flagged clock unless I ask for those.
6. Trimming neither loses nor repeats a sample where one window ends and the next begins.
7. Only a station adds to its own data, and only technicians flag clocks or let anyone in.
