#!/usr/bin/env python3
"""Follows windows of millions of records, and expects corrections at most to double their time."""
import json
import pathlib
import sys
import tempfile
import time

sys.path.append(str(pathlib.Path(__file__).resolve().parent.parent / "test"))
from client import add_station, at, fetch, serving


def follow(station, start, end, starts, query="", is_corrected=False):
    """Expects each of `starts` once, and then only `no_data`. Returns the time spent waiting."""
    start, waited, served = at(start), 0, 0
    while start is not None:
        began = time.monotonic()
        reply = fetch(station.window_url("HHZ", start, at(end), query))
        waited += time.monotonic() - began

        page = json.loads(reply)
        for segment in page["segments"]:
            if segment["type"] == "gap":
                assert served == len(starts) and segment["reason"] == "no_data"
                continue

            record = page["records"][segment["record"]]
            assert record["start"] == at(starts[served]) and segment["keep"] == record["sample_count"]
            assert (record["correction"] is not None) == is_corrected
            served += 1

        start = page["next"]

    assert served == len(starts)
    return waited


def compare(name, corrected, plain):
    print(f"{name}: {corrected:.1f} s, against {plain:.1f} s", flush=True)
    return corrected <= 2 * plain


def check_reviewed_records(api):
    station = add_station(api, "REVIEWED")
    month = 30 * 86_400
    stamps = range(0, 6 * month, 4)
    station.upload_stamps("reviewed", stamps, 400)
    for start in range(0, 6 * month, month):
        station.correct(start, start + month, 0.5)

    plain = follow(station, 0, 6 * month, stamps, "&corrected=false")
    return compare("corrections over reviewed records", follow(station, 0, 6 * month, stamps), plain)


def check_correction_at_end(api):
    station = add_station(api, "END")
    split, end, year = 48_000_000, 52_000_000, 31_536_000
    stamps = range(0, split, 12)
    station.upload_stamps("card", stamps, 1_200)
    station.upload_stamps("card", range(split, end, 4), 400)
    station.correct(split, end, year)

    follow(station, split + year, end + year, range(split + year, end + year, 4), is_corrected=True)
    return compare("a correction at the end", follow(station, 0, end, stamps), follow(station, 0, split, stamps))


def check_most_corrections(api):
    station = add_station(api, "MOST")
    stamps = range(0, 4_000_000, 4)
    station.upload_stamps("card", stamps, 400)
    for start in range(0, 4_000_000, 400):
        station.correct(start, start + 400, 1)

    plain = follow(station, 0, 4_000_000, stamps, "&corrected=false")
    moved = follow(station, 1, 4_000_001, range(1, 4_000_001, 4), is_corrected=True)
    return compare("10,000 corrections", moved, plain)


with tempfile.TemporaryDirectory() as data, serving(data) as url:
    assert all([check_reviewed_records(url), check_correction_at_end(url), check_most_corrections(url)])
