#!/usr/bin/env python3
"""Runs the largest file, long windows, a stuck clock, revisions and corrections through the server."""
import hashlib
import sys

import client
from client import RECORDS, Station, add_station, at, serving

RECORD_SECONDS = 4
CARD_PAYLOAD = 2_400  # which brings a full file close to 32 MiB
STUCK_RECORDS = 800_000  # more than fit in one request's memory


def record(quality, seconds, size, channel="HHZ"):
    payload = hashlib.shake_128(f"{quality} {seconds}".encode()).digest(size)
    return client.record(seconds, 100 * RECORD_SECONDS, payload, channel)


def upload_files(station):
    """Returns the records that should be served on each channel, in order."""
    # The card has the second half of the live data's time, and as much again after it.
    live = [record("live", i * RECORD_SECONDS, 512) for i in range(RECORDS)]
    card = [record("card", (RECORDS // 2 + i) * RECORD_SECONDS, CARD_PAYLOAD) for i in range(RECORDS)]
    large = [record("card", i * RECORD_SECONDS, 1 << 20, "BIG") for i in range(23)]
    station.upload("card", card)
    station.upload("live", live)
    station.upload("card", large)

    station.upload("live", live + live[:1], status=400)
    station.upload("live", [record("live", 0, (1 << 20) + 1)], status=400)
    return {"HHZ": live[: RECORDS // 2] + card, "BIG": large}


def check_all_of_time(station, channel, expected):
    start, end = "1950-01-01T00:00:00Z", "2200-01-01T00:00:00Z"
    reached, served, gaps, page_count = start, [], [], 0
    for page in station.pages(channel, start, end):
        page_count += 1
        assert not any(each["overlaps_own_file"] for each in page["records"])
        for segment in page["segments"]:
            assert segment["start"] == reached
            reached = segment["end"]
            if segment["type"] == "gap":
                gaps.append((segment["start"], segment["end"]))
            else:
                assert (segment["skip"], segment["keep"]) == (0, 100 * RECORD_SECONDS)
                served.append(page["records"][segment["record"]]["payload"])

    assert reached == end and page_count > 1
    assert gaps == [(start, at(0)), (at(len(expected) * RECORD_SECONDS), end)]
    assert served == [each["payload"] for each in expected]


def check_stuck_clock(station):
    """A clock whose seconds are stuck stamps five weeks of records within one of them."""
    for first in range(0, STUCK_RECORDS, RECORDS):
        stamps = [i / STUCK_RECORDS for i in range(first, first + RECORDS)]
        station.upload("card", [record("card", stamp, 0, "STUCK") for stamp in stamps])

    corrected = record("reviewed", 0, 16, "STUCK")
    station.upload("reviewed", [corrected])
    [page] = station.pages("STUCK", at(2), at(3))
    assert [(each["skip"], each["keep"]) for each in page["segments"]] == [(200, 100)]
    assert [each["payload"] for each in page["records"]] == [corrected["payload"]]

    # All of the card's records end inside this window.
    page = next(station.pages("STUCK", at(2), at(60)))
    assert page["records"][0]["payload"] == corrected["payload"]
    assert (page["segments"][0]["skip"], page["segments"][0]["keep"]) == (200, 200)

    [page] = station.pages("STUCK", at(4.996), at(60))
    assert page["records"] and all(each["overlaps_own_file"] for each in page["records"])


def check_full_files_that_overlap(station):
    """These would hold up other writers for too long if each pair of records were compared."""
    repeated = record("card", 0, CARD_PAYLOAD, "SAME")
    station.upload("card", [repeated] * RECORDS)
    [page] = station.pages("SAME", at(0), at(60))
    assert [each["overlaps_own_file"] for each in page["records"]] == [False]

    short = [record("card", i * RECORD_SECONDS, 0, "UNDER") for i in range(RECORDS - 1)]
    station.upload("card", [{**short[0], "sample_count": 1_000_000_000}] + short)
    [page] = station.pages("UNDER", short[-1]["start"], at(RECORDS * RECORD_SECONDS))
    assert [each["overlaps_own_file"] for each in page["records"]] == [True, True]


def check_revisions(station):
    """The largest file, at the highest revision, replaces every second record of two long runs."""
    wrong = [record("wrong", i * RECORD_SECONDS, 16, "MENDED") for i in range(2 * RECORDS)]
    mended = [record("card", 2 * i * RECORD_SECONDS, CARD_PAYLOAD, "MENDED") for i in range(RECORDS)]
    station.upload("card", wrong[:RECORDS])
    station.upload("card", mended, revision=1_000_000)
    station.upload("card", wrong[RECORDS:], revision=999_999)
    check_all_of_time(station, "MENDED", [each for pair in zip(mended, wrong[1::2]) for each in pair])


def check_corrections(station, expected):
    """Offsets of 32 years take the stuck clock's records one way, and most of the rest the other."""
    far, split = 1_000_000_000, RECORD_SECONDS
    back = station.correct(0, split, -far)
    forward = station.correct(split, far, far, end_offset=far - (far - split) / 1_000)

    [page] = station.pages("STUCK", at(2 - far), at(3 - far))
    assert [(each["quality"], each["correction"]) for each in page["records"]] == [("card", back)]
    [page] = station.pages("STUCK", at(0), at(60))
    assert [(each["quality"], each["correction"]) for each in page["records"]] == [("reviewed", None)]

    served = []
    for page in station.pages("HHZ", "1950-01-01T00:00:00Z", "2200-01-01T00:00:00Z"):
        assert len(page["records"]) <= RECORDS
        served += page["records"]

    assert [each["correction"] for each in served] == [back] + [forward] * (len(expected) - 1)
    for i, (each, sent) in enumerate(zip(served[1:], expected[1:])):
        assert (each["stamped_start"], each["payload"]) == (sent["start"], sent["payload"])
        assert each["start"] == at(far + split + i * RECORD_SECONDS * 0.999)


def check_largest_offsets(station):
    """A full file goes from one end of the years allowed to the other, and a second comes back."""
    first, last = -2_398_377_600, 5_490_892_800  # 1950 and 2200
    length = RECORDS * RECORD_SECONDS
    for start, target in [(first, last - length), (last - length, first)]:
        sent = [record("card", start + i * RECORD_SECONDS, 16, "FAR") for i in range(RECORDS)]
        station.upload("card", sent)
        moved_by = station.correct(start, start + length, target - start)
        served = [each for page in station.pages("FAR", at(target), at(target + length)) for each in page["records"]]
        assert [each["payload"] for each in served if each["correction"] == moved_by] == [each["payload"] for each in sent]


with serving("data", log=sys.stderr, then_crash=True) as api:
    wel = add_station(api, "WEL")
    expected_by_channel = upload_files(wel)

with serving("data", log=sys.stderr) as api:
    wel = Station(api, "WEL", wel.key)
    for name, records in expected_by_channel.items():
        check_all_of_time(wel, name, records)

    check_stuck_clock(wel)
    check_full_files_that_overlap(wel)
    check_revisions(wel)
    check_corrections(wel, expected_by_channel["HHZ"])
    check_largest_offsets(wel)
