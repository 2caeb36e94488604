#!/usr/bin/env python3
"""Runs the largest file, long windows, a stuck clock, revisions and corrections through the server."""
import base64
import datetime
import hashlib
import json
import os
import subprocess
import time
import urllib.error
import urllib.request

TECHNICIAN = "a-technicians-long-token"
DAY = datetime.datetime(2026, 1, 1, tzinfo=datetime.timezone.utc)
RECORDS = 10_000  # the most in a file
RECORD_SECONDS = 4
CARD_PAYLOAD = 2_400  # which brings a full file close to 32 MiB
STUCK_RECORDS = 800_000  # more than fit in one request's memory


def start_server():
    server = subprocess.Popen(
        [os.environ["PROGRAM"]],
        env={**os.environ, "TECHNICIANS": f"tess:{TECHNICIAN}"},
        stdout=subprocess.PIPE,
    )
    assert server.stdout.readline(), "the server didn't start"
    return server


def call(key, path, body=None, status=200):
    data = None if body is None else json.dumps(body, separators=(",", ":")).encode()
    headers = {"authorization": f"Bearer {key}", "content-type": "application/json"}
    request = urllib.request.Request(os.environ["URL"] + path, data, headers)
    began = time.monotonic()
    try:
        reply = urllib.request.urlopen(request, timeout=120)
    except urllib.error.HTTPError as refusal:
        reply = refusal
    text = reply.read()
    print(f"{path[:40]}: {len(data or '')} bytes in, {len(text)} out, {time.monotonic() - began:.2f} s")
    assert reply.status == status, (reply.status, text[:300])
    return json.loads(text)


def at(seconds):
    moment = DAY + datetime.timedelta(seconds=seconds)
    return moment.strftime("%Y-%m-%dT%H:%M:%S.%f").rstrip("0").rstrip(".") + "Z"


def record(quality, seconds, size, channel="HHZ"):
    payload = hashlib.shake_128(f"{quality} {seconds}".encode()).digest(size)
    return {
        "channel": channel,
        "start": at(seconds),
        "sample_count": 100 * RECORD_SECONDS,
        "rate": 100,
        "payload": base64.b64encode(payload).decode(),
    }


def upload(key, quality, records, status=201, **fields):
    call(key, "/stations/WEL/files", {"quality": quality, "records": records, **fields}, status)


def pages(channel, start, end):
    while start is not None:
        page = call(TECHNICIAN, f"/stations/WEL/channels/{channel}/window?start={start}&end={end}")
        assert page["start"] == start
        yield page
        start = page["next"]


def upload_files(key):
    """Returns the records that should be served on each channel, in order."""
    # The card has the second half of the live data's time, and as much again after it.
    live = [record("live", i * RECORD_SECONDS, 512) for i in range(RECORDS)]
    card = [record("card", (RECORDS // 2 + i) * RECORD_SECONDS, CARD_PAYLOAD) for i in range(RECORDS)]
    large = [record("card", i * RECORD_SECONDS, 1 << 20, "BIG") for i in range(23)]
    upload(key, "card", card)
    upload(key, "live", live)
    upload(key, "card", large)

    upload(key, "live", live + live[:1], status=400)
    upload(key, "live", [record("live", 0, (1 << 20) + 1)], status=400)
    return {"HHZ": live[: RECORDS // 2] + card, "BIG": large}


def check_all_of_time(channel, expected):
    start, end = "1950-01-01T00:00:00Z", "2200-01-01T00:00:00Z"
    reached, served, gaps, page_count = start, [], [], 0
    for page in pages(channel, start, end):
        page_count += 1
        assert not any(each["overlaps_own_file"] for each in page["records"])
        for segment in page["segments"]:
            assert segment["start"] == reached
            reached = segment["end"]
            if segment["type"] == "gap":
                gaps.append((segment["start"], segment["end"]))
            else:
                assert (segment["skip"], segment["keep"]) == (0, 100 * RECORD_SECONDS)
                served.append(page["records"][segment["record"]]["payload"])

    assert reached == end and page_count > 1
    assert gaps == [(start, at(0)), (at(len(expected) * RECORD_SECONDS), end)]
    assert served == [each["payload"] for each in expected]


def check_stuck_clock(key):
    """A clock whose seconds are stuck stamps five weeks of records within one of them."""
    for first in range(0, STUCK_RECORDS, RECORDS):
        stamps = [i / STUCK_RECORDS for i in range(first, first + RECORDS)]
        upload(key, "card", [record("card", stamp, 0, "STUCK") for stamp in stamps])

    corrected = record("reviewed", 0, 16, "STUCK")
    upload(key, "reviewed", [corrected])
    [page] = pages("STUCK", at(2), at(3))
    assert [(each["skip"], each["keep"]) for each in page["segments"]] == [(200, 100)]
    assert [each["payload"] for each in page["records"]] == [corrected["payload"]]

    # All of the card's records end inside this window.
    page = next(pages("STUCK", at(2), at(60)))
    assert page["records"][0]["payload"] == corrected["payload"]
    assert (page["segments"][0]["skip"], page["segments"][0]["keep"]) == (200, 200)

    [page] = pages("STUCK", at(4.996), at(60))
    assert page["records"] and all(each["overlaps_own_file"] for each in page["records"])


def check_full_files_that_overlap(key):
    """These would hold up other writers for too long if each pair of records were compared."""
    repeated = record("card", 0, CARD_PAYLOAD, "SAME")
    upload(key, "card", [repeated] * RECORDS)
    [page] = pages("SAME", at(0), at(60))
    assert [each["overlaps_own_file"] for each in page["records"]] == [False]

    short = [record("card", i * RECORD_SECONDS, 0, "UNDER") for i in range(RECORDS - 1)]
    upload(key, "card", [{**short[0], "sample_count": 1_000_000_000}] + short)
    [page] = pages("UNDER", short[-1]["start"], at(RECORDS * RECORD_SECONDS))
    assert [each["overlaps_own_file"] for each in page["records"]] == [True, True]


def check_revisions(key):
    """The largest file, at the highest revision, replaces every second record of two long runs."""
    wrong = [record("wrong", i * RECORD_SECONDS, 16, "MENDED") for i in range(2 * RECORDS)]
    mended = [record("card", 2 * i * RECORD_SECONDS, CARD_PAYLOAD, "MENDED") for i in range(RECORDS)]
    upload(key, "card", wrong[:RECORDS])
    upload(key, "card", mended, revision=1_000_000)
    upload(key, "card", wrong[RECORDS:], revision=999_999)
    check_all_of_time("MENDED", [each for pair in zip(mended, wrong[1::2]) for each in pair])


def correct(start, end, offset, end_offset):
    body = {"start": at(start), "end": at(end), "offset": offset, "end_offset": end_offset, "reason": "-"}
    return call(TECHNICIAN, "/stations/WEL/clock-corrections", body, 201)["id"]


def check_corrections(expected):
    """Offsets of 32 years take the stuck clock's records one way, and most of the rest the other."""
    far, split = 1_000_000_000, RECORD_SECONDS
    back, forward = correct(0, split, -far, -far), correct(split, far, far, far - (far - split) / 1_000)

    [page] = pages("STUCK", at(2 - far), at(3 - far))
    assert [(each["quality"], each["correction"]) for each in page["records"]] == [("card", back)]
    [page] = pages("STUCK", at(0), at(60))
    assert [(each["quality"], each["correction"]) for each in page["records"]] == [("reviewed", None)]

    served = []
    for page in pages("HHZ", "1950-01-01T00:00:00Z", "2200-01-01T00:00:00Z"):
        assert len(page["records"]) <= RECORDS
        served += page["records"]

    assert [each["correction"] for each in served] == [back] + [forward] * (len(expected) - 1)
    for i, (each, sent) in enumerate(zip(served[1:], expected[1:])):
        assert (each["stamped_start"], each["payload"]) == (sent["start"], sent["payload"])
        assert each["start"] == at(far + split + i * RECORD_SECONDS * 0.999)


def check_largest_offsets(key):
    """A full file goes from one end of the years allowed to the other, and a second comes back."""
    first, last = -2_398_377_600, 5_490_892_800  # 1950 and 2200
    length = RECORDS * RECORD_SECONDS
    for start, target in [(first, last - length), (last - length, first)]:
        sent = [record("card", start + i * RECORD_SECONDS, 16, "FAR") for i in range(RECORDS)]
        upload(key, "card", sent)
        moved_by = correct(start, start + length, target - start, target - start)
        served = [each for page in pages("FAR", at(target), at(target + length)) for each in page["records"]]
        assert [each["payload"] for each in served if each["correction"] == moved_by] == [each["payload"] for each in sent]


server = start_server()
try:
    call(TECHNICIAN, "/stations", {"code": "WEL"}, 201)
    station_key = call(TECHNICIAN, "/keys", {"holder": {"station": "WEL"}}, 201)["key"]
    expected_by_channel = upload_files(station_key)
    server.kill()
    server.wait()

    server = start_server()
    for name, records in expected_by_channel.items():
        check_all_of_time(name, records)

    check_stuck_clock(station_key)
    check_full_files_that_overlap(station_key)
    check_revisions(station_key)
    check_corrections(expected_by_channel["HHZ"])
    check_largest_offsets(station_key)

    server.terminate()
    assert server.wait(30) == 0, "the server didn't stop cleanly"
finally:
    server.kill()
