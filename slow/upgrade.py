#!/usr/bin/env python3
"""Has the last release without marks store data under a memory limit, and upgrades it under the same."""
import json
import subprocess
import tempfile
import time

from client import PROJECT, add_station, at, fetch, serving, upload, window_url

BEFORE_MARKS = "ed62281"


def build_earlier_release(folder):
    source = subprocess.run(["git", "archive", BEFORE_MARKS], cwd=PROJECT, check=True, capture_output=True)
    subprocess.run(["tar", "-x"], cwd=folder, input=source.stdout, check=True)
    subprocess.run(["stet", "build"], cwd=folder, check=True, capture_output=True)
    return f"{folder}/tmp/main"


def marks_between(api, start, end):
    page = json.loads(fetch(window_url(f"{api}/stations/WEL", at(start), at(end))))
    return [record["overlaps_own_file"] for record in page["records"]]


def check_six_months(earlier, sample_count):
    with tempfile.TemporaryDirectory() as data:
        with serving(data, earlier, STET_MEMORY="256M") as api:
            upload(*add_station(api, "WEL"), "card", range(0, 16_000_000, 4), sample_count)

        began = time.monotonic()
        with serving(data, STET_MEMORY="256M") as api:
            print(f"{sample_count} samples a record: started in {time.monotonic() - began:.1f} s", flush=True)
            assert marks_between(api, 0, 60) == [sample_count > 400] * 15
            for start in range(0, 16_000_000, 32_000):
                assert set(marks_between(api, start, start + 32_000)) == {sample_count > 400}


with tempfile.TemporaryDirectory() as checkout:
    program = build_earlier_release(checkout)
    for count in [400, 401]:
        check_six_months(program, count)
