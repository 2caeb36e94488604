#!/usr/bin/env python3
"""Has the last release without marks store data under a memory limit, and upgrades it under the same."""
import contextlib
import pathlib
import subprocess
import sys
import tempfile
import time

sys.path.append(str(pathlib.Path(__file__).resolve().parent.parent / "test"))
from client import PROJECT, Station, add_station, at, serving

BEFORE_MARKS = "ed62281"


def build_earlier_release(folder):
    source = subprocess.run(["git", "archive", BEFORE_MARKS], cwd=PROJECT, check=True, capture_output=True)
    subprocess.run(["tar", "-x"], cwd=folder, input=source.stdout, check=True)
    subprocess.run(["stet", "build"], cwd=folder, check=True, capture_output=True)
    return f"{folder}/tmp/main"


def marks_between(api, start, end):
    page = next(Station(api, "WEL").pages("HHZ", at(start), at(end)))
    return [record["overlaps_own_file"] for record in page["records"]]


@contextlib.contextmanager
def upgraded(earlier, memory, stamps, sample_count, per_file):
    with tempfile.TemporaryDirectory() as data:
        with serving(data, earlier, STET_MEMORY=memory) as api:
            add_station(api, "WEL").upload_stamps("card", stamps, sample_count, per_file)

        began = time.monotonic()
        with serving(data, STET_MEMORY=memory) as api:
            took = time.monotonic() - began
            print(f"{len(stamps)} of {sample_count} in files of {per_file}, {memory}: {took:.1f} s", flush=True)
            yield api


def check_six_months(earlier, sample_count):
    with upgraded(earlier, "256M", range(0, 16_000_000, 4), sample_count, 10_000) as api:
        assert marks_between(api, 0, 60) == [sample_count > 400] * 15
        for start in range(0, 16_000_000, 32_000):
            assert set(marks_between(api, start, start + 32_000)) == {sample_count > 400}


def check_shape(earlier, spacing, per_file):
    """A million records of 4 s, which are apart, overlap their neighbors, or are all in one pile."""
    stamps = [i * spacing for i in range(1_000_000)]
    with upgraded(earlier, "128M", stamps, 400, per_file) as api:
        assert marks_between(api, stamps[-1] + 3.999, stamps[-1] + 4)[-1] == (spacing < 4)


with tempfile.TemporaryDirectory() as checkout:
    program = build_earlier_release(checkout)
    for seconds in [4, 3, 0.000_002]:
        for file_size in [10_000, 20]:
            check_shape(program, seconds, file_size)

    for count in [400, 401]:
        check_six_months(program, count)
