"""Runs a built server for the scripts in this folder. Times are seconds after the start of 2026."""
import base64
import contextlib
import datetime
import json
import os
import pathlib
import socket
import subprocess
import urllib.request

PROJECT = pathlib.Path(__file__).resolve().parent.parent
PROGRAM = os.environ.get("PROGRAM", PROJECT / "tmp/main")
TECHNICIAN = "a-technicians-long-token"
RECORDS = 10_000  # the most in a file


def at(seconds):
    return (datetime.datetime(2026, 1, 1) + datetime.timedelta(seconds=seconds)).isoformat() + "Z"


@contextlib.contextmanager
def serving(data, program=PROGRAM, **settings):
    with socket.create_server(("127.0.0.1", 0)) as probe:
        port = probe.getsockname()[1]

    settings = {"TECHNICIANS": f"tess:{TECHNICIAN}", "PORT": str(port), "DATA": data, **settings}
    server = subprocess.Popen(
        [program], env={**os.environ, **settings}, stdout=subprocess.PIPE, stderr=subprocess.DEVNULL
    )
    try:
        assert server.stdout.readline(), f"the server exited with {server.wait()}"
        yield f"http://127.0.0.1:{port}"
    finally:
        server.terminate()
        server.wait()


def fetch(url, body=None, key=TECHNICIAN):
    data = None if body is None else json.dumps(body).encode()
    headers = {"authorization": f"Bearer {key}", "content-type": "application/json"}
    return urllib.request.urlopen(urllib.request.Request(url, data, headers), timeout=120).read()


def add_station(api, code):
    """Returns its address and its key."""
    fetch(f"{api}/stations", {"code": code})
    return f"{api}/stations/{code}", json.loads(fetch(f"{api}/keys", {"holder": {"station": code}}))["key"]


def upload(station, key, quality, stamps, sample_count, per_file=RECORDS):
    for first in range(0, len(stamps), per_file):
        records = [
            {
                "channel": "HHZ",
                "start": at(stamp),
                "sample_count": sample_count,
                "rate": 100,
                "payload": base64.b64encode((first + i).to_bytes(16, "big")).decode(),
            }
            for i, stamp in enumerate(stamps[first : first + per_file])
        ]
        fetch(f"{station}/files", {"quality": quality, "records": records}, key)


def window_url(station, start, end, query=""):
    return f"{station}/channels/HHZ/window?start={start}&end={end}{query}"
