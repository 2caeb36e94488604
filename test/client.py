"""Starts and calls a built server, for the scripts here and in slow/. Times are seconds after the start of 2026."""
import base64
import contextlib
import datetime
import json
import os
import pathlib
import socket
import subprocess
import urllib.error
import urllib.request

PROJECT = pathlib.Path(__file__).resolve().parent.parent
PROGRAM = os.environ.get("PROGRAM", PROJECT / "tmp/main")
TECHNICIAN = "a-technicians-long-token"
RECORDS = 10_000  # the most in a file


def at(seconds):
    moment = datetime.datetime(2026, 1, 1) + datetime.timedelta(seconds=seconds)
    return moment.strftime("%Y-%m-%dT%H:%M:%S.%f").rstrip("0").rstrip(".") + "Z"


def free_port():
    with socket.create_server(("127.0.0.1", 0)) as probe:
        return str(probe.getsockname()[1])


@contextlib.contextmanager
def serving(data, program=PROGRAM, log=subprocess.DEVNULL, then_crash=False, **settings):
    """Yields the server's address. Afterward it has to stop cleanly, unless it's told to crash."""
    port = os.environ.get("PORT") or free_port()
    settings = {"TECHNICIANS": f"tess:{TECHNICIAN}", "PORT": port, "DATA": data, **settings}
    server = subprocess.Popen([program], env={**os.environ, **settings}, stdout=subprocess.PIPE, stderr=log)
    try:
        assert server.stdout.readline(), f"the server exited with {server.wait()}"
        yield f"http://127.0.0.1:{port}"
        if not then_crash:
            server.terminate()
            assert server.wait(30) == 0, "the server didn't stop cleanly"
    finally:
        server.kill()
        server.wait()


def fetch(url, body=None, key=TECHNICIAN, status=200):
    """Returns the reply's bytes. With a body, it's a POST."""
    data = None if body is None else json.dumps(body, separators=(",", ":")).encode()
    headers = {"authorization": f"Bearer {key}", "content-type": "application/json"}
    try:
        reply = urllib.request.urlopen(urllib.request.Request(url, data, headers), timeout=120)
    except urllib.error.HTTPError as refusal:
        reply = refusal
    text = reply.read()
    assert reply.status == status, (url, reply.status, text[:300])
    return text


def post(url, body, key=TECHNICIAN, status=201):
    return json.loads(fetch(url, body, key, status))


def record(stamp, sample_count, payload, channel="HHZ"):
    encoded = base64.b64encode(payload).decode()
    return {"channel": channel, "start": at(stamp), "sample_count": sample_count, "rate": 100, "payload": encoded}


def add_station(api, code):
    post(f"{api}/stations", {"code": code})
    return Station(api, code, post(f"{api}/keys", {"holder": {"station": code}})["key"])


class Station:
    def __init__(self, api, code, key=None):
        self.url, self.key = f"{api}/stations/{code}", key

    def upload(self, quality, records, status=201, **fields):
        post(f"{self.url}/files", {"quality": quality, "records": records, **fields}, self.key, status)

    def upload_stamps(self, quality, stamps, sample_count, per_file=RECORDS):
        """Uploads a record at each stamp, with 16 bytes of its own, in as many files as that takes."""
        for first in range(0, len(stamps), per_file):
            numbered = enumerate(stamps[first : first + per_file], first)
            self.upload(quality, [record(stamp, sample_count, i.to_bytes(16, "big")) for i, stamp in numbered])

    def correct(self, start, end, offset, **fields):
        """Returns the correction's id."""
        body = {"start": at(start), "end": at(end), "offset": offset, "reason": "-", **fields}
        return post(f"{self.url}/clock-corrections", body)["id"]

    def window_url(self, channel, start, end, query=""):
        return f"{self.url}/channels/{channel}/window?start={start}&end={end}{query}"

    def pages(self, channel, start, end):
        while start is not None:
            page = json.loads(fetch(self.window_url(channel, start, end)))
            assert page["start"] == start
            yield page
            start = page["next"]
