"""Runs the built server, and calls it."""
import contextlib
import json
import os
import subprocess
import time
import urllib.request


@contextlib.contextmanager
def running(feed_url, **more_settings):
    """Kills the server when the block ends."""
    settings = {**os.environ, "FEED_URL": feed_url, **more_settings}
    server = subprocess.Popen([os.environ["PROGRAM"]], env=settings, stdout=subprocess.PIPE)
    try:
        assert server.stdout.readline(), "the server didn't start"
        yield server
    finally:
        server.kill()
        server.wait()


def stop_cleanly(server):
    server.terminate()
    assert server.wait(30) == 0, "the server didn't stop cleanly"


def request(path):
    return urllib.request.urlopen(os.environ["URL"] + path, timeout=30)


def get(path):
    with request(path) as reply:
        return json.load(reply)


def current_sheet(match):
    """It leaves out the warning, which an earlier sheet doesn't have."""
    sheet = get(f"/matches/{match}")
    del sheet["stale"]
    return sheet


def wait_until_applied(seq, seconds=120):
    began = time.monotonic()
    while (status := get("/feed"))["applied_through"] < seq:
        assert time.monotonic() - began < seconds, f"stuck at {status}"
        time.sleep(0.02)
    print(f"reached {seq} in {time.monotonic() - began:.1f} s")
