#!/usr/bin/env python3
"""Stops the built server from saving, in the ways that a simulation can't.

WATCH_SECONDS sets how long the warning has to last once memory is full.
"""
import contextlib
import json
import os
import shutil
import time

from support.provider import feed, publish, start_provider
from support.server import get, running, wait_until_applied

WATCH_SECONDS = int(os.environ.get("WATCH_SECONDS", 15))


def publish_passes(count, **extra):
    for _ in range(count):
        publish(type="pass", match="m", minute=1, player="al", **extra)


@contextlib.contextmanager
def server_with_one_pass(folder, **settings):
    feed.clear()
    publish_passes(1)
    with running(start_provider(), DATA=folder, **settings):
        wait_until_applied(1)
        yield


def says_it_cant_save(status):
    return [failure["call"] for failure in status["failures"][-1:]] == ["save"]


def watch_counting_stop(seconds):
    """The warning comes within 10 seconds of the last event counted, and then stays, unchanged."""
    status, moved_at = get("/feed"), time.monotonic()
    while not says_it_cant_save(status):
        assert time.monotonic() - moved_at < 10, f"nothing says why: {status}"
        time.sleep(0.05)
        was, status = status, get("/feed")
        if status["applied_through"] > was["applied_through"]:
            moved_at = time.monotonic()

    warning, warned_at = status["failures"][-1], time.monotonic()
    while time.monotonic() - warned_at < seconds:
        status = get("/feed")
        assert status["failures"][-1:] == [warning], f"{warning} didn't last: {status}"
        assert get("/matches/m")["stale"]
        time.sleep(0.05)
    return warning


def check_removed_folder():
    with server_with_one_pass("removed-folder"):
        shutil.rmtree("removed-folder")
        publish_passes(300)
        assert "removed-folder" not in json.dumps(watch_counting_stop(2))


def check_full_memory():
    """The runtime wants at least eight times the code's size, or it may fail reads once it's full."""
    with server_with_one_pass("full", STET_MEMORY="40M"):
        publish_passes(600_000)
        assert watch_counting_stop(WATCH_SECONDS)["reason"] == "memory is full"


def check_page_that_doesnt_fit():
    """There's room for these events, but not for a full page of them as they're sent."""
    with server_with_one_pass("bulky", STET_MEMORY="24M"):
        publish_passes(1_000, note="x" * 25_000)
        wait_until_applied(len(feed), seconds=20)


check_removed_folder()
check_page_that_doesnt_fit()
check_full_memory()
