#!/usr/bin/env python3
"""Stops the built server from saving, in the ways that a simulation can't.

WATCH_SECONDS sets how long the warning has to last once memory is full.
"""
import contextlib
import json
import os
import shutil
import time

from season import feed, get, publish, start, start_provider, wait_until_applied

WATCH_SECONDS = int(os.environ.get("WATCH_SECONDS", 15))


def publish_passes(count, **extra):
    for _ in range(count):
        publish(type="pass", match="m", minute=1, player="al", **extra)


@contextlib.contextmanager
def server_with_one_pass(folder, **settings):
    feed.clear()
    publish_passes(1)
    server = start(start_provider(), DATA=folder, **settings)
    try:
        wait_until_applied(1)
        yield
    finally:
        server.kill()
        server.wait()


def says_it_cant_save(status):
    return [failure["call"] for failure in status["failures"][-1:]] == ["save"]


def watch_counting_stop(seconds):
    """Returns the status once counting has stood still for that long, and the warning is on."""
    status, moved_at = get("/feed"), time.monotonic()
    while time.monotonic() - moved_at < seconds:
        time.sleep(0.1)
        was, is_stale, status = status, get("/matches/m")["stale"], get("/feed")
        if status["applied_through"] > was["applied_through"]:
            moved_at = time.monotonic()
        elif time.monotonic() - moved_at > 9 or says_it_cant_save(was):
            assert says_it_cant_save(status) and is_stale, f"nothing says why: {status}"
    assert status["applied_through"] < len(feed)
    return status


def check_removed_folder():
    with server_with_one_pass("removed-folder"):
        shutil.rmtree("removed-folder")
        publish_passes(300)
        assert "removed-folder" not in json.dumps(watch_counting_stop(10))


def check_full_memory():
    with server_with_one_pass("full", STET_MEMORY="24M"):
        publish_passes(600_000)
        assert watch_counting_stop(WATCH_SECONDS)["failures"][-1]["reason"] == "memory is full"


def check_page_that_doesnt_fit():
    """There's room for these events, but not for a full page of them as they're sent."""
    with server_with_one_pass("bulky", STET_MEMORY="24M"):
        publish_passes(1_000, note="x" * 25_000)
        wait_until_applied(len(feed), seconds=20)


check_removed_folder()
check_page_that_doesnt_fit()
check_full_memory()
