#!/usr/bin/env python3
"""Keeps many dashboards open on the built server, which already has a season in it."""
import time

from support.provider import feed, publish, scripted_pages, start_provider
from support.season_feed import publish_season
from support.server import get, request, running, stop_cleanly, wait_until_applied


def hears_of_change(stream):
    return any(line == b"event: changed\n" for line in stream)


def check_dashboards():
    streams = [request("/matches/final/live") for _ in range(100)]
    assert all(hears_of_change(stream) for stream in streams)
    publish(type="goal", match="final", minute=3, scorer="p1", assist="p2")
    for stream in streams:
        assert hears_of_change(stream) and get("/matches/final")["players"][0]["goals"] == 1
        stream.close()


def check_warning():
    """Dashboards on a finished match hear of a gap in another, and of its end."""
    streams = [request("/matches/m0/live") for _ in range(50)]
    assert all(hears_of_change(stream) for stream in streams)
    sheet = get("/matches/m0")

    def expect_told(stale):
        began = time.monotonic()
        for stream in streams:
            assert hears_of_change(stream) and get("/matches/m0") == {**sheet, "stale": stale}
        assert time.monotonic() - began < 20

    event = {"type": "pass", "match": "final", "minute": 4, "player": "p1"}
    scripted_pages.append([{**event, "seq": len(feed) + 2}])
    expect_told(stale=True)
    publish(**event)
    publish(**event)
    expect_told(stale=False)
    for stream in streams:
        stream.close()


def main():
    publish_season()
    with running(start_provider()) as server:
        wait_until_applied(len(feed))
        check_dashboards()
        check_warning()
        stop_cleanly(server)


main()
