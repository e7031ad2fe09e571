#!/usr/bin/env python3
"""Sends the largest matches, events and pages to the built server, on top of a season."""
import json

from support.provider import feed, publish, scripted_pages, start_provider
from support.season_feed import publish_season
from support.server import current_sheet, get, running, stop_cleanly, wait_until_applied

LARGEST_PAGE_BYTES = 16 << 20


def check_many_returns():
    """Each player goes off and comes straight back on, so the sheet looks for an earlier play."""
    players = [f"p{n}" for n in range(10_000)]
    for player in players:
        publish(type="lineup", match="rolling", minute=0, player=player)
        publish(type="substitution", match="rolling", minute=60, off=player, on=player)
    wait_until_applied(len(feed))
    assert [line["minutes"] for line in get("/matches/rolling")["players"]] == [60] * len(players)
    assert get(f"/matches/rolling?at={len(feed)}") == current_sheet("rolling")


def check_bulky_backlog():
    """A full page of these is over the limit, so they have to be read in smaller ones."""
    bulky = {"type": "pass", "match": "bulky", "minute": 1, "player": "p1", "note": "x" * 40_000}
    feed.extend([{**bulky, "seq": len(feed) + n} for n in range(1, 1_201)])
    wait_until_applied(len(feed))
    assert get("/matches/bulky")["players"][0]["passes"] == 1_200


def check_largest_page():
    """One page has as many events as fit, last first, and each is by another player."""
    page, size = [], 100
    while size < LARGEST_PAGE_BYTES - 100:
        seq = len(feed) + len(page) + 1
        page.append({"seq": seq, "type": "pass", "match": "big", "minute": 1, "player": f"p{seq}"})
        size += len(json.dumps(page[-1])) + 2
    scripted_pages.append(page[::-1])
    wait_until_applied(page[-1]["seq"])
    assert len(get("/matches/big")["players"]) == len(page)

    first, last = page[0]["seq"], page[-1]["seq"]
    assert len(get(f"/matches/big?at={first}")["players"]) == 1
    assert len(get(f"/matches/big?at={last - 1}")["players"]) == len(page) - 1
    assert len(get(f"/changes?since={first}")["matches"][0]["players"]) == len(page) - 1
    [event] = get(f"/matches/big/events?player=p{last}")["events"]
    assert event["seq"] == last


def main():
    publish_season()
    with running(start_provider()) as server:
        wait_until_applied(len(feed))
        check_many_returns()
        check_bulky_backlog()
        check_largest_page()
        stop_cleanly(server)


main()
