#!/usr/bin/env python3
"""Runs the built server against a provider on real sockets, with a club's season of events.

The live feed drops and repeats some, the server is killed on the way, and every match's sheet is
then compared with a fresh count.
"""
from support.model import fresh_sheets
from support.provider import feed, start_provider
from support.season_feed import EVENTS, publish_season
from support.server import get, running, stop_cleanly, wait_until_applied


def check_sheets(sheets, query=""):
    for match, (elapsed, expected) in sheets.items():
        sheet = get(f"/matches/{match}{query}")
        assert sheet["elapsed"] == elapsed, f"{match} has run {elapsed} minutes: {sheet}"
        assert sheet["players"] == expected, f"{match} should have {expected}: {sheet}"


def make_changes(sheets, since, at):
    cursor = ""
    while cursor is not None:
        page = get(f"/changes?since={since}&at={at}&from={cursor}")
        for change in page["matches"]:
            was = elapsed, players = sheets.get(change["match"], (0, []))
            assert change["elapsed"]["before"] == elapsed
            lines = {line["player"]: line for line in players}
            for line in change["players"]:
                assert lines.get(line["player"]) == line["before"] != line["after"]
                lines[line["player"]] = line["after"]
            players = [lines[player] for player in sorted(lines) if lines[player]]
            sheets[change["match"]] = (change["elapsed"]["after"], players)
            assert sheets[change["match"]] != was
        cursor = page["next"]


def check_history():
    """The sheets at each point are a fresh count, and the changes lead from one to the next."""
    sheets, since = {}, 0
    for at in [EVENTS // 7, EVENTS - 100, EVENTS, len(feed)]:
        expected = fresh_sheets(feed[:at])
        check_sheets(expected, f"?at={at}")
        make_changes(sheets, since, at)
        assert sheets == expected, f"the changes from {since} to {at} lead elsewhere"
        since = at


def main():
    publish_season()
    feed_url = start_provider()
    with running(feed_url):
        wait_until_applied(EVENTS // 2)

    with running(feed_url) as server:
        wait_until_applied(len(feed))
        check_sheets(fresh_sheets(feed))
        check_history()
        stop_cleanly(server)


main()
