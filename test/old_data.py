#!/usr/bin/env python3
"""Starts the built server on data that the last version without history saved.

before_history.tar.xz is that version's DATA folder, after the 13 events of corrected_derby in
src/scenes/history.tests.
"""
import os
import pathlib
import tarfile
import urllib.error

from support.provider import feed, publish, start_provider
from support.server import get, running, wait_until_applied


def brief(line):
    return line and tuple(line.values())


def sheet(path):
    shown = get(path)
    return shown["revision"], shown["elapsed"], [brief(line) for line in shown["players"]]


def changes(query):
    return [
        (
            match["match"],
            tuple(match["elapsed"].values()),
            [(brief(line["before"]), brief(line["after"])) for line in match["players"]],
        )
        for match in get(f"/changes?{query}")["matches"]
    ]


def events(path):
    return [(event["seq"], event["type"], event["retracted_by"]) for event in get(path)["events"]]


def is_missing(path):
    try:
        get(path)
    except urllib.error.HTTPError as refusal:
        return refusal.code == 404
    return False


def check_saved_history():
    al_before, al_after, bo = ("al", 0, 1, 0, 0, 60), ("al", 1, 0, 0, 0, 60), ("bo", 1, 0, 0, 0, 90)
    cy = {minutes: ("cy", 0, 0, 0, 0, minutes) for minutes in [0, 30, 34]}
    assert sheet("/matches/derby?at=5") == (4, 90, [al_before, bo, cy[30]])
    assert sheet("/matches/derby?at=8") == (8, 60, [al_after, cy[0]])
    assert sheet("/matches/derby?at=13") == sheet("/matches/derby") == (9, 94, [al_after, cy[34]])
    assert sheet("/matches/cup?at=10") == (10, 0, [])
    assert is_missing("/matches/cup?at=4") and is_missing("/matches/derby?at=0")

    lines = [(al_before, al_after), (bo, None), (cy[30], cy[34])]
    assert changes("since=5") == [("derby", (90, 94), lines)]
    assert changes("since=4&at=5") == [("cup", (0, 5), [(None, ("bo", 0, 0, 0, 1, 5))])]
    assert changes("since=9") == changes("since=13") == []

    derby, goals = "/matches/derby/events", [(2, "goal", 6), (7, "goal", None)]
    assert events(f"{derby}?since=5") == sorted(goals + [(4, "other", 8), (9, "other", None)])
    assert events(f"{derby}?since=5&player=al") == goals
    assert events(f"{derby}?since=5&player=bo") == goals[:1]
    assert events(f"{derby}?since=5&player=zed") == events(f"{derby}?since=9") == []
    kinds = ["lineup", "goal", "substitution", "other"]
    assert events(f"{derby}?at=5") == [(seq, kind, None) for seq, kind in enumerate(kinds, 1)]
    assert events("/matches/cup/events?since=5") == [(5, "pass", 10), (11, "pass", None)]


def main():
    with tarfile.open(pathlib.Path(__file__).with_name("before_history.tar.xz")) as saved:
        os.mkdir("data", 0o700)
        saved.extractall("data")

    # The provider repeats some of these, which mustn't give the saved ones a name.
    for _ in range(13):
        publish(type="full_time", match="derby", minute=94)

    with running(start_provider()):
        check_saved_history()
        publish(type="corner", match="derby", minute=80)
        publish(type="x" * 201, match="derby", minute=96)
        wait_until_applied(len(feed))
        latest = [(9, "other", None), (14, "corner", None), (15, "other", None)]
        assert events("/matches/derby/events?since=8") == latest
        assert get("/matches/derby")["elapsed"] == 96


main()
