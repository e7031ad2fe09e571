#!/usr/bin/env python3
"""Reads history from the built server with a league's season in it, while events keep coming.

Every reply has to take under a second.
"""
import collections
import concurrent.futures
import threading
import time

from support.model import fresh_count
from support.provider import feed, publish, start_provider
from support.server import current_sheet, get, running, wait_until_applied

MATCHES = [f"m{n:03}" for n in range(380)]
PASSES_PER_MATCH = 1_800
first_pass = {}  # the event, by match
slowest = collections.defaultdict(float)  # seconds, by kind of request


def timed(kind, path):
    began = time.monotonic()
    reply = get(path)
    took = time.monotonic() - began
    assert took < 1, f"{path} took {took:.2f} s"
    slowest[kind] = max(slowest[kind], took)
    return reply


def publish_passes(matches):
    """The matches are played at once, so that one's events aren't saved side by side."""
    for step in range(PASSES_PER_MATCH):
        minute = step * 95 // PASSES_PER_MATCH
        for match in matches:
            publish(type="pass", match=match, minute=minute, player=f"p{step % 22}")
            first_pass.setdefault(match, feed[-1])
    wait_until_applied(len(feed))


def read_pages(field, path, between_pages):
    page = timed(f"page of {field}", path)
    at, items = page["at"], page[field]
    while page["next"] is not None:
        between_pages()
        wait_until_applied(len(feed))
        page = timed(f"page of {field}", f"{path}?at={at}&from={page['next']}")
        items += page[field]
    return items


def check_pages(matches):
    watched = matches[-1]
    passes = [event for event in feed if event["match"] == watched]
    to_retract = [event["seq"] for event in passes]

    def interfere():
        publish(type="retraction", retracts=to_retract.pop())
        publish(type="pass", match=f"m{len(feed) % 120:03}-new-{len(feed)}", minute=1, player="p1")

    players = fresh_count(passes, 94)
    lines = [{"player": line["player"], "before": None, "after": line} for line in players]
    change = {"elapsed": {"before": 0, "after": 94}, "players": lines}
    listed = read_pages("matches", "/changes", interfere)
    assert listed == [{"match": match, **change} for match in matches]

    retracted_by = {event["retracts"]: event["seq"] for event in feed if "retracts" in event}
    listed = read_pages("events", f"/matches/{watched}/events", interfere)
    assert [(event["seq"], event["retracted_by"]) for event in listed] == [
        (event["seq"], retracted_by.get(event["seq"])) for event in passes
    ]


def check_idle_corrections():
    """Every match has events that change nothing, so one reply has to go through them all."""
    since = len(feed)
    for event in first_pass.values():
        publish(type="retraction", retracts=event["seq"])
        publish(**event)
        for player in range(22):
            publish(type="foul", match=event["match"], minute=50, player=f"p{player}")
    wait_until_applied(len(feed))
    path = f"/changes?since={since}&at={len(feed)}"
    reply = timed("no changes", path)
    assert reply["matches"] == [] and reply["next"] is None
    return path


def check_counting_goes_on(path):
    """Dashboards are served and events are counted while analysts read history."""
    done = threading.Event()

    def keep_reading():
        while not done.is_set():
            assert timed("no changes, two at once", path)["matches"] == []

    with concurrent.futures.ThreadPoolExecutor() as pool:
        readers = [pool.submit(keep_reading) for _ in range(2)]
        try:
            for goals in range(1, 5):
                publish(type="goal", match="final", minute=1, scorer="p1")
                wait_until_applied(len(feed))
                assert timed("today's sheet", "/matches/final")["players"][0]["goals"] == goals
        finally:
            done.set()
        for reader in readers:
            reader.result()


def main():
    with running(start_provider()):
        publish_passes(MATCHES[:120])
        check_pages(MATCHES[:120])
        publish_passes(MATCHES[120:])
        sheet = current_sheet("m200")
        idle_changes = check_idle_corrections()
        assert timed("earlier sheet", f"/matches/m200?at={sheet['revision']}") == sheet
        for span in [f"since={len(feed) // 2}", "since=200&at=400"]:
            assert len(timed("page of matches", f"/changes?{span}")["matches"]) == 50
        check_counting_goes_on(idle_changes)
        print({kind: round(seconds, 3) for kind, seconds in slowest.items()})


main()
