#!/usr/bin/env python3
"""Runs the built server against a provider on real sockets, with a club's season of events.

EVENTS sets how many there are. The live feed drops and repeats some, the server is killed on the
way, and every match's counts are then compared with a fresh count.
"""
import collections
import http.server
import json
import os
import random
import subprocess
import threading
import time
import urllib.parse
import urllib.request

EVENTS = int(os.environ.get("EVENTS", 120_000))
EVENTS_PER_MATCH = 2_000
LARGEST_PAGE_BYTES = 16 << 20

feed = []  # Event n is at n - 1.
dropped = set()
oversized_pages = []  # The live feed sends each of these once, whatever it was asked for.


def publish(**event):
    feed.append({"seq": len(feed) + 1, **event})


def publish_season():
    rng = random.Random(1)
    while len(feed) < EVENTS:
        match, step = divmod(len(feed), EVENTS_PER_MATCH)
        where = {"match": f"m{match}", "minute": step * 95 // EVENTS_PER_MATCH}
        first, second = (f"p{n}" for n in rng.sample(range(22), 2))
        [kind] = rng.choices(["pass", "shot", "foul", "goal", "retraction"], [90, 3, 3, 1, 3])
        if kind == "retraction" and feed:
            publish(type=kind, retracts=rng.randint(1, len(feed)))
        elif kind == "goal":
            publish(type=kind, scorer=first, assist=second, **where)
        else:
            publish(type=kind, player=first, **where)
    dropped.update(rng.sample(range(1, EVENTS), EVENTS // 1000))


class Provider(http.server.BaseHTTPRequestHandler):
    protocol_version = "HTTP/1.1"
    disable_nagle_algorithm = True

    def do_GET(self):
        url = urllib.parse.urlparse(self.path)
        query = {name: int(value) for name, value in urllib.parse.parse_qsl(url.query)}
        if url.path == "/events":
            events = feed[query["from"] - 1 : query["to"]]
        elif oversized_pages:
            events = oversized_pages.pop()
        else:
            page = feed[max(query["after"] - 5, 0) : query["after"] + query["limit"] - 5]
            events = [event for event in reversed(page) if event["seq"] not in dropped]
        body = json.dumps({"events": events}).encode()
        self.send_response(200)
        self.send_header("content-length", str(len(body)))
        self.end_headers()
        self.wfile.write(body)

    def log_message(self, *_):
        pass


def request(path):
    return urllib.request.urlopen(os.environ["URL"] + path, timeout=30)


def get(path):
    with request(path) as reply:
        return json.load(reply)


def start(feed_url):
    settings = {**os.environ, "FEED_URL": feed_url}
    server = subprocess.Popen([os.environ["PROGRAM"]], env=settings, stdout=subprocess.PIPE)
    assert server.stdout.readline(), "the server didn't start"
    return server


def wait_until_applied(seq):
    began = time.monotonic()
    while (status := get("/feed"))["applied_through"] < seq:
        assert time.monotonic() - began < 120, f"stuck at {status}"
        time.sleep(0.02)
    print(f"reached {seq} in {time.monotonic() - began:.1f} s")


def check_counts():
    retracted = {event["retracts"] for event in feed if event["type"] == "retraction"}
    expected = collections.Counter()
    for event in feed:
        if event["seq"] in retracted:
            continue
        if event["type"] == "goal":
            expected[event["match"], event["scorer"], "goals"] += 1
            expected[event["match"], event["assist"], "assists"] += 1
        elif name := {"pass": "passes", "shot": "shots"}.get(event["type"]):
            expected[event["match"], event["player"], name] += 1

    found = collections.Counter()
    for match in {match for match, _, _ in expected}:
        for line in get(f"/matches/{match}")["players"]:
            for name in ["goals", "assists", "shots", "passes"]:
                found[match, line["player"], name] = line[name]
    assert +found == expected and not -found, "the counts differ from a fresh count"


def hears_of_change(stream):
    return any(line == b"event: changed\n" for line in stream)


def check_dashboards():
    streams = [request("/matches/final/live") for _ in range(100)]
    assert all(hears_of_change(stream) for stream in streams)
    publish(type="goal", match="final", minute=3, scorer="p1", assist="p2")
    for stream in streams:
        assert hears_of_change(stream) and get("/matches/final")["players"][0]["goals"] == 1
        stream.close()


def check_largest_page():
    """One page has as many events as fit, last first, and each is by another player."""
    page, size = [], 100
    while size < LARGEST_PAGE_BYTES - 100:
        seq = len(feed) + len(page) + 1
        page.append({"seq": seq, "type": "pass", "match": "big", "minute": 1, "player": f"p{seq}"})
        size += len(json.dumps(page[-1])) + 2
    oversized_pages.append(page[::-1])
    wait_until_applied(page[-1]["seq"])
    assert len(get("/matches/big")["players"]) == len(page)


def main():
    publish_season()
    provider = http.server.ThreadingHTTPServer(("127.0.0.1", 0), Provider)
    provider.handle_error = lambda *_: None  # The kill cuts a call short.
    threading.Thread(target=provider.serve_forever, daemon=True).start()
    feed_url = f"http://127.0.0.1:{provider.server_port}"

    server = start(feed_url)
    try:
        wait_until_applied(EVENTS // 2)
        server.kill()
        server.wait()
        server = start(feed_url)
        wait_until_applied(EVENTS)
        check_dashboards()
        check_counts()
        check_largest_page()
        server.terminate()
        assert server.wait(30) == 0, "the server didn't stop cleanly"
    finally:
        server.kill()


main()
