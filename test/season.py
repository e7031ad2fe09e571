#!/usr/bin/env python3
"""Runs the built server against a provider on real sockets, with a club's season of events.

EVENTS sets how many there are. The live feed drops and repeats some, the server is killed on the
way, and every match's sheet is then compared with a fresh count.
"""
import collections
import http.server
import json
import os
import random
import subprocess
import threading
import time
import urllib.parse
import urllib.request

EVENTS = int(os.environ.get("EVENTS", 120_000))
EVENTS_PER_MATCH = 2_000
LARGEST_PAGE_BYTES = 16 << 20
WEIGHTS = {"pass": 90, "shot": 3, "foul": 3, "goal": 1, "substitution": 0.5, "retraction": 3}
ROLES = ["player", "scorer", "assist", "off", "on"]  # the fields that name a player

feed = []  # Event n is at n - 1.
dropped = set()
oversized_pages = []  # The live feed sends each of these once, whatever it was asked for.


def publish(**event):
    feed.append({**event, "seq": len(feed) + 1})


def publish_season():
    rng = random.Random(1)
    while len(feed) < EVENTS:
        match, step = divmod(len(feed), EVENTS_PER_MATCH)
        where = {"match": f"m{match}", "minute": step * 95 // EVENTS_PER_MATCH}
        first, second = (f"p{n}" for n in rng.sample(range(22), 2))
        [kind] = rng.choices(list(WEIGHTS), list(WEIGHTS.values()))
        if kind == "retraction" and feed:
            publish(type=kind, retracts=rng.randint(1, len(feed)))
        elif kind == "goal":
            publish(type=kind, scorer=first, assist=second, **where)
        elif kind == "substitution":
            off, on = (f"p{n}" for n in rng.sample(range(30), 2))
            publish(type=kind, off=off, on=on, **where)
        elif kind == "foul":
            publish(type=kind, player=first, sent_off=rng.random() < 0.05, **where)
        else:
            publish(type=kind, player=first, **where)

    # A third of the substitutions and sendings off were wrong, and half of those are corrected.
    for move in [event for event in feed if player_leaving(event)]:
        if rng.random() < 1 / 3:
            publish(type="retraction", retracts=move["seq"])
            if rng.random() < 1 / 2:
                publish(**{**move, "minute": rng.randrange(95)})
    dropped.update(rng.sample(range(1, len(feed)), EVENTS // 1000))


def player_leaving(event):
    return event["player"] if event.get("sent_off") else event.get("off")


class Provider(http.server.BaseHTTPRequestHandler):
    protocol_version = "HTTP/1.1"
    disable_nagle_algorithm = True

    def do_GET(self):
        url = urllib.parse.urlparse(self.path)
        query = {name: int(value) for name, value in urllib.parse.parse_qsl(url.query)}
        if url.path == "/events":
            events = feed[query["from"] - 1 : query["to"]]
        elif oversized_pages:
            events = oversized_pages.pop()
        else:
            page = feed[max(query["after"] - 5, 0) : query["after"] + query["limit"] - 5]
            events = [event for event in reversed(page) if event["seq"] not in dropped]
        body = json.dumps({"events": events}).encode()
        self.send_response(200)
        self.send_header("content-length", str(len(body)))
        self.end_headers()
        self.wfile.write(body)

    def log_message(self, *_):
        pass


def start_provider():
    provider = http.server.ThreadingHTTPServer(("127.0.0.1", 0), Provider)
    provider.handle_error = lambda *_: None  # A kill cuts a call short.
    threading.Thread(target=provider.serve_forever, daemon=True).start()
    return f"http://127.0.0.1:{provider.server_port}"


def request(path):
    return urllib.request.urlopen(os.environ["URL"] + path, timeout=30)


def get(path):
    with request(path) as reply:
        return json.load(reply)


def current_sheet(match):
    """It leaves out the warning, which an earlier sheet doesn't have."""
    sheet = get(f"/matches/{match}")
    del sheet["stale"]
    return sheet


def start(feed_url, **more_settings):
    settings = {**os.environ, "FEED_URL": feed_url, **more_settings}
    server = subprocess.Popen([os.environ["PROGRAM"]], env=settings, stdout=subprocess.PIPE)
    assert server.stdout.readline(), "the server didn't start"
    return server


def wait_until_applied(seq, seconds=120):
    began = time.monotonic()
    while (status := get("/feed"))["applied_through"] < seq:
        assert time.monotonic() - began < seconds, f"stuck at {status}"
        time.sleep(0.02)
    print(f"reached {seq} in {time.monotonic() - began:.1f} s")


def minutes_played(moves, player, first_named, elapsed):
    """Plays the match through a minute at a time, until the player first goes off."""
    played, has_come_on = 0, False
    for minute in range(elapsed + 1):
        now = [move for move in moves if move["minute"] == minute]
        goes_off = any(player_leaving(move) == player for move in now)
        if goes_off and first_named < minute:
            return played
        if not has_come_on and any(move.get("on") == player for move in now):
            played, has_come_on = 0, True
        if minute == elapsed or goes_off:
            return played
        played += 1


def fresh_count(plays, elapsed):
    roles = collections.Counter(
        (play["type"], role, play[role]) for play in plays for role in ROLES if role in play
    )
    moves = [play for play in plays if player_leaving(play)]
    latest_first = sorted(plays, key=lambda play: -play["minute"])
    first_named = {
        play[role]: play["minute"] for play in latest_first for role in ROLES if role in play
    }
    return [
        {
            "player": player,
            "goals": roles["goal", "scorer", player],
            "assists": roles["goal", "assist", player],
            "shots": roles["shot", "player", player],
            "passes": roles["pass", "player", player],
            "minutes": minutes_played(moves, player, first_named[player], elapsed),
        }
        for player in sorted({player for _, _, player in roles})
    ]


def fresh_sheets(events):
    """Each match's elapsed time and players."""
    retracted = {event["retracts"] for event in events if event["type"] == "retraction"}
    matches = collections.defaultdict(list)
    for event in events:
        if "match" in event and event["seq"] not in retracted:
            matches[event["match"]].append(event)

    sheets = {}
    for match, plays in matches.items():
        elapsed = max(play["minute"] for play in plays)
        sheets[match] = (elapsed, fresh_count(plays, elapsed))
    return sheets


def check_sheets(sheets, query=""):
    for match, (elapsed, expected) in sheets.items():
        sheet = get(f"/matches/{match}{query}")
        assert sheet["elapsed"] == elapsed, f"{match} has run {elapsed} minutes: {sheet}"
        assert sheet["players"] == expected, f"{match} should have {expected}: {sheet}"


def make_changes(sheets, since, at):
    cursor = ""
    while cursor is not None:
        page = get(f"/changes?since={since}&at={at}&from={cursor}")
        for change in page["matches"]:
            was = elapsed, players = sheets.get(change["match"], (0, []))
            assert change["elapsed"]["before"] == elapsed
            lines = {line["player"]: line for line in players}
            for line in change["players"]:
                assert lines.get(line["player"]) == line["before"] != line["after"]
                lines[line["player"]] = line["after"]
            players = [lines[player] for player in sorted(lines) if lines[player]]
            sheets[change["match"]] = (change["elapsed"]["after"], players)
            assert sheets[change["match"]] != was
        cursor = page["next"]


def check_history():
    """The sheets at each point are a fresh count, and the changes lead from one to the next."""
    sheets, since = {}, 0
    for at in [EVENTS // 7, EVENTS - 100, EVENTS, len(feed)]:
        expected = fresh_sheets(feed[:at])
        check_sheets(expected, f"?at={at}")
        make_changes(sheets, since, at)
        assert sheets == expected, f"the changes from {since} to {at} lead elsewhere"
        since = at


def hears_of_change(stream):
    return any(line == b"event: changed\n" for line in stream)


def check_dashboards():
    streams = [request("/matches/final/live") for _ in range(100)]
    assert all(hears_of_change(stream) for stream in streams)
    publish(type="goal", match="final", minute=3, scorer="p1", assist="p2")
    for stream in streams:
        assert hears_of_change(stream) and get("/matches/final")["players"][0]["goals"] == 1
        stream.close()


def check_warning():
    """Dashboards on a finished match hear of a gap in another, and of its end."""
    streams = [request("/matches/m0/live") for _ in range(50)]
    assert all(hears_of_change(stream) for stream in streams)
    sheet = get("/matches/m0")

    def expect_told(stale):
        began = time.monotonic()
        for stream in streams:
            assert hears_of_change(stream) and get("/matches/m0") == {**sheet, "stale": stale}
        assert time.monotonic() - began < 20

    event = {"type": "pass", "match": "final", "minute": 4, "player": "p1"}
    oversized_pages.append([{**event, "seq": len(feed) + 2}])
    expect_told(stale=True)
    publish(**event)
    publish(**event)
    expect_told(stale=False)
    for stream in streams:
        stream.close()


def check_many_returns():
    """Each player goes off and comes straight back on, so the sheet looks for an earlier play."""
    players = [f"p{n}" for n in range(10_000)]
    for player in players:
        publish(type="lineup", match="rolling", minute=0, player=player)
        publish(type="substitution", match="rolling", minute=60, off=player, on=player)
    wait_until_applied(len(feed))
    assert [line["minutes"] for line in get("/matches/rolling")["players"]] == [60] * len(players)
    assert get(f"/matches/rolling?at={len(feed)}") == current_sheet("rolling")


def check_bulky_backlog():
    """A full page of these is over the limit, so they have to be read in smaller ones."""
    bulky = {"type": "pass", "match": "bulky", "minute": 1, "player": "p1", "note": "x" * 40_000}
    feed.extend([{**bulky, "seq": len(feed) + n} for n in range(1, 1_201)])
    wait_until_applied(len(feed))
    assert get("/matches/bulky")["players"][0]["passes"] == 1_200


def check_largest_page():
    """One page has as many events as fit, last first, and each is by another player."""
    page, size = [], 100
    while size < LARGEST_PAGE_BYTES - 100:
        seq = len(feed) + len(page) + 1
        page.append({"seq": seq, "type": "pass", "match": "big", "minute": 1, "player": f"p{seq}"})
        size += len(json.dumps(page[-1])) + 2
    oversized_pages.append(page[::-1])
    wait_until_applied(page[-1]["seq"])
    assert len(get("/matches/big")["players"]) == len(page)

    first, last = page[0]["seq"], page[-1]["seq"]
    assert len(get(f"/matches/big?at={first}")["players"]) == 1
    assert len(get(f"/matches/big?at={last - 1}")["players"]) == len(page) - 1
    assert len(get(f"/changes?since={first}")["matches"][0]["players"]) == len(page) - 1
    [event] = get(f"/matches/big/events?player=p{last}")["events"]
    assert event["seq"] == last


def main():
    publish_season()
    feed_url = start_provider()
    server = start(feed_url)
    try:
        wait_until_applied(EVENTS // 2)
        server.kill()
        server.wait()
        server = start(feed_url)
        wait_until_applied(len(feed))
        check_dashboards()
        check_sheets(fresh_sheets(feed))
        check_history()
        check_warning()
        check_many_returns()
        check_bulky_backlog()
        check_largest_page()
        server.terminate()
        assert server.wait(30) == 0, "the server didn't stop cleanly"
    finally:
        server.kill()


if __name__ == "__main__":
    main()
