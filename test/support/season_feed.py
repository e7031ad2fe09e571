"""Generates a club's season of events. EVENTS sets how many there are."""
import os
import random

from .model import player_leaving
from .provider import dropped, feed, publish

EVENTS = int(os.environ.get("EVENTS", 120_000))
EVENTS_PER_MATCH = 2_000
WEIGHTS = {"pass": 90, "shot": 3, "foul": 3, "goal": 1, "substitution": 0.5, "retraction": 3}


def publish_season():
    rng = random.Random(1)
    while len(feed) < EVENTS:
        match, step = divmod(len(feed), EVENTS_PER_MATCH)
        where = {"match": f"m{match}", "minute": step * 95 // EVENTS_PER_MATCH}
        first, second = (f"p{n}" for n in rng.sample(range(22), 2))
        [kind] = rng.choices(list(WEIGHTS), list(WEIGHTS.values()))
        if kind == "retraction" and feed:
            publish(type=kind, retracts=rng.randint(1, len(feed)))
        elif kind == "goal":
            publish(type=kind, scorer=first, assist=second, **where)
        elif kind == "substitution":
            off, on = (f"p{n}" for n in rng.sample(range(30), 2))
            publish(type=kind, off=off, on=on, **where)
        elif kind == "foul":
            publish(type=kind, player=first, sent_off=rng.random() < 0.05, **where)
        else:
            publish(type=kind, player=first, **where)

    # A third of the substitutions and sendings off were wrong, and half of those are corrected.
    for move in [event for event in feed if player_leaving(event)]:
        if rng.random() < 1 / 3:
            publish(type="retraction", retracts=move["seq"])
            if rng.random() < 1 / 2:
                publish(**{**move, "minute": rng.randrange(95)})
    dropped.update(rng.sample(range(1, len(feed)), EVENTS // 1000))
