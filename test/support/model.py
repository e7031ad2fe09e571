"""Counts a feed afresh, going by the spec alone."""
import collections

ROLES = ["player", "scorer", "assist", "off", "on"]  # the fields that name a player


def player_leaving(event):
    return event["player"] if event.get("sent_off") else event.get("off")


def minutes_played(moves, player, first_named, elapsed):
    """Plays the match through a minute at a time, until the player first goes off."""
    played, has_come_on = 0, False
    for minute in range(elapsed + 1):
        now = [move for move in moves if move["minute"] == minute]
        goes_off = any(player_leaving(move) == player for move in now)
        if goes_off and first_named < minute:
            return played
        if not has_come_on and any(move.get("on") == player for move in now):
            played, has_come_on = 0, True
        if minute == elapsed or goes_off:
            return played
        played += 1


def fresh_count(plays, elapsed):
    roles = collections.Counter(
        (play["type"], role, play[role]) for play in plays for role in ROLES if role in play
    )
    moves = [play for play in plays if player_leaving(play)]
    latest_first = sorted(plays, key=lambda play: -play["minute"])
    first_named = {
        play[role]: play["minute"] for play in latest_first for role in ROLES if role in play
    }
    return [
        {
            "player": player,
            "goals": roles["goal", "scorer", player],
            "assists": roles["goal", "assist", player],
            "shots": roles["shot", "player", player],
            "passes": roles["pass", "player", player],
            "minutes": minutes_played(moves, player, first_named[player], elapsed),
        }
        for player in sorted({player for _, _, player in roles})
    ]


def fresh_sheets(events):
    """Each match's elapsed time and players."""
    retracted = {event["retracts"] for event in events if event["type"] == "retraction"}
    matches = collections.defaultdict(list)
    for event in events:
        if "match" in event and event["seq"] not in retracted:
            matches[event["match"]].append(event)

    sheets = {}
    for match, plays in matches.items():
        elapsed = max(play["minute"] for play in plays)
        sheets[match] = (elapsed, fresh_count(plays, elapsed))
    return sheets
