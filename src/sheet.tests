import ./event { Action, Event, Foul, Goal, Play, Solo, Substitution }

fn at(minute: Int, action: Action, match_id: MatchId = "derby") -> Event {
  :play(Play { match_id, minute, action })
}

fn pass(player: Str) -> Action { :pass(Solo { player }) }
fn shot(player: Str) -> Action { :shot(Solo { player }) }
fn goal(scorer: Str, assist: PlayerId? = none) -> Action { :goal(Goal { scorer, assist }) }

// Returns the derby's sheet after these events, which are numbered from 1.
fn sheet_after(events: [Event]) -> Sheet {
  var ledger = Ledger.new()
  for index, event in events { ledger.receive(index + 1, event) }
  ledger.apply_ready(events.size)
  sheet_for(ledger, "derby")
}

// Each player's goals, assists, shots and passes.
fn totals(events: [Event]) -> List<Text> {
  sheet_after(events).players
    .map(it => "{it.player} {it.goals} {it.assists} {it.shots} {it.passes}")
}

test "each play counts for the players that it names" {
  events = [at(1, pass("bo")), at(1, pass("bo")), at(2, shot("ann")), at(2, goal("ann", "cy"))]
  expect totals(events) == ["ann 1 0 1 0", "bo 0 0 0 2", "cy 0 1 0 0"]
}

test "a goal that names one player twice counts once as each" {
  expect totals([at(2, goal("ann", "ann"))]) == ["ann 1 1 0 0"]
}

test "matches are counted apart" {
  events = [at(1, pass("ann")), at(1, pass("ann"), "derby 2"), at(1, pass("bo"), "cup")]
  expect totals(events) == ["ann 0 0 0 1"] and sheet_after(events).revision == 1
}

test "a goal is credited to a different scorer" {
  events = [at(9, goal("ann", "cy")), :retraction(1), at(9, goal("bo", "cy"))]
  expect totals(events) == ["bo 1 0 0 0", "cy 0 1 0 0"]
}

test "an assist is removed" {
  events = [at(8, pass("cy")), at(9, goal("ann", "cy")), :retraction(2), at(9, goal("ann"))]
  expect totals(events) == ["ann 1 0 0 0", "cy 0 0 0 1"]
}

test "an event that's retracted twice is taken back once" {
  events = [at(1, pass("ann")), at(2, pass("ann")), :retraction(1), :retraction(1)]
  expect totals(events) == ["ann 0 0 0 1"]
}

test "retracting a retraction brings nothing back" {
  expect totals([at(9, goal("ann")), :retraction(1), :retraction(2)]).is_empty()
}

test "a retraction can't reach a later event" {
  expect totals([:retraction(2), at(9, goal("ann"))]) == ["ann 1 0 0 0"]
}

fn substitution(off: Str, on: Str) -> Action { :substitution(Substitution { off, on }) }

fn minutes_after(events: [Event]) -> List<Text> {
  sheet_after(events).players.map(it => "{it.player} {it.minutes}")
}

test "minutes run from kick-off or coming on, until going off or the latest play" {
  events = [
    at(0, :lineup(Solo { player: "al" })),
    at(60, substitution("bo", "cy")),
    at(70, :foul(Foul { player: "di", sent_off: true })),
    at(75, :foul(Foul { player: "al" })),
    at(80, substitution("cy", "ed")),
    at(93, :other),
    at(120, :other, "derby 2"),
    at(85, pass("bo")),  // This is out of order, and by a player who has gone off.
  ]

  expect minutes_after(events) == ["al 93", "bo 60", "cy 20", "di 70", "ed 13"]
}

test "a corrected substitution moves both players' minutes" {
  events = [at(60, substitution("al", "bo")), at(90, :other), :retraction(1)]
  expect minutes_after(events).is_empty()
  expect minutes_after(events + [at(65, substitution("al", "bo"))]) == ["al 65", "bo 25"]
}

test "retracting the latest play winds the clock back" {
  events = [at(10, pass("al")), at(110, pass("al")), :retraction(2)]
  expect sheet_after(events).elapsed == 10 and minutes_after(events) == ["al 10"]
}

test "only a player's first spell counts" {
  events = [at(30, substitution("al", "bo")), at(50, substitution("bo", "al")), at(90, :other)]
  expect minutes_after(events) == ["al 30", "bo 20"]
}

test "a player who comes on and goes off in the same minute has played none" {
  expect minutes_after([at(30, substitution("al", "al")), at(90, :other)]) == ["al 0"]
}

test "a starter who goes off and comes straight back on keeps their minutes" {
  earlier = each(at(0, :lineup(Solo { player: "al" })), at(59, goal("cy", "al")))
  events = [earlier, at(60, substitution("al", "bo")), at(60, substitution("bo", "al"))]
  expect minutes_after(events + [at(90, :other)])[..2] == ["al 60", "bo 0"]
}

test "a substitute who goes straight off has played none, though a correction comes last" {
  events = [
    at(89, substitution("al", "bo")),
    at(89, pass("bo")),
    at(89, :foul(Foul { player: "bo", sent_off: true })),
    :retraction(1),
    at(89, substitution("cy", "bo")),
  ]

  expect minutes_after(events) == ["bo 0", "cy 89"]
}

test "a substitute who has just come on has played none, though a pass is timed too early" {
  expect minutes_after([at(60, substitution("al", "bo")), at(59, pass("bo"))]) == ["al 60", "bo 0"]
}
