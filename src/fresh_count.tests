// Compares the sheets with a fresh count that's written from the spec, and calls none of the code.
import maps
import ./event { Action, Event, Foul, Goal, Marker, Play, Solo, Substitution }
import ./ledger { Ledger }
import ./sheet { Line, Sheet, sheet_for }

// There are few of each, so that generated events often overlap.
pub type Fixture = cup | derby
pub type Player = al | bo | cy
pub type Number = Int where 1 <= it <= 30
pub type Time = Int where 0 <= it <= 9

pub type Deed = pass | shot | goal | foul | red_card | substitution | lineup | corner | other
pub type Happening = play(Fixture, Time, Deed, Player, Player?) | retraction(Number) | unreadable

// An event arrives with the first number that's missing, or with any, which may be a repeat.
pub type Arrival = in_turn(Happening) | numbered(Number, Happening)

pub fn Happening.event(self) -> Event {
  match self {
    :play(fixture, minute, deed, first, second) => {
      :play(Play { match_id: fixture.name, minute, action: deed.action(first.name, second?.name) })
    }
    :retraction(target) => :retraction(target)
    :unreadable => :unreadable
  }
}

fn Deed.action(self, player: Str, other: Str?) -> Action {
  match self {
    :pass => :pass(Solo { player })
    :shot => :shot(Solo { player })
    :goal => :goal(Goal { scorer: player, assist: other })
    :foul => :foul(Foul { player })
    :red_card => :foul(Foul { player, sent_off: true })
    :substitution => :substitution(Substitution { off: player, on: other })
    :lineup => :lineup(Solo { player })
    :corner => :marker(Marker { name: "corner" })
    :other => :other
  }
}

pub data Fact { minute: Int, deed: Deed, first: Player, second: Player? }

pub fn first_missing(arrived: Map<Int, Happening>) -> Int {
  var seq = 1
  while arrived.has(seq) { seq += 1 }
  seq
}

pub fn Arrival.after(self, arrived: Map<Int, Happening>) -> (Int, Happening) {
  match self {
    :in_turn(it) => (first_missing(arrived), it)
    :numbered(number, it) => (Int(number), it)
  }
}

// Returns a match's plays that come before the first gap, and that nothing before it retracts.
pub fn unretracted(arrived: Map<Int, Happening>, fixture: Fixture) -> Map<Int, Fact> {
  gap = first_missing(arrived)
  var facts = Map<Int, Fact>()
  for seq, happening in arrived {
    :play(played_in, minute, deed, first, second) = happening else continue
    is_retracted =
      arrived.any((later, it) => seq < later < gap and it is :retraction(n) and n == seq)
    if played_in == fixture and seq < gap and not is_retracted {
      facts[seq] = Fact { minute, deed, first, second }
    }
  }

  facts
}

pub fn Fact.names(self, player: Player) -> Bool {
  (@deed is not :corner | :other and @first == player)
    or (@deed is :goal | :substitution and @second == player)
}

fn count(facts: Map<Int, Fact>, test: fn(Fact) -> Bool) -> Int { Int(maps.count(facts, test)) }

// Plays the match through a minute at a time.
fn minutes(facts: Map<Int, Fact>, player: Player, elapsed: Int) -> Int {
  var played = 0, has_come_on = false, has_taken_part = false
  for minute in 0..=elapsed {
    now = facts.values().filter(it => it.minute == minute)
    goes_off = now.any(it => it.deed is :substitution | :red_card and it.first == player)
    if goes_off and has_taken_part { break }
    if not has_come_on and now.any(it => it.deed is :substitution and it.second == player) {
      has_come_on = true
      played = 0  // So they didn't start after all.
    }

    if goes_off or minute == elapsed { break }
    if now.any(it => it.names(player)) { has_taken_part = true }
    played += 1
  }

  played
}

pub fn expect_fresh_count(sheet: Sheet, facts: Map<Int, Fact>) {
  elapsed = facts.values().map(it => it.minute).max() else 0
  expect sheet.elapsed == elapsed
  expect sheet.players
    == Player.all.filter(player => facts.any((_, it) => it.names(player))).map(player => Line {
      player: player.name,
      goals: count(facts, it => it.deed is :goal and it.first == player),
      assists: count(facts, it => it.deed is :goal and it.second == player),
      shots: count(facts, it => it.deed is :shot and it.first == player),
      passes: count(facts, it => it.deed is :pass and it.first == player),
      minutes: minutes(facts, player, elapsed),
    })
}

test "however events arrive, each sheet is a fresh count" (arrivals: List<Arrival>) {
  var ledger = Ledger.new(), arrived = Map<Int, Happening>()
  for arrival in arrivals {
    (seq, happening) = arrival.after(arrived)
    earlier = Fixture.all.map(fixture => sheet_for(ledger, fixture.name))
    if not arrived.has(seq) { arrived[seq] = happening }
    ledger.receive(seq, happening.event())
    ledger.apply_ready(arrived.size)

    for index, fixture in Fixture.all {
      sheet = sheet_for(ledger, fixture.name)
      expect_fresh_count(sheet, unretracted(arrived, fixture))

      // Dashboards rely on this to hear of every change.
      expect sheet == earlier[index] or sheet.revision > earlier[index].revision
    }
  }
}
