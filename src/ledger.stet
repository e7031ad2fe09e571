// Every event that has arrived, how far they've been applied, and the totals that they come to.
// Only this module's functions can change them.
import json { Json }
import server/store
import ./counts { Counts, for_each_player }
import ./event { Event, MatchId, Minute, Play, PlayerId, Seq, max_seq }
import ./minutes { player_joining, player_leaving }
import ./soundness {
  brings_on, counted_play, has_held_event, has_same_events, is_elapsed_time, is_named_before,
  is_sound, keeps_retractions, lacks_next_event, names, revises_changes, takes_off,
}

pub type Status =
  | held  // It has arrived, and waits for the events before it.
  | applied
  | retracted(by: Seq)

pub data Entry { event: Event, status: Status }

// Returns the retraction that had taken this event out by a point in the feed, if any had.
pub fn Entry.retracted_by(self, at: Position) -> Seq? {
  if @status is :retracted(by) and by <= at { by } else { none }
}

pub data EntryIndexes {
  // These have the plays that were ever applied, for history.
  plays: store.Index<MatchId>,
  retractions: store.Index<(MatchId, Seq)>,  // by the retraction that took each one out

  // These only have events that are applied and not retracted.
  unreadable: store.Index<Seq>,
  clock: store.Index<(MatchId, Minute)>,
  named: store.Index<(MatchId, PlayerId)>,
  moves: store.Index<(MatchId, PlayerId)>,  // the plays that take a player on or off
}

pub EntryIndexes is store.Indexes<Seq, Entry> {
  fn add_keys(edit self, seq: Seq, entry: Entry) {
    if entry.event is :play(play) and entry.status is not :held {
      @plays.add(play.match_id)
      if entry.status is :retracted(by) { @retractions.add((play.match_id, by)) }
    }

    if entry.status is not :applied { return }
    if entry.event is :unreadable { @unreadable.add(seq) }
    :play(play) = entry.event else return
    @clock.add((play.match_id, play.minute))
    for_each_player(play.action, player => @named.add((play.match_id, player)))
    if player_leaving(play.action) is some(player) { @moves.add((play.match_id, player)) }
    if player_joining(play.action) is some(player) { @moves.add((play.match_id, player)) }
  }
}

pub fn Entry.indexed_play(self) -> Play {
  :play(play) = @event else panic("only plays are indexed by their match")
  play
}

// A number in the sequence, or 0 for the place before the first.
pub type Position = Int where 0 <= it <= max_seq

// The stretch of the feed after event `since`, up to and including event `at`.
pub data Span { since: Position, at: Position } where since <= at

pub type Ledger {
  pub readonly entries: store.Table<Seq, Entry, store.InMemory, EntryIndexes> = store.Table(),
  pub readonly applied_through: Position = 0,
  pub readonly counts: store.Table<(MatchId, PlayerId), Counts> = store.Table(),
  pub readonly revisions: store.Table<MatchId, Seq> = store.Table(),
}

pub Ledger is store.Tables

pub fn Ledger.new() -> Ledger { Ledger {} }

// The numbers from `from` to `to`, including both.
pub data Gap is Json { from: Seq, to: Seq }

// Holds an event until its turn. The first event to arrive with a number is the one that's kept.
pub fn Ledger.receive(edit self, seq: Seq, event: Event) {
  claim if is_sound(old self) { is_sound(self) }
  claim if is_sound(old self) { revises_changes(old self, self) }
  claim if is_sound(old self) { keeps_retractions(old self, self) }

  // A repeat changes nothing, and anything else is kept.
  claim if (old self).entries.row(seq) is none {
    @entries.row(seq) == Entry { event, status: :held }
  } else {
    identical(self, old self)
  }

  claim @entries.differs_only_at(old @entries, seq) and @applied_through == old @applied_through

  if not @entries.has(seq) { @entries.insert(seq, Entry { event, status: :held }) }
}

// Applies held events in order, until it comes to a gap or has applied `limit` of them.
pub fn Ledger.apply_ready(edit self, limit: Size) {
  claim if is_sound(old self) { is_sound(self) }
  claim if is_sound(old self) { revises_changes(old self, self) }
  claim if is_sound(old self) { keeps_retractions(old self, self) }
  claim has_same_events(old self, self) and @applied_through >= old @applied_through

  // It only stops early at a gap.
  claim @applied_through == old @applied_through + limit or lacks_next_event(self)

  for done in 0..limit {
    invariant @applied_through == old @applied_through + done

    if not @apply_next() { break }
  }
}

// Returns false if the next event hasn't arrived.
fn Ledger.apply_next(edit self) -> Bool {
  claim if is_sound(old self) { is_sound(self) }
  claim if is_sound(old self) { revises_changes(old self, self) }
  claim if is_sound(old self) { keeps_retractions(old self, self) }
  claim has_same_events(old self, self) and @applied_through >= old @applied_through
  claim if result { @applied_through == old @applied_through + 1 } else { lacks_next_event(self) }

  seq = Seq.of(@applied_through + 1) else return false
  entry = @entries.get(seq) else return false
  @entries.put(seq, Entry { ..entry, status: :applied })
  @applied_through = seq
  match entry.event {
    :play(play) => @count(play, 1)
    :retraction(target) => @retract(target, seq)
    :unreadable => {}
  }

  true
}

// An event is only taken back once. If it's itself a retraction, what it retracted stays retracted.
fn Ledger.retract(edit self, target: Seq, by: Seq) {
  if target >= by { return }
  entry = @entries.get(target) else panic("every earlier event has arrived")
  if entry.status is not :applied { return }
  @entries.put(target, Entry { ..entry, status: :retracted(by) })
  if entry.event is :play(play) { @count(play, -1) }
}

// Adds a play to its players' totals, with a `step` of 1, or takes it back, with -1.
fn Ledger.count(edit self, play: Play, step: Int) {
  for_each_player(play.action, player => @count_for(play, player, step))
  @revisions.put(play.match_id, @applied_through)
}

fn Ledger.count_for(edit self, play: Play, player: PlayerId, step: Int) {
  var totals = @counts.get((play.match_id, player)) else Counts {}
  totals.add(play.action, player, step)
  @counts.put((play.match_id, player), totals)
}

// Returns the number of the last applied event that concerned the match, or 0 if none has.
pub fn Ledger.revision(self, match_id: MatchId) -> Position { @revisions.get(match_id) else 0 }

// Returns what the match's revision was once event `at` had been applied.
pub fn Ledger.revision_at(self, match_id: MatchId, at: Position) -> Position {
  latest = @revision(match_id)
  if latest <= at { return latest }

  plays = @entries.all_with_key(it => it.plays, match_id).through(at)
  retracted = @entries.all_by(it => it.retractions).under(match_id).through((match_id, at))
  last_play = plays.reversed().limit(1).keys().first()
  last_retraction = retracted.reversed().limit(1).values().first()?.retracted_by(at)
  max(last_play else 0, last_retraction else 0)
}

// Returns the match's plays that counted at the end of the span, and not at its start.
pub fn Ledger.plays_gained(self, match_id: MatchId, span: Span) -> List<Play> {
  plays = @entries.all_with_key(it => it.plays, match_id).after(span.since).through(span.at)
  plays.values().filter(it => it.retracted_by(span.at) is none).map(it => it.indexed_play())
}

// Returns the match's plays that counted at the start of the span, and not at its end.
pub fn Ledger.plays_lost(self, match_id: MatchId, span: Span) -> List<Play> {
  retracted =
    @entries.all_by(it => it.retractions).after((match_id, span.since)).through((match_id, span.at))
  retracted.to_list().filter(it => it.0 <= span.since).map(it => it.1.indexed_play())
}

// Returns the number of the event that's due, if it has arrived.
pub fn Ledger.next_ready(self) -> Seq? {
  claim (result is none) == lacks_next_event(self)

  next = try Seq.of(@applied_through + 1)
  if @entries.has(next) { next } else { none }
}

// An event is due when it's the next to be applied.
pub fn Ledger.is_unsaved_or_due(self, seq: Seq) -> Bool {
  claim if @entries.row(seq) is none { result }

  not @entries.has(seq) or seq == @applied_through + 1
}

pub fn Ledger.unsaved_or_due(self, seqs: [Seq]) -> List<Seq> {
  seqs.filter(seq => @is_unsaved_or_due(seq))
}

pub fn Ledger.held_count(self) -> Int { @entries.size() - @applied_through }

// Whether any event has arrived and not yet been applied.
pub fn Ledger.holds_events(self) -> Bool {
  claim if is_sound(self) { result == has_held_event(self) }

  @entries.all().reversed().limit(1).keys().first() is some(last) and last > @applied_through
}

// A match has run until the latest minute of its counted plays.
pub fn Ledger.elapsed(self, match_id: MatchId) -> Minute {
  claim is_elapsed_time(self, match_id, result)

  latest = @entries.all_by(it => it.clock).under(match_id).reversed().limit(1).values()
  if latest.first() is some(entry) { entry.indexed_play().minute } else { 0 }
}

// Returns the latest minute of the counted plays up to event `through`, or 0 if there are none.
pub fn Ledger.latest_minute(self, match_id: MatchId, through: Position) -> Minute {
  // It's usually among the last few. This takes keys, since a loop would read each row it passed.
  seq = @latest_plays(match_id, 8).first_where(seq => seq <= through)
    else @latest_plays(match_id, max_seq).first_where(seq => seq <= through)
    else return 0
  entry = @entries.get(seq) else panic("an index only has saved rows")
  entry.indexed_play().minute
}

// Returns the numbers of the match's counted plays, from the latest minute back.
fn Ledger.latest_plays(self, match_id: MatchId, limit: Size) -> List<Seq> {
  @entries.all_by(it => it.clock).under(match_id).reversed().limit(limit).keys()
}

// Returns the counted plays that take a player on or off, up to event `through`.
pub fn Ledger.moves(
  self,
  match_id: MatchId,
  player: PlayerId,
  through: Position = max_seq,
) -> List<Play> {
  claim every seq: Seq {
    if seq <= through
        and counted_play(self, match_id, seq) is some(play)
        and (takes_off(play, player) or brings_on(play, player)) {
      result.has(play)
    }
  }

  claim every play in result {
    any seq: Seq { seq <= through and counted_play(self, match_id, seq) == play }
  }

  plays_through(@entries.all_with_key(it => it.moves, (match_id, player)).to_list(), through)
}

// Whether a counted play names the player before this minute.
pub fn Ledger.names_before(self, match_id: MatchId, player: PlayerId, minute: Minute) -> Bool {
  claim result == is_named_before(self, match_id, player, minute)

  @plays_by(match_id, player).any(play => play.minute < minute)
}

// Whether a counted play names the player, up to event `through`.
pub fn Ledger.has_play_by(self, match_id: MatchId, player: PlayerId, through: Position) -> Bool {
  named = @entries.all_with_key(it => it.named, (match_id, player)).through(through)
  not named.limit(1).keys().is_empty()
}

// Returns the counted plays that name a player, up to event `through`.
pub fn Ledger.plays_by(
  self,
  match_id: MatchId,
  player: PlayerId,
  through: Position = max_seq,
) -> List<Play> {
  claim every seq: Seq {
    if seq <= through
        and counted_play(self, match_id, seq) is some(play)
        and names(play.action, player) {
      result.has(play)
    }
  }

  claim every play in result {
    names(play.action, player)
      and any seq: Seq { seq <= through and counted_play(self, match_id, seq) == play }
  }

  plays_through(@entries.all_with_key(it => it.named, (match_id, player)).to_list(), through)
}

fn plays_through(rows: [(Seq, Entry)], through: Position) -> List<Play> {
  claim every (seq, entry) in rows {
    if seq <= through and entry.event is :play(play) { result.has(play) }
  }

  claim every play in result {
    any (seq, entry) in rows { seq <= through and entry.event == :play(play) }
  }

  var plays = List<Play>()
  for (seq, entry) in rows {
    if seq <= through { plays.push(entry.indexed_play()) }
  }

  plays
}

// Returns the numbers of the latest events that couldn't be read and haven't been retracted.
pub fn Ledger.unreadable(self, limit: Size) -> List<Seq> {
  @entries.all_by(it => it.unreadable).reversed().limit(limit).keys()
}

// Returns the missing numbers that stop the first held event from being applied.
pub fn Ledger.gap(self) -> Gap? {
  // A gap begins with the next event and ends before one that's here, and all of it is missing.
  claim if result is some(gap) {
    gap.from == @applied_through + 1
      and gap.from <= gap.to
      and @entries.row(gap.to + 1) is not none
      and every seq: Seq {
        if gap.from <= seq <= gap.to { @entries.row(seq) is none }
      }
  }

  // None is overlooked.
  claim if result is none and lacks_next_event(self) {
    every seq: Seq {
      if seq > @applied_through { @entries.row(seq) is none }
    }
  }

  next = try Seq.of(@applied_through + 1)
  first_held = try @entries.all().from(next).limit(1).keys().first()
  if first_held == next { none } else { Gap { from: next, to: first_held - 1 } }
}
