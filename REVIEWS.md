# Reviews

## 2027-01-07, at cb99592
I found one bug. It makes numbers late, and loses nothing.

### Bug: events that the live feed dropped from its end are counted only 500 every 30 seconds
- **Input:** A new server, and a provider with 5,400 passes, which is three matches. `/live` has
  events 1 to 10, and answers `{"events":[]}` after those. `/events` has them all, and answers at
  once. No call fails. A live feed that has lost its backlog on a quiet day would be like this.
- **Right answer:** All 5,400 are counted within seconds of the first check, at 30 seconds.
  README.md says that the live feed may drop events, and that this check finds them. Rule 8 in
  NOTES.md only limits calls in an outage. The same feed is fully counted at 30.3 seconds if the
  provider is worse, and spoils every page of over 200 events.
- **What it did:** `applied_through` was 510 at 30 seconds, 1,010 at 60, and so on, and reached 5,400
  at 330. All that time `stale` was false, though the first check had come back full, and the first
  match's sheet was incomplete for two minutes. At that rate a season would take 11 hours.

### For the owner to decide
Each of these follows README.md or NOTES.md, and I saw each one. `stale` was false in 1 to 6.
1. **Should a sheet be stale when events can't be saved?** With writes refused by a limit on file
   size, a sheet stayed at 1 pass of 301 for the 45 seconds that I waited. `/feed` showed nothing
   wrong, `/healthz` was 200 and the stream was silent. Only the log told. It caught up once writes
   worked again.
2. **Should it be stale when events have no usable number?** The provider began to send `"seq":"2"`
   and so on, as text. Ten such events were skipped, and after 35 seconds `/feed` still had no gap,
   failure or unreadable event. If a provider changed its format like that, all counting would stop.
3. **Should it be stale while a backlog is read?** It was false with 534 of 20,000 events counted,
   20 seconds before the last. After a restart in an outage where calls hang, it was false for 5
   seconds.
4. **Should an unreadable retraction warn anyone who reads the sheet?** A goal by `bo`, a retraction
   with `"retracts"` as text, and the corrected goal by `cy` gave each of them a goal. Only `/feed`
   listed the retraction.
5. **Should a number that's used for two different events be reported?** A corner that was numbered
   three too high took the place of a later goal, which was never counted, listed or logged. A
   provider that started again from 1 after 50 events had its next 50 ignored. And one event
   numbered 1,000,000,000 left a gap that outlasted a restart, so every sheet was stale though it was
   up to date. Nothing that's documented clears that.
6. **Are these minutes acceptable?** A substitute who was sent off from the bench at minute 80 had
   80. One who went off at 10 and came back at 15 had 10 of the 90. One who came on at 80 had 90
   while that substitution was retracted. A corner timed at 900, after `full_time` at 90, gave a
   starter 900.

### What I tried, and found right
All of it was on the built server, with a provider on real sockets.
- 24 generated feeds of 300 events, with drops, tied minutes and kills, against a model of my own.
  It compared current and earlier sheets, changes, events and their pages, and asked for old answers
  again after later corrections and restarts.
- 47 odd match ids on every route, odd queries and methods, and odd JSON: deep nesting, huge
  numbers, repeated fields, bad bytes and an event of 8 MB.
- 100 dashboards through a gap, an outage, a flapping provider and a paused server. Each ended with
  the right `stale`, and was silent in between. No stream ended by itself.
- Retry-After as seconds, a date and nonsense, replies that drip or hang, and a live feed that drops
  up to half of 20,000 events.
- A second server on the same data and a damaged journal were refused. A journal that was cut short
  was made good from the provider.
- A season of 684,000 events was read in 13 seconds, restarted in 2, and answered history in about
  20 ms. Once nearly all of it had been retracted and sent again unchanged, `/changes` over those
  corrections took 2.3 seconds, and new events were still counted at once.
