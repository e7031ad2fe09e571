# Reviews

## 2027-01-07, at cb99592
I found one bug. It makes numbers late, and loses nothing.

### Bug: events that the live feed dropped from its end are counted only 500 every 30 seconds
- **Input:** A new server, and a provider with 5,400 passes, which is three matches. `/live` has
  events 1 to 10, and answers `{"events":[]}` after those. `/events` has them all, and answers at
  once. No call fails. A live feed that has lost its backlog on a quiet day would be like this.
- **Right answer:** All 5,400 are counted within seconds of the first check, at 30 seconds.
  README.md says that the live feed may drop events, and that this check finds them. Rule 8 in
  NOTES.md only limits calls in an outage. The same feed is fully counted at 30.3 seconds if the
  provider is worse, and spoils every page of over 200 events.
- **What it did:** `applied_through` was 510 at 30 seconds, 1,010 at 60, and so on, and reached 5,400
  at 330. All that time `stale` was false, though the first check had come back full, and the first
  match's sheet was incomplete for two minutes. At that rate a season would take 11 hours.

### For the owner to decide
Each of these follows README.md or NOTES.md, and I saw each one. `stale` was false in 1 to 6.
1. **Should a sheet be stale when events can't be saved?** With writes refused by a limit on file
   size, a sheet stayed at 1 pass of 301 for the 45 seconds that I waited. `/feed` showed nothing
   wrong, `/healthz` was 200 and the stream was silent. Only the log told. It caught up once writes
   worked again.
2. **Should it be stale when events have no usable number?** The provider began to send `"seq":"2"`
   and so on, as text. Ten such events were skipped, and after 35 seconds `/feed` still had no gap,
   failure or unreadable event. If a provider changed its format like that, all counting would stop.
3. **Should it be stale while a backlog is read?** It was false with 534 of 20,000 events counted,
   20 seconds before the last. After a restart in an outage where calls hang, it was false for 5
   seconds.
4. **Should an unreadable retraction warn anyone who reads the sheet?** A goal by `bo`, a retraction
   with `"retracts"` as text, and the corrected goal by `cy` gave each of them a goal. Only `/feed`
   listed the retraction.
5. **Should a number that's used for two different events be reported?** A corner that was numbered
   three too high took the place of a later goal, which was never counted, listed or logged. A
   provider that started again from 1 after 50 events had its next 50 ignored. And one event
   numbered 1,000,000,000 left a gap that outlasted a restart, so every sheet was stale though it was
   up to date. Nothing that's documented clears that.
6. **Are these minutes acceptable?** A substitute who was sent off from the bench at minute 80 had
   80. One who went off at 10 and came back at 15 had 10 of the 90. One who came on at 80 had 90
   while that substitution was retracted. A corner timed at 900, after `full_time` at 90, gave a
   starter 900.

### What I tried, and found right
All of it was on the built server, with a provider on real sockets.
- 24 generated feeds of 300 events, with drops, tied minutes and kills, against a model of my own.
  It compared current and earlier sheets, changes, events and their pages, and asked for old answers
  again after later corrections and restarts.
- 47 odd match ids on every route, odd queries and methods, and odd JSON: deep nesting, huge
  numbers, repeated fields, bad bytes and an event of 8 MB.
- 100 dashboards through a gap, an outage, a flapping provider and a paused server. Each ended with
  the right `stale`, and was silent in between. No stream ended by itself.
- Retry-After as seconds, a date and nonsense, replies that drip or hang, and a live feed that drops
  up to half of 20,000 events.
- A second server on the same data and a damaged journal were refused. A journal that was cut short
  was made good from the provider.
- A season of 684,000 events was read in 13 seconds, restarted in 2, and answered history in about
  20 ms. Once nearly all of it had been retracted and sent again unchanged, `/changes` over those
  corrections took 2.3 seconds, and new events were still counted at once.

## 2027-01-07, at c0b796d
This looked where the review above didn't, and the code is the same. I found two bugs. Both need a
provider that's refusing calls, and neither loses anything.

### Bug: a wait that's given to `/events` holds up events that the live feed has already brought
- **Input:** A new server, and a provider with 1,800 passes by `al` in `m`. `/events` answers 429
  with `Retry-After: 3600`. `/live` sends each event only once, in pages of up to 500, and sends
  event 2 last, five seconds after the others. Until then `held` is 1,798, with a gap from 2 to 2.
- **Right answer:** `al` has 1,800 passes within seconds of event 2. Every event is saved by then, so
  nothing more is needed from the provider. README.md lets the live feed reorder events, and NOTES.md
  says that a wait doesn't hold up the other call. If `/events` is worse, and answers 503 with no
  Retry-After, all are counted in 3 seconds.
- **What it did:** It counted 501, and stayed there for the 5 minutes that I waited. `/feed` had
  `gap` null and `held` 1,299, and `stale` was true. One new pass on the live feed brought the count
  only to 1,001, so that pass wasn't counted either. A restart counted the rest at once.

### Bug: Retry-After is ignored if the refusal's body is cut off or stalls
- **Input:** The provider answers `/live` with 429, `Retry-After: 60` and a `Content-Length`, and
  closes the connection one byte before the end of the body. The status and headers all arrive.
- **Right answer:** No other call to `/live` for 60 seconds, as when the body is whole. NOTES.md says
  that if the provider refuses a call with Retry-After, that wait comes first.
- **What it did:** It made nine more calls in those 60 seconds, the first after 0.6, while `/feed`
  said "the provider answered with status 429". It made eight more for a gap, when `/events` refused
  in that way. A body that lacks its last chunk or stalls has the wait ignored too, as does a 503
  that's cut off.

### For the owner to decide
These go on from the six above.

7. **Should several gaps be asked for at once?** Each takes a call of its own, one after another, as
   SPEC.md can be read to ask. With a provider that takes 100 ms a call, and a live feed that never
   sends every tenth event, a backlog of 20,000 took 208 seconds, with `stale` true. That was 2,000
   calls to `/events`, and about 1,200 to `/live`, which is six a second where README.md says two. If
   the live feed sent only the very last event, it took under 5 seconds and 69 calls.
8. **Will dashboards be served from another address?** The server has no page of its own, and its
   reply to a request with another site's `Origin` had no `Access-Control-Allow-Origin`. So a
   dashboard in a browser needs a proxy in front of both, which README.md doesn't say.

Question 1 has two more ways to arise. Counting stopped, with `stale` false, `/feed` clean and
`/healthz` 200, when memory was full (at 501,000 events, with `STET_MEMORY=48M`), and when the data
folder was removed or swapped for a copy while the server ran.

### What I tried, and found right
All of it was on the built server, with a provider on real sockets.
- A season of 684,000 events with 20 analysts reading `/changes` beside 100 readers of sheets. Every
  reply was 200, and the slowest took 0.4 seconds. The season also loaded through 28 kills with no
  event lost or counted twice, in 128 MB, and with 100 streams open, of which none ended by itself.
- Data from the first version (e4a5403), with a gap still open. The gap was filled, and every earlier
  sheet and list of changes matched a new server's. That version refused newer data, and left it whole.
- 15 kills in a row during the call for one gap, and a shutdown during an hour's Retry-After.
- Retry-After with a whole body, on ten statuses from 400 to 504. Outages of 200 seconds during a
  gap, as 503s, HTML and closed connections, had each call made every 10 seconds after the first minute.
- 26 odd player ids as `player=`, and pages that end on odd or very long ids. The pages and their
  `next` stayed the same through retractions and a restart.
- 400 reloads of a dashboard, which used up none of its address's 100 streams, and a gap left open
  for four minutes, with no growth in the data folder or in memory.
- A live feed with only the latest 500 of 100,000 events, chunked replies, a byte-order mark, a
  `FEED_URL` with a path and a query, bad settings, `HOSTS`, and the largest minute that fits an Int.
  A redirect or an unasked-for gzip isn't read, and `failures` says so.
