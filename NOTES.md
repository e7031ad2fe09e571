# Notes

## Open questions about the spec
None.

## Rules that must always hold
1. Every statistic is what a fresh count of the match's unretracted events gives. A sheet at N is
   such a count of events 1 to N.
2. An event that arrives again changes nothing.
3. Nothing past a gap is counted until the gap is filled.
4. A missing event is asked for until it comes, even across a crash or an outage, and is never
   skipped because a page failed. So every event that the provider can send by itself is counted in
   the end, once all before it have come.
5. A saved event with none missing before it is counted without waiting for the provider.
6. Nobody has played for longer than the match has run, or past their substitution off.
7. An open dashboard ends up showing the current numbers and the right `stale`, even if no further
   event arrives.
8. While the provider's calls are failing, or events that it has sent can't be saved, `GET /feed`
   says so. It never shows the token, the provider's address or reply, or a file or a folder.
9. A current sheet is stale exactly when `GET /feed` would show a gap or a failure.
10. History never changes: once a request with `at` is answered 200, it gets that answer for good,
    whatever arrives later, and after a restart.
11. Making the listed changes to the sheets at `since` gives exactly the players and `elapsed` of
    those at `at`.
12. If the provider refuses a call with Retry-After, that call isn't made again until the wait ends,
    up to a day, or the server restarts. That holds whatever becomes of the refusal's body, and
    doesn't hold up the other call.
13. Trouble that has lasted a minute brings no flood. In an outage, the live feed and a gap are each
    asked for at most every 10 seconds, and dropped events every 30. A broken event past a gap
    brings no more calls than the gap alone, and at most 20 lines of log a minute.

## Other rules that a user would notice
Reading events:
- The first event to arrive with a number is kept as it was read, even if it's unreadable, or is
  held because it's numbered too high. While such a number leaves a gap, real gaps take up to 10
  seconds to fill.
- An event that has a number but makes no sense, such as a goal with no scorer or a retraction of a
  later event, is unreadable. It counts for nothing, is logged once, and isn't asked for again.
- An event is also unreadable if an id isn't valid Unicode or has U+FFFD. In a match's id, a `\` or
  a `;` ends a path segment as a `/` does. Data from an earlier version may still list a match that
  can't be fetched, or have an event that's unreadable for an empty `assist` or `on`.
- An event with no usable number is skipped. The first on a page is logged, though only every 30
  seconds while the same page is asked for.
- NaN and Infinity are read as null, and comments and trailing commas are skipped. Bytes that aren't
  UTF-8 do no harm in a field that isn't read.

Counting:
- A retraction is final, so retracting it restores nothing. An event's `retracted_by` is the first
  retraction of it.
- A goal isn't also a shot.
- A player started unless a substitution brought them on, even if a lineup lists them. So a
  substitute has minutes from kick-off while their substitution is retracted, and so has one who's
  sent off from the bench.
- One who first comes on in the minute that they first go off has played no minutes, unless an event
  at an earlier minute names them. Then they started the match.
- The provider's minutes are taken as given. Stoppage time counts only as far as they show it, and
  an event counts even if it's timed after its player went off.
- A match stays listed when all of its events have been retracted.

Calling the provider:
- A call to the live feed or for a gap that fails is made again within 10 seconds.
- `/events` gets one call at a time, so a new gap waits for a check for dropped events.
- Once that check has found some, it goes on at once, or as soon as any gap is filled. If a call
  then fails, it's made again after a pause that doubles from half a second to 30.
- A page that's too slow, too large for the limit or for memory, cut off or not JSON is followed by
  one a quarter of its size. In the first 20 seconds of a call's failures, that's asked for at once.
  Once even a page of one has failed, the next success brings back full pages.

Failures:
- A failure's `since` is when the first of its tries ended. A page that was read is a success, even
  if it's empty, doesn't fill the gap or then can't be saved.
- `save` also shows once a save has taken 5 seconds, and while saved events whose turn has come
  can't be counted.
- Events that couldn't be saved aren't kept, so `save` stays until the provider has sent each again.
  If memory was full, it also stays until a page has nothing new.

Dashboards and requests:
- A match's stream can be opened while its sheet is still 404, and is told of `stale` like any
  other.
- Changes that come close together may reach a dashboard as one event. It isn't told when only the
  cause of `stale` changes, nor of a brief change of `stale` that no sheet or stream saw.
- One address may have 100 streams open, and a further one gets 429.
- A point in the feed is written in digits alone, so an empty one, `+5` or `5.0` is 400. One with
  too many digits for any event is 409.
- An empty `player` gets an empty list, and a `from` that can't be read gets the first page. An
  unknown parameter is ignored.
