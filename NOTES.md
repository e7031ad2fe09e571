# Notes

## Open questions about the spec
None.

## Rules that must always hold
1. Every statistic is what a fresh count of the match's unretracted events gives.
2. An event that arrives again changes nothing.
3. Nothing past a gap is counted until the gap is filled.
4. A gap is asked for until it's filled, even across a crash or an outage.
5. Nobody has played for longer than the match has run, or past their substitution off.
6. An open dashboard ends up showing the current numbers.
7. Every event that the provider can send by itself is counted in the end, once all before it have
   come. None is skipped or given up on because a page failed.
8. After the first minute of an outage, the live feed and a gap are each asked for at most every
   10 seconds, and dropped events every 30.
9. While the provider's calls are failing, `GET /feed` says so. It never shows the token, the
   provider's address or the text of its reply.
10. History never changes: once a request with `at` is answered 200, it gets that answer for good,
    whatever arrives later, and after a restart. So such a sheet has no `stale`.
11. A sheet at N is what a fresh count of events 1 to N gives, by all of the other rules.
12. Making the listed changes to the sheets at `since` gives exactly the players and `elapsed` of
    those at `at`.
13. A current sheet is stale exactly when `GET /feed` would show a gap or a failure.
14. An open dashboard ends up showing the right `stale`, even if no further event arrives.
15. While events that the provider has sent can't be saved, `GET /feed` says so, without naming a
    file or a folder, and every current sheet is stale.
16. A saved event with none missing before it is counted without waiting for the provider.
17. A call that the provider has told to wait isn't made again until the wait ends, unless the
    server restarts.
18. After its first minute, a broken event past a gap brings no more calls than the gap alone, and
    at most 20 lines of log a minute.

## Other rules that a user would notice
- The provider's API is as in README.md. The whole feed has one sequence, which starts at 1, so a
  gap holds up every match.
- The provider's numbers are trusted. An event that's numbered too high is held, and takes the place
  of the real one. Until then it shows as a gap, and real gaps take up to 10 seconds to fill.
- If two events arrive with one number, the first is kept, even if it's unreadable or held past a
  gap. So an unreadable event isn't asked for again.
- A retraction is final. Retracting it restores nothing, so the provider sends the event again under
  a new number if it was right after all.
- A goal isn't also a shot, so a provider that means both sends both.
- A player started unless a substitution brought them on, even if a lineup lists them. So a
  substitute has minutes from kick-off while their substitution is retracted, and so has one who's
  sent off from the bench.
- There's no sign-in, so anyone who can reach the server may read the statistics.
- An event that has a number but makes no sense, such as a goal with no scorer or a retraction of a
  later event, counts for nothing and holds nothing up. It's logged once, and listed by `GET /feed`
  until the provider retracts it. One with no usable number is skipped, and the first such on
  a page is logged, though only every 30 seconds while the same page is asked for.
- An event makes no sense if one of its ids isn't valid Unicode, or has U+FFFD, the character that
  stands for such text. Bytes that aren't UTF-8 do no harm in a field that isn't read.
- NaN and Infinity are read as null, and comments and trailing commas are skipped.
- If the live feed drops its latest events, they're found by a check that's made every 30 seconds.
  While its pages bring new events, it goes on to the next at once, or as soon as any gap is filled.
  If a call then fails, it's made again after a pause that doubles from half a second to 30.
- A page that's too slow, too large for the limit or for memory, cut off or not JSON is followed by
  one a quarter of its size, down to one event. In the first 20 seconds of a call's failures, that's
  asked for at once. Any other failure shrinks the page too, from the third in a row.
- Each page that's read doubles the size, up to 500. If even a page of one had failed, it goes
  straight back to 500.
- If a page fails where a smaller one from the same event has just been read, as when a broken event
  lies past a gap, it isn't asked for again at once. Pages from that event keep to the smaller size
  for 30 seconds, and those from any other aren't held back.
- An event that can't be had even alone is missing, and not unreadable. It holds up every match,
  and is asked for until it comes.
- A call to the live feed or for a gap that fails is made again within 10 seconds.
- If the provider refuses a call with Retry-After, that wait comes first, up to a day, whatever
  becomes of the refusal's body. It doesn't hold up the other of its two calls.
- `/events` gets one call at a time, so a new gap waits for a check that's under way.
- A failure's `since` is when the first of its tries ended. A page that was read is a success, even
  if it's empty, doesn't fill the gap or then can't be saved. A restart empties the list.
- A save that has taken 5 seconds counts as failing, though it goes on.
- Events that couldn't be saved aren't kept, but are read again. So `save` stays in `failures` until
  the provider has sent each of them again, even if the disk is mended sooner. If memory was full,
  it also stays until a page has nothing new, since a page may still fit now and then.
- `save` also shows while saved events whose turn has come can't be counted for the same causes.
- The provider's minutes are taken as given, so stoppage time counts only as far as they show it.
- Being sent off ends a player's minutes, as a substitution does.
- Only a player's first spell counts, so one who goes off and comes back on gains no more minutes.
  One who first comes on in the minute that they first go off started the match if an event at an
  earlier minute names them, and otherwise has played none.
- An event still counts if it's timed after its player went off.
- A player leaves the sheet once every event that names them is retracted. A match stays listed.
- An event is unreadable if its match's id has a control character, or is or has a `.` or `..` path
  segment. A `\` or a `;` ends a segment as a `/` does, since the routes refuse `a\..` and `a;.`.
- A saved event stays as it was read. So data from an earlier version may list a match that can't
  be fetched, or have an event that's unreadable for an empty `assist` or `on`.
- A match with no applied event is 404, but its stream can be opened ahead of kick-off.
- Changes that come close together may reach a dashboard as one event.
- Every open stream is told within 20 seconds when `stale` turns on or off, even one whose match is
  still 404. It isn't told when only the cause changes, as when a call fails during a gap.
- A warning that comes and goes between two of a stream's checks is announced only if a sheet or
  another stream saw it. The same goes for a short break in a warning.
- One address may have 100 streams open, and a further one gets 429.
- A point in the feed is written in digits alone, so an empty one, `+5` or `5.0` is 400. One with
  too many digits for any event is still a whole number, so it's 409.
- A sheet has no `since`, and ignores one, as it does any unknown parameter.
- An empty `player` names nobody, so it gets an empty list.
- A `from` that can't be read as a `next` gets the first page, as in `GET /matches`.
- An event's `retracted_by` is the first retraction of it, since a later one takes nothing out.
- A type that only moves the clock shows as `other` if its name is empty, is over 200 bytes or isn't
  valid Unicode. So does one that a version without history saved, even if it was still held.
