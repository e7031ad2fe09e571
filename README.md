# Match event correction ingester

An HTTP service that reads a provider's feed of football events, and keeps each player's goals,
assists, shots, passes and minutes for each match. It takes retracted events out again, asks the
provider for any that went missing, and tells open dashboards when the numbers change. It can show
any earlier sheet, what has changed since, and why.

## Running it
Build it with `stet build`. This tries it with a file in place of the provider:

    mkdir -p tmp/feed
    echo '{"events": [
      {"seq": 1, "type": "goal", "match": "derby", "minute": 9, "scorer": "bo", "assist": "al"},
      {"seq": 2, "type": "retraction", "retracts": 1},
      {"seq": 3, "type": "goal", "match": "derby", "minute": 9, "scorer": "cy"}
    ]}' > tmp/feed/live
    python3 -m http.server 9000 --bind 127.0.0.1 --directory tmp/feed &
    FEED_URL=http://127.0.0.1:9000 tmp/main &
    sleep 3
    curl 127.0.0.1:8080/matches/derby

It prints:

    {"match":"derby","revision":3,"elapsed":9,"players":[{"player":"cy","goals":1,"assists":0,"shots":0,"passes":0,"minutes":9}],"stale":false}

| Setting | Meaning |
|-|-|
| `FEED_URL` | The provider's address. Required |
| `FEED_TOKEN` | A bearer token for the provider, if it needs one |
| `DATA` | The folder for the saved events, `data` by default. They're all kept in memory too |
| `HOST`, `PORT`, `HOSTS` | Where it listens, 127.0.0.1:8080 by default, and the names that it answers to |

## Routes
There's no sign-in, so anyone who can reach the server can read everything. No route writes.

| Route | Reply |
|-|-|
| `GET /matches/ID` | The match's sheet, as above. `revision` is the last event that concerned it, `elapsed` is its latest minute, and `stale` warns that its numbers may be behind |
| `GET /matches/ID?at=N` | The whole sheet as it stood at N. It has no `stale`, since this answer never changes |
| `GET /changes?since=A&at=B` | The matches whose `elapsed` or lines differ between A and B, with just those lines. They're in order of id, up to 50 to a page |
| `GET /matches/ID/events?since=A&at=B&player=P` | The match's events that were applied or retracted after A and by B, in order, up to 500 to a page. `player` is optional, and keeps those that name P |
| `GET /matches/ID/live` | Server-sent events named `changed`, one at once, one at each new revision, and one within 20 seconds of `stale` turning on or off. A dashboard reads the sheet again at each, and opens the stream again if it ends |
| `GET /matches` | Up to 200 ids in `matches`. Pass `next` as `?from=` for more |
| `GET /feed` | The number that it has `applied_through`, how many events are `held` past a gap, that `gap`, the last 100 `unreadable` events that haven't been retracted, and `failures` |
| `GET /healthz` | 200 while the server is up, even if the provider isn't or nothing can be saved |

`failures` has an entry for each of the provider's two calls whose latest try failed, `live` before
`events`. It says when that call's unbroken run of failures began, and what the latest one was:

    {"call":"live","since":"2027-01-07T12:00:05Z","reason":"no response arrived in time"}

While events that the provider has sent can't be saved, as when the disk or memory is full, it has a
last entry whose `call` is `save`. That shows within 10 seconds, and stays until they're saved.

## When a sheet may be behind
`stale` is true while `GET /feed` would show a `gap` or any entry in `failures`, and that's where to
look for the cause. The feed has one sequence, so it's the same for every match, even one that has
finished. A stale sheet still has the latest numbers that could be counted, and `revision` doesn't
move when `stale` does. An unreadable event holds nothing up, so it doesn't make a sheet stale.

False means only that no trouble is known. An event that was dropped from the end of the live feed
isn't known of until it's found, by a later event or by the check that's made every 30 seconds. And
after a restart, trouble isn't known of until a call or a save has failed again.

## Checking an old report
Note the sheet's `revision` in the report. Say that one was written on the derby above at revision 1,
when the goal was still bo's. This brings that sheet back:

    curl '127.0.0.1:8080/matches/derby?at=1'

This shows what has changed since, in every match. A line is null if the player wasn't on that sheet:

    curl '127.0.0.1:8080/changes?since=1'

    {"since":1,"at":3,"matches":[{"match":"derby","elapsed":{"before":9,"after":9},"players":[
      {"player":"al","before":{"player":"al","goals":0,"assists":1,"shots":0,"passes":0,"minutes":9},"after":null},
      {"player":"bo","before":{"player":"bo","goals":1,"assists":0,"shots":0,"passes":0,"minutes":9},"after":null},
      {"player":"cy","before":null,"after":{"player":"cy","goals":1,"assists":0,"shots":0,"passes":0,"minutes":9}}
    ]}],"next":null}

And this shows why bo's line did:

    curl '127.0.0.1:8080/matches/derby/events?since=1&player=bo'

    {"match":"derby","since":1,"at":3,"events":[
      {"seq":1,"type":"goal","minute":9,"scorer":"bo","assist":"al","retracted_by":2}
    ],"next":null}

If only a player's minutes have changed, leave out `player`, since the cause may be the clock.

- `at=N` means once event N had been applied, and defaults to `applied_through`. `since` defaults to
  0, before any event. For a report on several matches, note `applied_through` from `GET /feed`, and
  read each sheet at that point.
- A point that isn't a whole number of 0 or more is 400, and one past `applied_through` is 409.
  Otherwise `since` after `at` is 400, and then a match with no applied event by `at` is 404.
- An event has all of its type's fields, as listed below. One that the provider left out is null, or
  false for `sent_off`. `retracted_by` is null unless it had been retracted by `at`. Retractions,
  unreadable events and held ones aren't listed.
- `next` is null on the last page. Otherwise pass it as `from`, with the same request and the first
  reply's `at`, and nothing is missed or repeated.

## The provider's API
Both calls return `{"events": […]}`, in up to 16 MiB and within 5 seconds. Each asks for up to 500
events, and for fewer, down to one, while its pages can't be read.
- `GET /live?after=N&limit=L` has up to L events after number N, and is polled twice a second. It
  may drop, repeat or reorder them.
- `GET /events?from=A&to=B` has those numbered A to B, including both, as far as they exist. It's
  called to fill a gap, and every 30 seconds for any events after the last one that arrived. Once
  that finds some, it's called until a page has nothing new.

Every event has a `seq` and a `type`. All matches share one sequence, which starts at 1, so a gap
holds up every match. All events but a retraction have a `match` and a whole `minute`. The ids of
matches and players are texts of 1 to 200 bytes. An optional field may be null, and so may an empty
list of events. An empty `assist` or `on` means none, as null does. A match's id can't have a control
character, or a `.` or `..` path segment.

| `type` | Other fields |
|-|-|
| `pass`, `shot` | `player` |
| `goal` | `scorer`, and optionally `assist` |
| `foul` | `player`, and optionally `"sent_off": true` |
| `substitution` | `off`, and optionally `on` |
| `lineup` | `player`, which lists a starter before they touch the ball |
| `retraction` | `retracts`, the `seq` of an earlier event |
| Any other, such as `full_time` | None. It only moves the match's clock. It's listed under its own name, or as `other` if the name wouldn't do as a player's id, or if the release before history saved it |

## Limits
- A `/` in a match's id must be sent as `%2F`, as in `/matches/cup%2F1`.
- The release before history refuses data that a later one has added to.
- `stale` is false while a backlog is read, and while events have no usable number.
- An unreadable retraction leaves its event counted, and only `GET /feed` and the log show it.
- One wildly high number leaves a gap, and so every sheet stale, for good. A number that's used again
  is ignored without a report.
- Gaps are asked for one at a time, so many small ones fill slowly.
- The provider's Retry-After is heeded on a refusal, which means a status from 400 to 599. A redirect
  whose body is broken loses its Retry-After.
- A dashboard that's served from another address needs a proxy in front of both, since a browser won't
  let it read this server's replies.

## What's proved, and what's tested
The proofs start from an empty store, cover every change to it, and take Stet's store at its word.
They're about events that have been saved, and answers that have yet to be written as JSON. Reading
the provider's events, and serving those answers, are only tested.

An event is *held* from when it's saved until its turn comes, and is then *applied*. It *counts* if
it's applied and hasn't been retracted.

Proved of a current sheet:
- Its goals, assists, shots and passes equal a fresh count of the match's events that count. It lists
  just the players whom those events name, once each, in order of id.
- A player's minutes run from kick-off, or from when they first came on. They end when the player was
  first substituted or sent off, or else at `elapsed`. So they never exceed `elapsed`, or pass a
  substitution off or a sending off.
- A player who went off before ever coming on is taken to have started. So is one who first went off
  and came on in the same minute, if an event at an earlier minute names them.
- Its `revision` rises whenever its players, their numbers or `elapsed` change. That leaves out
  `stale`, which can change at the same revision. Telling dashboards is only tested.
- `stale` is true just when a call or saving is failing, or the next event is missing though a later
  one has arrived. Knowing whether either is failing, and agreeing with `GET /feed`, are only tested.

Proved of the feed:
- An event whose number has already arrived changes nothing. No event is ever replaced or removed,
  `applied_through` never goes back, and no route writes.
- No event past a gap is counted. A gap is found whenever a held event waits for a missing one, and
  every number in it is missing.
- While an event is held, a job to fill the gap is added, unless one is found in the queue. Finding
  it there, and what it does, are only tested.
- From a call's third failure in a row, each failure makes its page smaller, down to one event. A
  success at least doubles it, up to 500. A run of failures keeps the time that it began, until a
  success ends it. Recording each try against the right call, and then asking for that size, are
  only tested.
- That size is only held back for a page that starts where the last one read did. If such a page
  fails, and was larger than that one, it gets no extra try, and is at once held to the smaller size
  for 30 seconds. That later tries leave it held is only tested.
- Once events are noted as unsaved, the failure stays, with the time that it began, until all of them
  are saved. Noting each save that fails, and showing it, are only tested.
- The step that counts held events makes no call to the provider. That it's run is only tested.

Proved of history:
- Nothing that arrives later alters which events counted at an earlier point, or which retraction had
  taken one out by then. Working out an earlier sheet or a list of events from them is only tested.
- The check of `since` and `at` never gives a point past `applied_through`. That each route makes
  the check, and refuses such a point with 409, is only tested.
- Given two sheets' lines in order of id, the changed lines are just those that differ, in that
  order, each with the player's line before and after. Finding which matches changed is only tested.

Checked at every save, which is refused otherwise:
- The job to fill a gap is found in the queue while any event is held.
- An event is never replaced or removed.

Only tested:
- Reading the provider's JSON, saving each event that was read, applying it when its turn comes, and
  serving a sheet as JSON. Generated feeds go through the whole server, and are compared with a
  model that plays the match through.
- That gaps are asked for until they're filled, through outages, crashes and disk faults, and that
  events dropped from the end of the live feed are found, and then read without a pause.
- That saved events with none missing before them are counted within seconds, on generated backlogs,
  whatever the provider does.
- That `failures` has `save` while the provider's own record shows an event that isn't saved, on
  generated feeds with a full or failing disk. A hung disk is tested too, and on the built server, a
  removed data folder and full memory.
- That every event that the provider can send by itself is counted in the end, and none is skipped
  for a page that failed. Generated providers are slow, drop events and spoil pages.
- That pages are full again after an outage, which brings no extra calls after its first minute.
- That `failures` agrees with the provider's own record of its calls, and has none of its words.
- That a match that's listed can be fetched, for 1,110 ids made of dots, slashes and the like.
- That the provider's Retry-After is heeded, for any status from 400 to 599, whether its body is
  whole, cut off, too large or stalls, and though a gap opens meanwhile.
- That a repeated bad event doesn't flood the log, nor a broken one past a gap the provider.
- That an open dashboard is told of each new revision, and so ends up showing a fresh count.
- That an open dashboard is told when `stale` turns on or off, and not when only its cause changes,
  and ends up showing the right one, even if it read a warning that was soon over. These use scenes,
  generated gaps and outages, and dashboards that read at once.
- The list of matches, and the feed's count of held events and list of unreadable ones.
- A season of 120,000 events through the built server, with a kill and 100 dashboards. It has
  substitutions, sendings off and their corrections, and each match's statistics are compared with a
  fresh count.
- That a sheet at any point is the one that was shown then, and a fresh count of the events up to it.
  That the changes between any two points are just how those sheets differ, and the events just those
  that were applied or retracted. These use generated feeds, and the first two that season too.
- That a reply about history stays the same through corrections, a gap, an outage and a power loss,
  and that its pages miss and repeat nothing while events arrive.
- History on data that the last version without it saved.
- That replies about history take under a second with 380 matches of 1,800 events, even if every
  match has a correction that changes nothing, and that events are counted meanwhile.
