# Match event correction ingester

This is an HTTP service for a football club's analysts, who want player statistics that match the
official record even after the data provider corrects its mistakes. It reads the provider's feed of
numbered events, and keeps each player's goals, assists, shots, passes and minutes for each match,
on that match's *sheet*. It takes retracted events out again, asks the provider for any that went
missing, and tells open dashboards when the numbers change. It can also show any earlier sheet, what
has changed since, and why.

## Running it
This builds the server and tries it, with a file in place of the provider. In that feed, a goal is
credited to bo, retracted, and then credited to cy.

    stet build
    mkdir -p tmp/feed
    echo '{"events": [
      {"seq": 1, "type": "goal", "match": "derby", "minute": 9, "scorer": "bo", "assist": "al"},
      {"seq": 2, "type": "retraction", "retracts": 1},
      {"seq": 3, "type": "goal", "match": "derby", "minute": 9, "scorer": "cy"}
    ]}' > tmp/feed/live
    python3 -m http.server 9000 --bind 127.0.0.1 --directory tmp/feed &
    FEED_URL=http://127.0.0.1:9000 DATA=tmp/data tmp/main &
    sleep 3
    curl 127.0.0.1:8080/matches/derby

The last command prints the derby's sheet:

    {"match":"derby","revision":3,"elapsed":9,"players":[{"player":"cy","goals":1,"assists":0,"shots":0,"passes":0,"minutes":9}],"stale":false}

Both programs keep running, so that you can try the other examples. Stop them with `kill %1 %2`.
These environment variables set the server up:

| Setting | Meaning |
|-|-|
| `FEED_URL` | The provider's address. Required |
| `FEED_TOKEN` | A bearer token for the provider, if it needs one |
| `DATA` | The folder for the saved events, `data` by default. They're all kept in memory too |
| `HOST`, `PORT`, `HOSTS` | Where it listens, 127.0.0.1:8080 by default, and the names that it answers to |

## Routes
There's no sign-in, so anyone who can reach the server can read everything. No route writes.

A *gap* is a run of numbers that haven't arrived, though a later one has. Events past a gap are
saved and *held*, and each is *applied* once all before it have been.

| Route | Reply |
|-|-|
| `GET /matches/ID` | The match's sheet, as above. `revision` is the last event that concerned it, `elapsed` is its latest minute, and `stale` warns that its numbers may be behind |
| `GET /matches/ID?at=N` | The whole sheet as it stood at N. It has no `stale`, since this answer never changes |
| `GET /changes?since=A&at=B` | The matches whose `elapsed` or lines differ between A and B, with just those lines. They're in order of id, up to 50 to a page |
| `GET /matches/ID/events?since=A&at=B&player=P` | The match's events that were applied or retracted after A and by B, in order, up to 500 to a page. `player` is optional, and keeps those that name P |
| `GET /matches/ID/live` | Server-sent events named `changed`, one at once, one at each new revision, and one within 20 seconds of `stale` turning on or off. A dashboard reads the sheet again at each, and opens the stream again if it ends |
| `GET /matches` | Up to 200 ids in `matches`. Pass `next` as `?from=` for more |
| `GET /feed` | The number that it has `applied_through`, how many events are `held` past a gap, that `gap`, the last 100 `unreadable` events that haven't been retracted, and `failures` |
| `GET /healthz` | 200 while the server is up, even if the provider isn't or nothing can be saved |

`failures` has an entry for each of the provider's two calls whose latest try failed, `live` before
`events`. It says when that call's unbroken run of failures began, and what the latest one was:

    {"call":"live","since":"2027-01-07T12:00:05Z","reason":"no response arrived in time"}

While events that the provider has sent can't be saved, as when the disk or memory is full, it has a
last entry whose `call` is `save`. That shows within 10 seconds, and stays until they're saved.

## When a sheet may be behind
`stale` is true while `GET /feed` would show a `gap` or any entry in `failures`, and that's where to
look for the cause. The feed has one sequence, so it's the same for every match, even one that has
finished. A stale sheet still has the latest numbers that could be counted, and `revision` doesn't
move when `stale` does. An unreadable event holds nothing up, so it doesn't make a sheet stale.

False means only that no trouble is known. An event that was dropped from the end of the live feed
isn't known of until it's found, by a later event or by the check that's made every 30 seconds. And
after a restart, trouble isn't known of until a call or a save has failed again.

## Checking an old report
Note the sheet's `revision` in the report. Say that one was written on the derby above at revision
1, when the goal was still bo's. This brings that sheet back:

    curl '127.0.0.1:8080/matches/derby?at=1'

This shows what has changed since, in every match. A line is null if the player wasn't on that
sheet:

    curl '127.0.0.1:8080/changes?since=1'

    {"since":1,"at":3,"matches":[{"match":"derby","elapsed":{"before":9,"after":9},"players":[
      {"player":"al","before":{"player":"al","goals":0,"assists":1,"shots":0,"passes":0,"minutes":9},"after":null},
      {"player":"bo","before":{"player":"bo","goals":1,"assists":0,"shots":0,"passes":0,"minutes":9},"after":null},
      {"player":"cy","before":null,"after":{"player":"cy","goals":1,"assists":0,"shots":0,"passes":0,"minutes":9}}
    ]}],"next":null}

And this shows why bo's line did:

    curl '127.0.0.1:8080/matches/derby/events?since=1&player=bo'

    {"match":"derby","since":1,"at":3,"events":[
      {"seq":1,"type":"goal","minute":9,"scorer":"bo","assist":"al","retracted_by":2}
    ],"next":null}

If only a player's minutes have changed, leave out `player`, since the cause may be the clock.

- `at=N` means once event N had been applied, and defaults to `applied_through`. `since` defaults to
  0, before any event. For a report on several matches, note `applied_through` from `GET /feed`, and
  read each sheet at that point.
- A point that isn't a whole number of 0 or more is 400, and one past `applied_through` is 409.
  Otherwise `since` after `at` is 400, and then a match with no applied event by `at` is 404.
- An event has all of its type's fields, as listed below. One that the provider left out is null, or
  false for `sent_off`. `retracted_by` is null unless it had been retracted by `at`. Retractions,
  unreadable events and held ones aren't listed.
- `next` is null on the last page. Otherwise pass it as `from`, with the same request and the first
  reply's `at`, and nothing is missed or repeated.

## The provider's API
Both calls return `{"events": […]}`, in up to 16 MiB and within 5 seconds. Each asks for up to 500
events, and for fewer, down to one, while its pages can't be read.
- `GET /live?after=N&limit=L` has up to L events after number N, and is polled twice a second. It
  may drop, repeat or reorder them.
- `GET /events?from=A&to=B` has those numbered A to B, including both, as far as they exist. It's
  called to fill a gap, and every 30 seconds for any events after the last one that arrived. Once
  that finds some, it's called until a page has nothing new.

Every event has a `seq` and a `type`. All matches share one sequence, which starts at 1, so a gap
holds up every match. All events but a retraction have a `match` and a whole `minute`. The ids of
matches and players are texts of 1 to 200 bytes. An optional field may be null, and so may an empty
list of events. An empty `assist` or `on` means none, as null does. A match's id can't have a
control character, or a `.` or `..` path segment.

| `type` | Other fields |
|-|-|
| `pass`, `shot` | `player` |
| `goal` | `scorer`, and optionally `assist` |
| `foul` | `player`, and optionally `"sent_off": true` |
| `substitution` | `off`, and optionally `on` |
| `lineup` | `player`, which lists a starter before they touch the ball |
| `retraction` | `retracts`, the `seq` of an earlier event |
| Any other, such as `full_time` | None. It only moves the match's clock. It's listed under its own name, or as `other` if the name wouldn't do as a player's id, or if the release before history saved it |

## Limits
- A `/` in a match's id must be sent as `%2F`, as in `/matches/cup%2F1`.
- The release before history refuses data that a later one has added to.
- `stale` is false while a backlog is read, and while events have no usable number.
- An unreadable retraction leaves its event counted, and only `GET /feed` and the log show it.
- One wildly high number leaves a gap, and so every sheet stale, for good. A number that's used
  again is ignored without a report.
- Gaps are asked for one at a time, so many small ones fill slowly.
- The provider's Retry-After is heeded on a refusal, which means a status from 400 to 599. A
  redirect whose body is broken loses its Retry-After, and so does one whose body is whole.
- A dashboard that's served from another address needs a proxy in front of both, since a browser
  won't let it read this server's replies.
- While memory is full under a limit as low as 24 MB, the server may drop a connection, and `save`
  may leave `failures` for a moment.

## What's proved, and what's tested
The proofs cover every change to the saved events, starting from none, and take Stet's store at its
word. Reading the provider's JSON and serving answers over HTTP are only tested.

These things are proved:
- **Statistics.** A current sheet's goals, assists, shots and passes equal a fresh count of the
  match's events that are applied and not retracted. It lists just the players whom those events
  name, once each, in order of id. Its `revision` rises whenever its players, their numbers or
  `elapsed` change.
- **Minutes.** They run from kick-off, or from when the player first came on, until the player was
  first substituted or sent off, or else until `elapsed`. So they never exceed `elapsed`, or pass a
  substitution off. A player is taken to have started if they went off before ever coming on, or did
  both in one minute after taking part in an earlier one.
- **Repeats.** An event whose number has already arrived changes nothing. No saved event is replaced
  or removed, `applied_through` never goes back, and no route writes.
- **Gaps.** Nothing past a gap is counted, and the gap that holds events up is always found. The
  step that counts held events never calls the provider.
- **Warnings.** `stale` is true just when there's a gap or a known failure. A failure keeps its
  `since` until its call succeeds or its events are saved. Noticing each failure and success is only
  tested.
- **Page sizes.** From a call's third failure in a row, each failure shrinks its page, down to one
  event. A success at least doubles it, up to 500. The one exception is a page that was just read
  and then fails at a larger size, which is kept to the size that worked for the next 30 seconds.
  That this lasts through later tries, and that the calls use these sizes, are only tested.
- **History.** Nothing that arrives later alters which events counted at an earlier point, or what
  had retracted them. The changed lines between two sheets are just those that differ. Building the
  earlier sheets, finding which matches changed and listing their events are only tested.

Every save is also checked as it's made, and is refused if it would replace or remove an event, or
leave one held with no job queued to fill its gap.

These things are only tested, mostly by running the whole server against a simulated provider:
- Sheets, history and open dashboards agree with a separate model on generated feeds. Answers about
  history stay the same through corrections and power losses, and their pages miss and repeat
  nothing.
- Every event that the provider can send is counted in the end, through gaps, dropped events, slow
  or broken pages, outages, crashes and disk faults. Held events are counted within seconds of their
  turn.
- Retry-After is heeded, and neither an outage nor a broken event floods the provider or the log.
- `GET /feed` and `stale` agree with each other and with what really failed, and dashboards are told
  when `stale` changes. No failure shows the provider's token, address or words.
- Each listed match can be fetched, and bad requests get the statuses given above.
- The built server handles a season of 120,000 events, a kill, 100 dashboards, the largest page,
  full memory, and data from the release before history. With 380 matches of 1,800 events, it
  answers about history in under a second.

To check it all, run `stet prove --thorough` and then `stet test --thorough --scripts`. The tests of
the whole server are in src/scenes, by subject, and the scripts that run the built one are in test.
