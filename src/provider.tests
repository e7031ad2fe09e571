import ./event { Foul, Goal, Solo, Substitution }

// Parses a page that has just event 5, with these fields.
fn parsed(fields: Str) -> Event? { parse_page(`{"events":[{"seq":5,` + fields + "}]}").get(5) }

fn reads_as(fields: Str, action: Action) -> Bool {
  parsed(`"match":"m","minute":9,` + fields)
    == Event.play(Play { match_id: "m", minute: 9, action })
}

test "each kind of event is read" {
  expect reads_as(`"type":"pass","player":"ann","x":0.4`, :pass(Solo { player: "ann" }))
  expect reads_as(`"type":"shot","player":"ann"`, :shot(Solo { player: "ann" }))
  expect reads_as(`"type":"lineup","player":"ann"`, :lineup(Solo { player: "ann" }))
  expect reads_as(`"type":"goal","scorer":"ann","assist":null`, :goal(Goal { scorer: "ann" }))
  expect reads_as(`"type":"goal","scorer":"a","assist":"b"`, :goal(Goal {
    scorer: "a",
    assist: "b",
  }))

  expect reads_as(`"type":"foul","player":"ann"`, :foul(Foul { player: "ann" }))
  expect reads_as(`"type":"foul","player":"a","sent_off":true`, :foul(Foul {
    player: "a",
    sent_off: true,
  }))

  expect reads_as(`"type":"substitution","off":"a","on":"b"`, :substitution(Substitution {
    off: "a",
    on: "b",
  }))

  expect reads_as(`"type":"corner","player":"ann"`, :other)
  expect parsed(`"type":"retraction","retracts":4`) == Event.retraction(4)
}

test "an event that makes no sense keeps its number" {
  fields = each(
    `"type":"goal","match":"m","minute":9`,
    `"type":"pass","match":"m","minute":-1,"player":"ann"`,
    `"type":"pass","match":"m","minute":9,"player":""`,
    `"type":"pass","minute":9,"player":"ann"`,
    `"match":"m","minute":9`,
    `"type":"retraction"`,
    `"type":"retraction","retracts":0`,
    `"type":"retraction","retracts":5`,
    `"type":"retraction","retracts":6`,
  )

  expect parsed(fields) == Event.unreadable
}

test "an event with no usable number doesn't spoil its page" {
  bad = each(`{}`, `null`, `{"seq":0}`, `{"seq":"1"}`, `{"seq":9007199254740992}`)
  page = parse_page(`{"events":[` + bad + `,{"seq":2,"type":"retraction","retracts":1}]}`)
  expect page.keys() == [2]
}

test "the first event with a number is the one that's kept" {
  page = parse_page(`{"events":[{"seq":2,"type":"retraction","retracts":1},{"seq":2}]}`)
  expect page.get(2) == Event.retraction(1)
}

test "a page that's cut off or has no list is refused" {
  expect parse_page(each(`{"events":[{"seq":1}`, `{}`, "")) fails error.Error { .. }
}
