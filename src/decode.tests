import ./event { Solo }

// Parses a page that has just event 5, with these fields.
fn parsed(fields: Str) -> Event? {
  parse_page(`{"events":[{"seq":5,` + fields + "}]}").events.get(5)
}

fn reads_as(fields: Str, action: Action) -> Bool {
  parsed(`"match":"m","minute":9,` + fields)
    == Event.play(Play { match_id: "m", minute: 9, action })
}

test "each kind of event is read" {
  expect reads_as(`"type":"pass","player":"ann","x":0.4`, :pass(Solo { player: "ann" }))
  expect reads_as(`"type":"shot","player":"ann"`, :shot(Solo { player: "ann" }))
  expect reads_as(`"type":"lineup","player":"ann"`, :lineup(Solo { player: "ann" }))
  expect reads_as(`"type":"goal","scorer":"ann","assist":null`, :goal(Goal { scorer: "ann" }))
  expect reads_as(`"type":"goal","scorer":"a","assist":"b"`, :goal(Goal {
    scorer: "a",
    assist: "b",
  }))

  expect reads_as(`"type":"foul","player":"ann"`, :foul(Foul { player: "ann" }))
  expect reads_as(`"type":"foul","player":"a","sent_off":true`, :foul(Foul {
    player: "a",
    sent_off: true,
  }))

  expect reads_as(`"type":"substitution","off":"a","on":"b"`, :substitution(Substitution {
    off: "a",
    on: "b",
  }))

  expect reads_as(`"type":"corner","player":"ann"`, :marker(Marker { name: "corner" }))
  expect parsed(`"type":"retraction","retracts":4`) == Event.retraction(4)
}

test "a type that only moves the clock keeps its name if that would do as a player's id" {
  name = each("full_time", "marker", "Goal", "Anstoß", "a\nb", "x".repeat(200))
  expect reads_as(`"type":` + json.quote(name), :marker(Marker { name }))
}

test "a type whose name wouldn't do as a player's id still moves the clock" {
  name = each("", "x".repeat(201), "ß".repeat(101), "a\u{fffd}", `a\ud800`)
  expect reads_as("\"type\":\"{name}\"", :other)
}

test "a foul whose sent_off is null is an ordinary foul" {
  expect reads_as(`"type":"foul","player":"ann","sent_off":null`, :foul(Foul { player: "ann" }))
}

const every_field: List<(Text, Text)> = [
  ("match", `"m"`),
  ("minute", "9"),
  ("player", `"a"`),
  ("scorer", `"b"`),
  ("assist", `"c"`),
  ("sent_off", "true"),
  ("off", `"d"`),
  ("on", `"e"`),
  ("retracts", "4"),
  ("xg", "0.4"),
]

fn any_kind() -> Str {
  each("pass", "shot", "goal", "foul", "substitution", "lineup", "retraction", "corner")
}

// An event of this kind that has every field but one.
fn fields_without(kind: Str, left_out: Str) -> Text {
  kept = every_field.filter(((name, _)) => name != left_out)
  "\"type\":\"{kind}\"," + kept.map(((name, value)) => "\"{name}\":{value}").join(",")
}

test "in any event, a field that's null reads as if it were left out" {
  name = each(every_field.map(it => it.0))
  others = fields_without(any_kind(), name)
  expect parsed("{others},\"{name}\":null") == parsed(others)
}

// So an optional id is none, and an event that needs the id is unreadable.
test "in any event, an id that's empty reads as if it were left out" {
  name = each("match", "player", "scorer", "assist", "off", "on")
  others = fields_without(any_kind(), name)
  expect parsed("{others},\"{name}\":\"\"") == parsed(others)
}

test "an optional id that's too long spoils its event, and isn't taken for none" {
  (kind, name) = each(("goal", "assist"), ("substitution", "on"))
  others = fields_without(kind, name)
  expect parsed("{others},\"{name}\":\"{"a".repeat(200)}\"") is some(:play(_))
  expect parsed("{others},\"{name}\":\"{"a".repeat(201)}\"") == Event.unreadable
}

test "an event that makes no sense keeps its number" {
  fields = each(
    `"type":"goal","match":"m","minute":9`,
    `"type":"pass","match":"m","minute":-1,"player":"ann"`,
    `"type":"pass","match":"m","minute":9,"player":""`,
    `"type":"pass","minute":9,"player":"ann"`,
    `"match":"m","minute":9`,
    `"type":"substitution","match":"m","minute":9,"on":"ann"`,
    `"type":"foul","match":"m","minute":9,"player":"ann","sent_off":"yes"`,
    `"type":"retraction"`,
    `"type":"retraction","retracts":0`,
    `"type":"retraction","retracts":5`,
    `"type":"retraction","retracts":6`,
  )

  expect parsed(fields) == Event.unreadable
}

test "an event with no usable number doesn't spoil its page" {
  bad = each(`{}`, `null`, `{"seq":0}`, `{"seq":"1"}`, `{"seq":9007199254740992}`)
  page = parse_page(`{"events":[` + bad + `,{"seq":2,"type":"retraction","retracts":1}]}`)
  expect page.events.keys() == [2]
}

// Parses a page of two events. In the first, which has these fields, each % is a Latin-1 ü.
fn parsed_with_bad_byte(fields: Str) -> Map<Seq, Event> {
  page =
    `{"events":[{"seq":1,"minute":9,` + fields + `},{"seq":2,"type":"retraction","retracts":1}]}`
  parse_page(page.bytes.map(byte => if byte == '%' { u8(0xfc) } else { byte })).events
}

test "a byte that isn't UTF-8 does no harm in a field that isn't read" {
  events = parsed_with_bad_byte(`"type":"pass","match":"m","player":"ann","note":"M%ller"`)
  expect events.values() == [
    :play(Play { match_id: "m", minute: 9, action: :pass(Solo { player: "ann" }) }),
    :retraction(1),
  ]
}

test "an id that isn't Unicode spoils its event, and not its page" {
  events = parsed_with_bad_byte(
    each(
      `"type":"pass","match":"m","player":"M%ller"`,
      `"type":"pass","match":"m","player":"M\ud800ller"`,
      `"type":"goal","match":"m","scorer":"ann","assist":"M%ller"`,
      `"type":"corner","match":"M%nchen"`,
    )
  )

  expect events.values() == [:unreadable, :retraction(1)]
}

test "a control character spoils a match's id, and not a player's" {
  id = json.quote("a" + each("\u{0}", "\t", "\u{1f}", "\u{7f}", "\u{85}"))
  expect parsed(`"type":"corner","minute":9,"match":` + id) == Event.unreadable
  expect parsed(`"type":"pass","minute":9,"match":"m","player":` + id) is some(:play(_))
}

test "an id may have any letters" {
  expect reads_as(`"type":"pass","player":"Müller"`, :pass(Solo { player: "Müller" }))
}

test "NaN and Infinity read as null, and don't spoil their page" {
  name = each(every_field.map(it => it.0))
  others = fields_without("goal", name)
  expect parsed("{others},\"{name}\":{each("NaN", "Infinity", "-Infinity")}") == parsed(others)
}

test "an id is kept as it's written, whatever it looks like" {
  player = each("NaN", "a//b", "/*a*/", "a,]", `a"NaN`)
  expect reads_as(`"type":"pass","player":` + json.quote(player), :pass(Solo { player }))
}

test "the first event with a number is the one that's kept" {
  page = parse_page(`{"events":[{"seq":2,"type":"retraction","retracts":1},{"seq":2}]}`)
  expect page.events.get(2) == Event.retraction(1)
}

test "a page whose list is null has no events" {
  expect parse_page(`{"events":null}`).events.is_empty()
}

test "a page that's cut off or has no list is refused" {
  expect parse_page(each(`{"events":[{"seq":1}`, `{}`, "")) fails error.Error { .. }
}

test "a syntax error in one event refuses its page, so that the event is asked for again" {
  bad = each(`"a"b"`, `9x`, `tru`, `"a" "b"`, `[1}`, `\q`, `"\q"`, `01`, `{"a" 1}`, "")
  expect parsed(`"type":"corner","match":"m","minute":9,"note":` + bad) fails error.Error { .. }
}
