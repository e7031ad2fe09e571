// A fake of the data provider, and the events that tests have it publish.
import json
import server/scenarios { FakeResponse, PeerRequest, Peers }

pub const provider_routes: List<Text> = ["live", "events"]

// What goes wrong with every reply that includes a certain event.
pub type Flaw = stray_quote | stall | hang_up | server_error | no_number

// How the provider treats one event.
pub data Treatment { is_dropped: Bool, flaw: Flaw? }

// What every call gets during an outage.
pub table Outage | response: FakeResponse {
  unavailable    | FakeResponse { status: 503 }
  silent         | FakeResponse { delay_ms: 60_000 }
  error_page     | FakeResponse { body: "<h1>Back soon</h1>" }
}

// A call, when it ended for the server, and whether a page could be read from its reply.
pub data Asked { route: Text, size: Int, at: Moment, ended_at: Moment, is_read: Bool }

pub shared type FakeProvider {
  published: List<Text> = [],  // Event n is at n - 1.
  dropped: Set<Int> = Set(),   // The live feed leaves these out.
  withheld: Set<Int> = Set(),  // These are left out even when they're asked for.
  repeats: List<Text> = [],    // The live feed sends these on every page.
  sends_once: Bool = false,    // The live feed leaves out what's been sent before.
  pub readonly ranges_asked: List<(Int, Int)> = [],

  // A route that's paused refuses each call with this status, and says when to come back.
  pauses: Map<Text, (Int, Moment)> = Map(),
  pub readonly calls_refused: Int = 0,

  flaws: Map<Int, Flaw> = Map(),
  ms_per_event: Int = 0,
  outage: Outage? = none,
  pub readonly asked: List<Asked> = [],
  pub readonly first_sent: Map<Int, Moment> = Map(),  // when each event was first put on a page
}

pub fn FakeProvider.new() -> FakeProvider { FakeProvider {} }

// Gives each event the next number.
pub fn FakeProvider.publish(edit self, events: [Text]) {
  for event in events { @published.push(numbered(@published.size + 1, event)) }
}

pub fn FakeProvider.drop_from_live(edit self, seqs: [Int]) { @dropped.extend(seqs) }

pub fn FakeProvider.return_to_live(edit self, seq: Int) { @dropped.swap_remove(seq) }

pub fn FakeProvider.send_each_once(edit self) { @sends_once = true }

pub fn FakeProvider.withhold(edit self, seq: Int) {
  @dropped.add(seq)
  @withheld.add(seq)
}

// The live feed still leaves them out, so they only arrive if they're asked for.
pub fn FakeProvider.stop_withholding(edit self) { @withheld.clear() }

pub fn FakeProvider.keep_sending(edit self, seq: Int, event: Str) {
  @repeats.push(numbered(seq, event))
}

pub fn FakeProvider.stop_repeating(edit self) { @repeats.clear() }

pub fn FakeProvider.pause(edit self, route: Str, status: Int, until: Moment) {
  @pauses[route] = (status, until)
}

pub fn FakeProvider.spoil(edit self, seq: Int, flaw: Flaw) { @flaws[seq] = flaw }

pub fn FakeProvider.treat(edit self, seq: Int, treatment: Treatment) {
  if treatment.is_dropped { @drop_from_live([seq]) }
  if treatment.flaw is some(flaw) { @spoil(seq, flaw) }
}

pub fn FakeProvider.break_down(edit self, outage: Outage) { @outage = outage }

pub fn FakeProvider.mend(edit self) {
  @flaws.clear()
  @outage = none
}

pub fn FakeProvider.slow_down(edit self, per_event: Duration) { @ms_per_event = per_event.ms() }

pub FakeProvider is Peers {
  fn respond(edit self, request: PeerRequest) -> FakeResponse {
    response = @answer(request)
    delay = Duration.from_ms(response.delay_ms)
    @asked.push(Asked {
      route: request.route[1],
      size: size_asked(request),
      at: request.at,
      ended_at: request.at + min(delay, 5s),
      is_read: response.status == 200
        and delay < 5s
        and json.try_decode<json.RawJson>(response.body) is not none,
    })

    response
  }
}

fn FakeProvider.answer(edit self, request: PeerRequest) -> FakeResponse {
  if @outage is some(outage) { return outage.response }
  if @pauses.get(request.route[1]) is some((status, until)) and request.at < until {
    @calls_refused += 1
    seconds = (until - request.at).ms().ceil_div(1000)
    return FakeResponse { status, headers: [("retry-after", "{seconds}")], body: refusal(request) }
  }

  var seqs = List<Int>()
  match request.route {
    ["GET", "live"] => {
      for seq in number(request, "after") + 1..=@published.size {
        if seqs.size == number(request, "limit") { break }
        if not @dropped.has(seq) and not (@sends_once and @first_sent.has(seq)) { seqs.push(seq) }
      }

      @page(seqs, @repeats, request.at)
    }
    ["GET", "events"] => {
      from = number(request, "from")
      to = number(request, "to")
      expect 1 <= from <= to < from + 500
      @ranges_asked.push((from, to))
      for seq in from..=min(to, @published.size) {
        if not @withheld.has(seq) { seqs.push(seq) }
      }

      @page(seqs, [], request.at)
    }
    else => FakeResponse { status: 404 }
  }
}

fn FakeProvider.page(edit self, seqs: [Int], repeats: [Text], now: Moment) -> FakeResponse {
  var events = List<Text>(), status = 200, delay_ms = seqs.size * @ms_per_event
  for seq in seqs {
    var event = copy @published[seq - 1]
    match @flaws.get(seq) {
      some(:stray_quote) => event = event.replace(`"type"`, `"ty"pe"`)
      some(:stall) => delay_ms += 6_000
      some(:hang_up) => status = 0
      some(:server_error) => status = 500
      some(:no_number) => event = event.replace(`"seq"`, `"id"`)
      none => {}
    }

    events.push(event)
    if not @first_sent.has(seq) { @first_sent[seq] = now }
  }

  events.extend(repeats)
  FakeResponse { status, body: `{"events":[` + events.join(",") + "]}", delay_ms }
}

// A careless provider repeats the token in its reply.
fn refusal(request: PeerRequest) -> Text { "bad token {request.header("authorization") else ""}" }

fn size_asked(request: PeerRequest) -> Int {
  if request.route[1] == "live" { return number(request, "limit") }
  number(request, "to") - number(request, "from") + 1
}

fn number(request: PeerRequest, name: Str) -> Int {
  request.query.get(name)?.to_int() else panic("the query has no {name}")
}

fn numbered(seq: Int, event: Str) -> Text { "\{\"seq\":{seq},{event[1..]}" }

// The fields that every play has.
pub fn play(kind: Str, minute: Int, match_id: Str = "derby") -> json.Writer {
  json.object().put("type", kind).put("match", match_id).put("minute", minute)
}

pub fn pass(minute: Int, player: Str) -> Text { pass_in("derby", minute, player) }

pub fn pass_in(match_id: Str, minute: Int, player: Str) -> Text {
  play("pass", minute, match_id).put("player", player).finish()
}

pub fn goal(minute: Int, scorer: Str, assist: Str) -> Text {
  play("goal", minute).put("scorer", scorer).put("assist", assist).finish()
}

pub fn substitution(minute: Int, off: Str, on: Str) -> Text {
  play("substitution", minute).put("off", off).put("on", on).finish()
}

pub fn foul(minute: Int, player: Str, sent_off: Bool) -> Text {
  play("foul", minute).put("player", player).put("sent_off", sent_off).finish()
}

pub fn full_time(minute: Int) -> Text { play("full_time", minute).finish() }

pub fn retraction(seq: Int) -> Text {
  json.object().put("type", "retraction").put("retracts", seq).finish()
}
