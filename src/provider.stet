// The data provider's API, as README.md describes it.
import error
import semaphore
import settings
import tasks
import web
import ./calls { Call, Calls, Fault, PageSize, Window, full_page }
import ./decode { Delivery, parse_page }
import ./event { Seq }

const call_time_limit = 5s

// Two tasks call /events, and a wait that's given to one is for both. They take turns, since a
// refusal whose body stalls is only seen seconds after its headers came.
pub locked port RangeTurn = semaphore.Semaphore

pub type Provider { api: web.Client }

pub fn Provider.from_settings() -> Provider {
  url = settings.url("FEED_URL") else fail settings.invalid("FEED_URL", "it isn't set")
  var api = web.Client { site: web.site(url), timeout: call_time_limit }
  if settings.has("FEED_TOKEN") { api.auth = web.bearer_from_env("FEED_TOKEN", url) }
  Provider { api }
}

// Reads the live feed, which may leave events out, repeat them or send them out of order.
pub fn Provider.live(self, after: Int) -> Delivery {
  @fetch(
    :live,
    Window { from: after + 1, size: full_page },
    size => "/live?after={after}&limit={size}",
  )
}

// Asks for the events numbered `from` to `to`, or as many of the first ones as fit in a page.
pub fn Provider.range(self, from: Seq, to: Seq) -> Delivery {
  require from <= to

  wanted = Window { from, size: min(to - from + 1, full_page) }
  semaphore.with_permit(RangeTurn, () => {
    @fetch(:events, wanted, size => "/events?from={from}&to={from + size - 1}")
  }) catch tasks.CancelReason(_) {
    fail error.other("stopped while waiting to call the provider")
  }
}

// Asks for the `wanted` events, or fewer if that many can't be had at once. If the provider says to
// wait, this does so before it fails, so that no caller is back too soon.
fn Provider.fetch(self, call: Call, wanted: Window, path: fn(PageSize) -> Url) -> Delivery {
  loop {
    heed_wait(call)
    size = min(wanted.size, Calls.health(call).size_from(wanted.from, Clock.now()))
    asked = Window { ..wanted, size }
    delivery = @read_page(path(size)) catch Miss { fault, problem } {
      if tasks.is_canceled() { fail problem }
      tries_again = Calls.note_failure(call, asked, fault, Clock.now())
      if problem.wait() > 0s {
        Log.line("the provider said to wait {problem.wait()}")
        Calls.put_off(call, Clock.monotonic() + problem.wait())
        heed_wait(call)
      }

      if not tries_again { fail problem }
      Log.line("asking the provider for fewer than {size} events: {problem}")
      continue
    }

    Calls.note_success(call, asked)
    if delivery.skipped is some(reason) and Calls.note_skip(call, asked.from, Clock.now()) {
      Log.line("skipping a page's events that have no sequence number: {reason}")
    }

    return delivery
  }
}

data Miss { fault: Fault, problem: error.Error }

// Work that runs out of memory is stopped outright, so this is isolated to find out about that.
fn Provider.read_page(self, path: Url) -> Delivery fails Miss {
  tasks.isolated(() => {
    sent = @get(path) catch failure { failure }
    fault = fault_if_unread(sent)
    parse_page(sent.require_success(web.Request {}).body) catch problem {
      fail Miss { fault, problem }
    }
  }) catch tasks.StopReport(stop) {
    fault: Fault = if stop.reason is :memory { :no_room } else { :bad_page }
    fail Miss { fault, problem: error.other("reading the provider's page was stopped: {stop}") }
  }
}

// Without `truncate_body`, a refusal whose body isn't whole would lose its Retry-After. With it,
// `send` would read 16 MiB of a page that's declared to be larger, so this reads the body itself.
fn Provider.get(self, path: Url) -> web.SendResult fails web.SendResult {
  request = web.Request { truncate_body: true }
  var call = @api.open(path, request, time_limit: call_time_limit)
  too_large = web.SendResult.too_large(call.response.status, :body)
  if (call.response.content_length() else 0) > request.max_body { return too_large }

  var body = List<u8>(), piece = List<u8>()
  while call.next(edit piece) { body.extend(piece) }
  if call.response.truncated {
    too_large
  } else {
    :response(web.Response { ..call.response, body })
  }
}

fn heed_wait(call: Call) fails error.Error {
  while Calls.health(call).not_before is some(time) and time > Clock.monotonic() {
    if tasks.sleep(time - Clock.monotonic()) is not :woke {
      fail error.other("stopped while waiting to call the provider")
    }
  }
}

// What's to blame if no page can be read from this result.
fn fault_if_unread(sent: web.SendResult) -> Fault {
  if sent.status() is some(status) and status is not 200..=299 { return :status(status) }
  match sent {
    :response(_) => :bad_page
    :too_large(_, _) => :too_large
    :timed_out | :truncated(_, :timed_out | :stalled | :out_of_time) => :too_slow
    :truncated(_, _) => :cut_off
    :not_sent(_) | :invalid(_) => :no_connection
    :lost(_) | :canceled(_) => :hung_up
  }
}
