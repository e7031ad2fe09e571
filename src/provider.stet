// The data provider's API, as README.md describes it, and when a call is tried again.
import error
import semaphore
import settings
import tasks
import web
import ./calls { Call, Calls }
import ./decode { Delivery }
import ./download { Miss, call_time_limit, read_page }
import ./event { Seq }
import ./page_size { PageSize, PageSizes, Window, full_page }
import ./retry_after { RangeTurn }
import ./skip_log { log_skipped }

pub type Provider { api: web.Client }

pub fn Provider.from_settings() -> Provider {
  url = settings.url("FEED_URL") else fail settings.invalid("FEED_URL", "it isn't set")
  var api = web.Client { site: web.site(url), timeout: call_time_limit }
  if settings.has("FEED_TOKEN") { api.auth = web.bearer_from_env("FEED_TOKEN", url) }
  Provider { api }
}

// Reads the live feed, which may leave events out, repeat them or send them out of order.
pub fn Provider.live(self, after: Int) -> Delivery {
  @fetch(
    :live,
    Window { from: after + 1, size: full_page },
    size => "/live?after={after}&limit={size}",
  )
}

// Asks for the events numbered `from` to `to`, or as many of the first ones as fit in a page.
pub fn Provider.range(self, from: Seq, to: Seq) -> Delivery {
  require from <= to

  wanted = Window { from, size: min(to - from + 1, full_page) }
  semaphore.with_permit(RangeTurn, () => {
    @fetch(:events, wanted, size => "/events?from={from}&to={from + size - 1}")
  }) catch tasks.CancelReason(_) {
    fail error.other("stopped while waiting to call the provider")
  }
}

// Asks for the `wanted` events, or fewer if that many can't be had at once. If the provider says to
// wait, this does so before it fails, so that no caller is back too soon.
fn Provider.fetch(self, call: Call, wanted: Window, path: fn(PageSize) -> Url) -> Delivery {
  loop {
    retry_after.heed(call)
    size = min(wanted.size, PageSizes.size_from(call, wanted.from, Clock.now()))
    asked = Window { ..wanted, size }
    delivery = read_page(@api, path(size)) catch Miss { fault, problem } {
      if tasks.is_canceled() { fail problem }
      now = Clock.now()
      run = Calls.note_failure(call, fault, now)
      tries_again = PageSizes.note_failure(call, asked, fault, run, now)
      if problem.wait() > 0s {
        retry_after.note(call, problem.wait())
        retry_after.heed(call)
      }

      if not tries_again { fail problem }
      Log.line("asking the provider for fewer than {size} events: {problem}")
      continue
    }

    Calls.note_success(call)
    PageSizes.note_success(call, asked)
    if delivery.skipped is some(reason) { log_skipped(call, asked.from, reason) }
    return delivery
  }
}
