// One try at reading a page from the provider.
import error
import tasks
import web
import ./calls { Fault }
import ./decode { Delivery, parse_page }

pub const call_time_limit = 5s

// Why no page was read. `problem` is for the log, and has any wait that the provider asked for.
pub data Miss { fault: Fault, problem: error.Error }

// Work that runs out of memory is stopped outright, so this is isolated to find out about that.
pub fn read_page(api: web.Client, path: Url) -> Delivery fails Miss {
  tasks.isolated(() => {
    // Without `truncate_body`, a refusal whose body isn't whole would lose its Retry-After.
    request = web.Request { truncate_body: true }
    body = whole_body(api, path, request) catch sent { fail Miss(request, sent) }
    parse_page(body) catch problem { fail Miss { fault: :bad_page, problem } }
  }) catch tasks.StopReport(stop) {
    fault: Fault = if stop.reason is :memory { :no_room } else { :bad_page }
    fail Miss { fault, problem: error.other("reading the provider's page was stopped: {stop}") }
  }
}

// Fails unless a 2xx arrives whole. This reads the body itself, since with `truncate_body`, `send`
// would read 16 MiB of a page that's declared to be larger.
fn whole_body(api: web.Client, path: Url, request: web.Request) -> List<u8> fails web.SendResult {
  var call = api.open(path, request, time_limit: call_time_limit)
  too_large = web.SendResult.too_large(call.response.status, :body)
  if (call.response.content_length() else 0) > request.max_body { fail too_large }

  var body = List<u8>(), piece = List<u8>()
  while call.next(edit piece) { body.extend(piece) }
  if call.response.truncated { fail too_large }
  body
}

fn Miss.new(request: web.Request, sent: web.SendResult) -> Miss {
  problem = match web.verdict(request, sent) {
    :retry(e) | :busy(e) | :outcome_unknown(e) | :give_up(e, _) => e
    :done(_) => panic("a read that failed isn't done")
  }

  Miss { fault: fault_if_unread(sent), problem }
}

// What's to blame if no page can be read from this result.
fn fault_if_unread(sent: web.SendResult) -> Fault {
  if sent.status() is some(status) and status is not 200..=299 { return :status(status) }
  match sent {
    :response(_) => :bad_page
    :too_large(_, _) => :too_large
    :timed_out | :truncated(_, :timed_out | :stalled | :out_of_time) => :too_slow
    :truncated(_, _) => :cut_off
    :not_sent(_) | :invalid(_) => :no_connection
    :lost(_) | :canceled(_) => :hung_up
  }
}
