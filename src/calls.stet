// How each of the provider's two calls has been going, and so how much to ask of it next.
import ./failure { FailedTry, Failure }

pub type Call = live | events

// One value for each call. Unlike a Map, it never needs more memory, which may be full.
pub data PerCall<T> { live: T, events: T }

pub fn PerCall.of(self, call: Call) -> edit T {
  if call is :live { @live } else { @events }
}

// The most events that are asked for in one call.
pub const full_page = 500
pub type PageSize = Int where 1 <= it <= full_page

// Why a try failed.
pub type Fault =
  | too_slow
  | too_large
  | no_room
  | cut_off
  | bad_page
  | status(u16)
  | no_connection
  | hung_up

// Whether the page itself is the likely cause, so that a smaller one may do better.
table Fault.is_of_page(self) -> Bool {
  :too_slow or :too_large or :no_room or :cut_off or :bad_page => true
  :status(_) or :no_connection or :hung_up                     => false
}

// Anyone can read this, so it has none of the provider's words.
pub fn Fault.reason(self) -> Text {
  match self {
    :too_slow => "no response arrived in time"
    :too_large => "the response was too large"
    :no_room => "the response didn't fit in memory"
    :cut_off => "the response was cut off"
    :bad_page => "the response wasn't a page of events in JSON"
    :status(status) => "the provider answered with status {status}"
    :no_connection => "no connection could be made to the provider"
    :hung_up => "the connection ended with no response"
  }
}

// Any other fault may be the page's doing too, as when a gateway gives up on it. But a provider
// that's only busy now and then is read fastest in full pages.
const tries_before_blaming_the_page = 3

// A call is made at least every 35 seconds, so any extra tries fall in an outage's first minute.
const time_for_extra_tries = 20s

// How long to keep to a page that can be read, once a larger one from the same place has failed.
const time_before_growing = 30s

// A request for `size` events, from the number `from` on.
pub data Window { from: Int, size: PageSize }

pub type Health {
  pub readonly page_size: PageSize = full_page,
  failure: Failure? = none,
  one_event_failed: Bool = false,  // whether the latest try failed, though it was for just one
  last_read: Window? = none,
  may_grow_at: Moment? = none,  // It only holds back a page that starts where `last_read` did.
}

// A gap has the same page asked for again and again, which would keep growing into a broken event.
pub fn Health.size_from(self, from: Int, now: Moment) -> PageSize {
  // A call that's getting somewhere isn't held back.
  claim if @last_read?.from != from { result == @page_size }

  if @last_read is some(good) and good.from == from and now < (@may_grow_at else now) {
    min(@page_size, good.size)
  } else {
    @page_size
  }
}

fn Health.note_success(edit self, asked: Window) {
  claim @failure is none

  // Pages that work don't stay small.
  claim @page_size == 500 or @page_size >= 2 * old @page_size

  // If even one event couldn't be had, that was an outage or a bad event, and not the page's size.
  @page_size = if @one_event_failed { full_page } else { min(@page_size * 2, full_page) }
  @failure = none
  @one_event_failed = false
  if @last_read?.from != asked.from { @may_grow_at = none }
  @last_read = asked
}

// Returns whether to try again at once, with a smaller page.
fn Health.note_failure(edit self, call: Call, asked: Window, fault: Fault, now: Moment) -> Bool {
  claim @failure?.latest == FailedTry.call(call, fault)
  claim @failure?.since == ((old self).failure?.since else now)
  claim @failure?.tries == ((old self).failure?.tries else 0) + 1

  // However a call keeps failing, it isn't left asking for the same page.
  claim if @failure is some(failure) and failure.tries >= 3 {
    @page_size < asked.size or @page_size == 1
  }

  // An extra try is always for less, so there are only a few.
  claim if result { @page_size < asked.size }

  // Failing to get more from one place brings no extra call, and isn't soon repeated.
  claim if old @last_read is some(good) and good.from == asked.from and good.size < asked.size {
    not result and every time: Moment {
      if time < now + 30s { @size_from(asked.from, time) <= good.size }
    }
  }

  failure = Failure.after(@failure, :call(call, fault), now)
  @failure = failure
  @one_event_failed = asked.size == 1
  if fault.is_of_page() or failure.tries >= tries_before_blaming_the_page {
    @page_size = max(asked.size / 4, 1)
  }

  if @last_read is some(good) and good.from == asked.from and good.size < asked.size {
    @may_grow_at = now + time_before_growing
    return false
  }

  fault.is_of_page() and asked.size > 1 and now - failure.since < time_for_extra_tries
}

// It's only kept in memory, and all tasks and cores share it.
pub locked port Calls = Board { health, failures, note_success, note_failure }

pub type Board { live: Health = Health {}, events: Health = Health {} }

pub fn Board.new() -> Board { Board {} }

pub fn Board.health(self, call: Call) -> Health {
  if call is :live { @live } else { @events }
}

pub fn Board.failures(self) -> List<Failure> {
  claim result.is_empty() == (@live.failure is none and @events.failure is none)

  var failures = List<Failure>()
  if @live.failure is some(failure) { failures.push(failure) }
  if @events.failure is some(failure) { failures.push(failure) }
  failures
}

fn Board.health_to_edit(self, call: Call) -> edit Health {
  if call is :live { @live } else { @events }
}

pub fn Board.note_success(edit self, call: Call, asked: Window) {
  @health_to_edit(call).note_success(asked)
}

pub fn Board.note_failure(edit self, call: Call, asked: Window, fault: Fault, now: Moment) -> Bool {
  @health_to_edit(call).note_failure(call, asked, fault, now)
}
