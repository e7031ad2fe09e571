// How many events to ask for next, going by how a call's pages have fared.
import ./calls { Call, Fault, PerCall }
import ./failure { Failure }

// The most events that are asked for in one call.
pub const full_page = 500
pub type PageSize = Int where 1 <= it <= full_page

// Whether the page itself is the likely cause, so that a smaller one may do better.
table is_of_page(fault: Fault) -> Bool {
  :too_slow or :too_large or :no_room or :cut_off or :bad_page => true
  :status(_) or :no_connection or :hung_up                     => false
}

// Any other fault may be the page's doing too, as when a gateway gives up on it. But a provider
// that's only busy now and then is read fastest in full pages.
const tries_before_blaming_the_page = 3

// A call is made at least every 35 seconds, so any extra tries fall in an outage's first minute.
const time_for_extra_tries = 20s

// How long to keep to a page that can be read, once a larger one from the same place has failed.
const time_before_growing = 30s

// A request for `size` events, from the number `from` on.
pub data Window { from: Int, size: PageSize }

type Sizer {
  page_size: PageSize = full_page,
  one_event_failed: Bool = false,  // whether the latest try failed, though it was for just one
  last_read: Window? = none,
  may_grow_at: Moment? = none,  // It only holds back a page that starts where `last_read` did.
}

// A gap has the same page asked for again and again, which would keep growing into a broken event.
fn Sizer.size_from(self, from: Int, now: Moment) -> PageSize {
  // A call that's getting somewhere isn't held back.
  claim if @last_read?.from != from { result == @page_size }

  if @last_read is some(good) and good.from == from and now < (@may_grow_at else now) {
    min(@page_size, good.size)
  } else {
    @page_size
  }
}

fn Sizer.note_success(edit self, asked: Window) {
  // Pages that work don't stay small.
  claim @page_size == 500 or @page_size >= 2 * old @page_size

  // If even one event couldn't be had, that was an outage or a bad event, and not the page's size.
  @page_size = if @one_event_failed { full_page } else { min(@page_size * 2, full_page) }
  @one_event_failed = false
  if @last_read?.from != asked.from { @may_grow_at = none }
  @last_read = asked
}

// `run` has this try in it. Returns whether to try again at once, with a smaller page.
fn Sizer.note_failure(edit self, asked: Window, fault: Fault, run: Failure, now: Moment) -> Bool {
  // However a call keeps failing, it isn't left asking for the same page.
  claim if run.tries >= 3 { @page_size < asked.size or @page_size == 1 }

  // An extra try is always for less, so there are only a few.
  claim if result { @page_size < asked.size }

  // Failing to get more from one place brings no extra call, and isn't soon repeated.
  claim if old @last_read is some(good) and good.from == asked.from and good.size < asked.size {
    not result and every time: Moment {
      if time < now + 30s { @size_from(asked.from, time) <= good.size }
    }
  }

  @one_event_failed = asked.size == 1
  if is_of_page(fault) or run.tries >= tries_before_blaming_the_page {
    @page_size = max(asked.size / 4, 1)
  }

  if @last_read is some(good) and good.from == asked.from and good.size < asked.size {
    @may_grow_at = now + time_before_growing
    return false
  }

  is_of_page(fault) and asked.size > 1 and now - run.since < time_for_extra_tries
}

// It's only kept in memory, and all tasks and cores share it.
pub locked port PageSizes = Sizers { size_from, note_success, note_failure }

pub type Sizers { by_call: PerCall<Sizer> = PerCall { live: Sizer {}, events: Sizer {} } }

pub fn Sizers.new() -> Sizers { Sizers {} }

pub fn Sizers.size_from(self, call: Call, from: Int, now: Moment) -> PageSize {
  @by_call.of(call).size_from(from, now)
}

pub fn Sizers.note_success(edit self, call: Call, asked: Window) {
  @by_call.of(call).note_success(asked)
}

pub fn Sizers.note_failure(
  edit self,
  call: Call,
  asked: Window,
  fault: Fault,
  run: Failure,
  now: Moment,
) -> Bool {
  @by_call.of(call).note_failure(asked, fault, run, now)
}
