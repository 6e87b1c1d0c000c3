// The colleague and the deadline that have been chosen, for the board and for a plan.
//
// What's chosen is in the address, which changes at once. What's shown is a screen's parameters and
// figures, which only change when the server's reply comes. On a slow connection they differ, in
// one of two ways:
// - A new deadline has been chosen, and the screen still has the figures for the old one.
// - The screen is being left, as for another colleague's plan. It stays until the next has come,
//   but the address is already the next one's.
//
// So fields and links go by what's chosen, and saving waits until that `is_shown`.
import router
import time { Date, TimeOfDay }
import web
import ../../src/deadline { Deadline }

// A deadline that was chosen while this is true would be lost with the screen.
pub live is_leaving = router.url != router.shown_url()

// The address that the screen had until then. `shown_url` forgets a choice whose reply hadn't come.
var url_before_leaving = ""

task keep_url {
  run while not @is_leaving
  restart on router.url

  @url_before_leaving = router.url
}

live chosen_date = Date.parse(in_address("date"))
live chosen_clock = TimeOfDay.parse(in_address("clock"))

fn in_address(name: Str) -> Text {
  url = if @is_leaving { @url_before_leaving } else { router.url }
  web.query_pairs(url).first_where(it => it.0 == name)?.1 else ""
}

// Until one is chosen, it's the server's choice, which is the one that's shown.
pub fn deadline(shown: Deadline) -> (Date, TimeOfDay) {
  (@chosen_date else shown.local.date, @chosen_clock else shown.local.time)
}

// While another colleague's plan loads, only the address has their id.
pub fn colleague_id(shown_id: Str) -> Text {
  if router.segments() is ["plan", next_id] { next_id } else { shown_id }
}

// Whether a screen with these parameters has the figures for what's chosen.
pub fn is_shown(date: Date?, clock: TimeOfDay?) -> Bool {
  not @is_leaving and date == @chosen_date and clock == @chosen_clock
}

// Both are set, since the server's choice of a Friday depends on the time. If they were kept in a
// view's var, Stet would take them for unsaved typing, and warn when the screen is left.
pub fn set_deadline(date: Date, clock: TimeOfDay) {
  router.replace(router.with_current_query("?date={date}&clock={clock}"))
}

// Going here chooses that colleague, and keeps the chosen deadline.
pub fn plan_address(id: Str, shown: Deadline) -> Href {
  (date, clock) = deadline(shown)
  "/plan/{id}?date={date}&clock={clock}"
}
