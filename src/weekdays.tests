// When a time has its weekday alone, and when it has its date too.
import random
import test_tabs { css }
import server/scenarios { TestClient, wait }
import ../share/span { Minute }
import ./calendar { minute_of }
import ./exceptions
import ./helpers {
  first_card, seen_on, set_reply, teammate, time_off, times_in_table, wait_until, watching,
}
import ./main { play }
import ./model { odd_zones }
import ./plans
import ./steps
import ./watch_plan
import ./watches

with scenarios, test_tabs

// Returns the watch's address.
fn ask(asker: TestClient) -> Text {
  card = first_card(asker)
  asker.send(Server.steps.record(seen_on(card), none))
  "/watch/{card.id}"
}

// It's Tuesday March 2 at 09:00 for Ann, and Monday at 12:00 for Bo. Each comes with their id.
fn a_day_apart() -> ((TestClient, Text), (TestClient, Text)) {
  wait_until("03-01 20:00")
  (teammate("ann", "Pacific/Auckland"), teammate("bo", "America/Los_Angeles"))
}

const needed_by = ".verdict :is(strong, .their-clock)"

test "a week from a colleague's today has its date, though it's six days from yours" {
  play(() => {
    ((ann, _), (bo, bo_id)) = a_day_apart()
    ann.send(watching("Budget", bo_id, "2027-03-09T04:00:00Z"))
    (address, tab) = (ask(ann), ann.open_tab("/"))
    card: List<Text> = ["Needed by Tue, Mar 9, 2:00 PM", "That's Mon, Mar 8, 5:00 PM for them"]
    expect tab.texts(css(needed_by)) == card
    tab.visit(address)
    expect tab.texts(css(needed_by)) == card
    expect tab.texts(css("tbody small")) == ["Mon 12:00 PM for them", "Mon 1:00 PM for them"]

    bo.send(Server.exceptions.add(time_off("2027-03-01", "2027-03-05")))
    tab.reload()
    expect tab.texts(css(times_in_table))[2..]
      == ["Tue, Mar 9, 7:00 AM", "Mon, Mar 8, 10:00 AM for them"]
  })
}

test "six days from a colleague's today has no date, though it's a week from yours" {
  play(() => {
    ((_, ann_id), (bo, _)) = a_day_apart()
    bo.send(watching("Budget", ann_id, "2027-03-08T18:00:00Z"))
    _ = ask(bo)
    expect bo.open_tab("/").texts(css(needed_by))
      == ["Needed by Sun 8:00 PM", "That's Mon 5:00 PM for them"]
  })
}

// How a minute of February or March should read on that zone's clock, which doesn't go back then.
fn worded(zone_name: Str, minute: Int) -> Text {
  place = model.zone_named(zone_name)
  (today, shown) =
    (model.clock_in(place, minute_of(Clock.now())).date, model.clock_in(place, minute))
  is_near = today.through(today.plus_days(6) else never).has(shown.date)
  weekday = ["Thu", "Fri", "Sat", "Sun", "Mon", "Tue", "Wed"][shown.date.day_number() % 7]
  date: Text = if is_near {
    ""
  } else {
    ", {["Feb", "Mar"][shown.date.month - 2]} {shown.date.day},"
  }

  (hour, minutes) = (Int(shown.time.hour), Int(shown.time.minute))
  "{weekday}{date} {(hour + 11) % 12 + 1}:{minutes.zero_pad(2)} {if hour < 12 { "AM" } else { "PM" }}"
}

fn on_both(mine: Str, theirs: Str, minutes: [Minute]) -> List<Text> {
  minutes.flat_map(it => [worded(mine, it), "{worded(theirs, it)} for them"])
}

// Each run is a session in Chromium, which takes seconds.
type ZoneSeed = u8 where it < 16

test "a weekday alone is today or one of the next six days, on the clock that it's for" (
  seed: ZoneSeed,
) {
  set_time_limit(10m)
  play(() => {
    var rng = random.new(seed)
    wait(1m * rng.below(7 * 1440))

    // One of them is by the date line, so their dates often differ.
    var zones = [
      odd_zones[rng.below(odd_zones.size)],
      ["Pacific/Kiritimati", "Pacific/Pago_Pago"][seed % 2],
    ]
    rng.shuffle(edit zones)
    (mine, theirs) = (zones[0], zones[1])
    ((ann, _), (_, bo_id)) = (teammate("ann", mine), teammate("bo", theirs))
    set_reply(400)
    due = minute_of(Clock.now()) + 6 * 1440 + rng.below(3 * 1440)
    ann.send(Server.watches.add(bo_id, due, "Budget", 1 + rng.below(2)))
    address = ask(ann)
    plan = ann.send(Server.watch_plan.by_id(first_card(ann).id))
    tab = ann.open_tab(address)
    expect tab.texts(css(times_in_table))
      == on_both(mine, theirs, plan.messages.map(it => it.at.minute))
    if plan.card.outlook is :in_time(call) {
      latest = call.at.minute
      expect tab.texts(css(needed_by))
        == ["Needed by {worded(mine, latest)}", "That's {worded(theirs, latest)} for them"]
    }

    chosen = plan.card.due.local
    rounds = ann.send(Server.plans.with_colleague(bo_id, chosen.date, chosen.time)).rounds
    tab.visit("/plan/{bo_id}?date={chosen.date}&clock={chosen.time}")
    expect tab.texts(css(times_in_table))
      == on_both(mine, theirs, rounds.flat_map(it => [it.asked.minute, it.answered.minute]))
  })
}
