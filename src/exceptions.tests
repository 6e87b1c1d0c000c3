import tasks
import test_tabs { BrowserTab, css }
import server/saved_state
import server/scenarios { TestClient, kill, start, wait }
import ../share/day_hours { clock, stretches }
import ./helpers { day, exceptions_of, invited, other_hours, teammate, time_off, wait_until }
import ./main { play }

with scenarios

test "days off in a row are listed as one, unless their reasons differ" {
  play(() => {
    (ann, _) = teammate("ann", "UTC")
    apart = [
      time_off("2027-03-05", reason: "Moving"),
      time_off("2027-03-07", reason: "Moving"),
      other_hours("2027-03-08", "10:00-12:00", "Moving"),
    ]
    for exception in apart { ann.send(Server.exceptions.add(exception)) }
    ann.send(Server.exceptions.add(time_off("2027-03-03", "2027-03-04")))
    ann.send(Server.exceptions.add(time_off("2027-03-02")))
    expect exceptions_of(ann)[0] == time_off("2027-03-02", "2027-03-04")

    ann.send(Server.exceptions.remove(Seen.of(exceptions_of(ann)[0])))
    expect exceptions_of(ann) == apart
  })
}

test "an exception that makes no sense is refused, in plain words" {
  play(() => {
    (ann, _) = teammate("ann", "UTC")
    ann.send(Server.exceptions.add(time_off("2027-03-10")))
    week_of_mornings = Exception {
      ..other_hours("2027-03-02", "09:00-12:00"),
      until: day("2027-03-08"),
    }

    for (exception, why) in [
      (time_off("2027-02-28"), "That date has already passed."),
      (time_off("2027-03-04", "2027-03-03"), "The last day can't come before the first."),
      (time_off("2027-04-01", "9999-12-31"), "Choose dates within the next year."),
      (week_of_mornings, "Only time off can cover several days."),
      (time_off("2027-03-08", "2027-03-12"), "You already have an exception on March 10."),
    ] {
      expect ann.send(Server.exceptions.add(exception)) fails e and e.message.starts_with(why)
    }

    expect exceptions_of(ann) == [time_off("2027-03-10")]
    expect invited("bo").0.send(Server.exceptions.add(time_off("2027-03-10"))) fails e
      and e.message == "Post your weekly hours first."
  })
}

test "today is on the person's own clock, and last night's screen can't change it" {
  play(() => {
    (ann, _) = teammate("ann", "Pacific/Honolulu")  // It's still Sunday there, at 23:00.
    sunday = other_hours("2027-02-28", "20:00-00:00")
    ann.send(Server.exceptions.add(sunday))
    wait_until("03-01 10:00")
    expect exceptions_of(ann).is_empty()
    expect ann.send(Server.exceptions.remove(Seen.of(sunday))) fails e and e.kind is :not_found
    expect ann.send(Server.exceptions.leave_early(sunday.date, clock("21:00"), "")) fails e
      and e.message.starts_with("A new day has begun.")
  })
}

test "leaving early shortens today's exception and keeps its reason, but never adds hours" {
  play(() => {
    ((ann, _), today) = (teammate("ann", "UTC"), day("2027-03-01"))
    ann.send(Server.exceptions.add(other_hours("2027-03-01", "11:00-16:00", "Dentist")))
    ann.send(Server.exceptions.leave_early(today, clock("14:00"), ""))
    expect ann.send(Server.exceptions.leave_early(today, clock("15:00"), "")) fails e
      and e.message == "You've already finished by then."
    expect ann.send(Server.exceptions.leave_early(today, clock("10:00"), "")) fails e
      and e.message.starts_with("You haven't started by then.")
    expect ann.send(Server.exceptions.leave_early(today, clock("03:00"), "")) fails e
      and e.message.starts_with("That time has passed.")
    expect exceptions_of(ann) == [other_hours("2027-03-01", "11:00-14:00", "Dentist")]
  })
}

test "leaving a night shift at 03:00 doesn't cancel the evening before" with test_tabs {
  play(() => {
    (ann, _) = teammate("ann", "Pacific/Auckland", "00:00-05:00 21:00-00:00")  // It's 22:00 there.
    tab = ann.open_tab("/")
    tab.click("Leave early today")
    expect tab.has_text(css("dialog"), "Any hours after midnight belong to tomorrow")
    tab.type("I'm leaving at", "03:00")
    tab.click("Save exception")
    expect tab.has_text(css("dialog"), "That time has passed.") and exceptions_of(ann).is_empty()
  })
}

test "a leaving time that's over an hour past is refused, since it may be meant for tomorrow" {
  play(() => {
    (al, _) = teammate("al", "Pacific/Auckland", "00:00-00:00")  // It's 22:00 there.
    (today, too_long_ago) = (day("2027-03-01"), clock(each("03:00", "20:59")))
    expect al.send(Server.exceptions.leave_early(today, too_long_ago, "")) fails e
      and e.message.ends_with("add different hours for tomorrow.")
    expect exceptions_of(al).is_empty()
    al.send(Server.exceptions.leave_early(today, clock("21:00"), ""))
    expect exceptions_of(al) == [other_hours("2027-03-01", "00:00-21:00")]
  })
}

test "leaving in the minute that a stretch began doesn't cancel it, and a minute later is saved" {
  play(() => {
    ((ann, _), today) = (teammate("ann", "UTC", "05:00-07:00 08:00-17:00"), day("2027-03-01"))
    leaving = clock(each("08:00", "08:00:30"))
    expect ann.send(Server.exceptions.leave_early(today, leaving, "")) fails e
      and e.message.starts_with("That time has passed.")
    ann.send(Server.exceptions.leave_early(today, clock("08:01"), ""))
    expect exceptions_of(ann) == [other_hours("2027-03-01", "05:00-07:00 08:00-08:01")]
  })
}

test "keeping the afternoon is refused if nothing changes, or if they leave before they start" {
  play(() => {
    ((cy, _), today) = (teammate("cy", "UTC", "09:00-12:00 13:00-17:00"), day("2027-03-01"))
    afternoon = DayHours(stretches("13:00-17:00"))
    expect cy.send(
      Server.exceptions.leave_early(today, clock("12:00"), "", kept: afternoon)
    ) fails e and e.message == "That wouldn't change your hours."
    expect exceptions_of(cy).is_empty()
    cy.send(Server.exceptions.leave_early(today, clock("11:00"), "", kept: afternoon))
    expect exceptions_of(cy) == [other_hours("2027-03-01", "09:00-11:00 13:00-17:00")]

    wait_until("03-02 08:00")
    too_soon = Server.exceptions.leave_early(day("2027-03-02"), clock("08:30"), "", kept: afternoon)
    expect cy.send(too_soon) fails e and e.message.starts_with("You haven't started by then.")
  })
}

test "a change frees the old dates, and a screen from before it is refused" {
  play(() => {
    (ann, _) = teammate("ann", "UTC")
    (long, short) = (time_off("2027-03-02", "2027-03-05"), time_off("2027-03-02"))
    ann.send(Server.exceptions.add(long))
    _ = ann.send(Server.exceptions.change(long.date, Edit.of(long, short)))

    stale = Server.exceptions.change(long.date, Edit.of(long, time_off("2027-03-09")))
    expect ann.send(stale) fails e and e.code == "changed_elsewhere"
    expect ann.send(Server.exceptions.remove(Seen.of(long))) fails e
      and e.code == "changed_elsewhere"
    expect exceptions_of(ann) == [short]
  })
}

test "of three devices that add to one date at once, only one succeeds" {
  play(() => {
    (ann, _) = teammate("ann", "UTC")
    tries = ["09:00-10:00", "11:00-12:00", ""].map(hours => other_hours("2027-03-02", hours))
    replies = tasks.map_index(3, i => ann.post_call(Server.exceptions.add(tries[i])))
    expect replies.count(reply => reply.status() == 200) == 1
    expect exceptions_of(ann)
      == [tries[replies.find_where(reply => reply.status() == 200) else never]]
  })
}

test "an exception is saved whole and once, even if the server crashes or its disk fails" {
  play(() => {
    ((ann, _), trip) = (teammate("ann", "UTC"), time_off("2027-03-02", "2027-03-05", "Wedding"))
    same_call = ann.with_header("idempotency-key", "trip")
    _ = simulate(() => same_call.post_call(Server.exceptions.add(trip)))
    same_call.send(Server.exceptions.add(trip))
    kill()
    start([])
    expect exceptions_of(ann) == [trip]
  })
}

test "reasons are forgotten when they're over a week old, and their hours after six weeks" {
  var db = State {}
  tx = saved_state.fake_tx("ann", day("2027-03-10").start_of_day())
  put(edit db, tx, time_off("2027-03-01", "2027-03-04", "Flu"))
  forget_old(edit db, tx)
  expect db.reasons.all().keys().map(key => key.1) == [day("2027-03-03"), day("2027-03-04")]
  expect db.exceptions.size() == 4

  forget_old(edit db, saved_state.fake_tx("ann", day("2027-04-14").start_of_day()))
  expect db.exceptions.all().keys().map(key => key.1) == [day("2027-03-03"), day("2027-03-04")]
  expect db.reasons.size() == 0
}

// ## Through the page

test "someone leaves early, which is saved once whatever the network does" with test_tabs {
  play(() => {
    tab = teammate("ann", "UTC").0.open_tab("/hours")
    tab.click("Leave early today")
    tab.type("I'm leaving at", "15:30")
    tab.type("Private reason", "School play")
    tab.set_network(each(:ok, :lost_reply(1), :repeat(5s)))
    tab.click("Save exception")
    wait(45s)
    expect tab.texts(css(".exceptions :is(strong, small)"))
      == ["Mon, Mar 1", "9:00 AM – 3:30 PM", "School play"]
    expect tab.count(css("dialog")) == 0
  })
}

const next_shift = "10:00 PM – 12:00 AM"

// It's 03:00 on her clock.
fn nia_on_nights() -> TestClient {
  teammate("nia", "America/Chicago", "00:00-06:00 22:00-00:00").0
}

test "someone who leaves a night shift early keeps the next one if they tick it" with test_tabs {
  play(() => {
    nia = nia_on_nights()
    tab = nia.open_tab("/")
    tab.click("Leave early today")
    tab.type("I'm leaving at", "04:00")
    (is_ticked, hours) = each((true, "00:00-04:00 22:00-00:00"), (false, "00:00-04:00"))
    if is_ticked { tab.click(next_shift) }
    tab.click("Save exception")
    expect exceptions_of(nia) == [other_hours("2027-03-01", hours)]
  })
}

fn offered(tab: BrowserTab) -> List<Text> { tab.texts(css("dialog fieldset label")) }
fn preview(tab: BrowserTab) -> List<Text> { tab.texts(css("dialog [role=status] strong")) }

test "the dialog offers what leaving would drop whole, and shows what will be saved"
    with test_tabs {
  play(() => {
    nia = nia_on_nights()
    tab = nia.open_tab("/hours")
    for is_reopened in [false, true] {
      tab.click("Leave early today")
      expect offered(tab) == [] and preview(tab) == []
      tab.type("I'm leaving at", "04:00")
      expect offered(tab) == [next_shift] and not tab.is_checked(next_shift)
      expect preview(tab) == ["12:00 AM – 4:00 AM"]
      tab.click(next_shift)
      expect preview(tab) == ["12:00 AM – 4:00 AM, 10:00 PM – 12:00 AM"]
      if not is_reopened { tab.click("Cancel") }
    }

    tab.type("I'm leaving at", "23:00")
    expect offered(tab) == [] and preview(tab) == ["12:00 AM – 6:00 AM, 10:00 PM – 11:00 PM"]
    tab.click("Save exception")
    expect exceptions_of(nia) == [other_hours("2027-03-01", "00:00-06:00 22:00-23:00")]
  })
}

test "a tick is refused if its stretch has changed elsewhere, and trying again works"
    with test_tabs {
  play(() => {
    (nia, moved) = (nia_on_nights(), other_hours("2027-03-01", "00:00-06:00 23:00-00:00"))
    tab = nia.open_tab("/hours")
    tab.click("Leave early today")
    tab.type("I'm leaving at", "04:00")
    tab.click(next_shift)

    // The change comes before she presses Save, or while that's on its way.
    if each(true, false) {
      nia.send(Server.exceptions.add(moved))
      wait(5s)
      tab.click("Save exception")
    } else {
      tab.set_network(:late_request(5s))
      tab.click("Save exception")
      nia.send(Server.exceptions.add(moved))
      tab.set_network(:ok)
    }

    wait(45s)
    expect tab.has_text(css("dialog"), "Your hours today have changed.")
      and exceptions_of(nia) == [moved]
    (is_ticked, hours) = each((true, "00:00-04:00 23:00-00:00"), (false, "00:00-04:00"))
    if is_ticked { tab.click("11:00 PM – 12:00 AM") }
    tab.click("Save exception")
    expect exceptions_of(nia) == [other_hours("2027-03-01", hours)]
  })
}

test "a dialog that's left open is refused once for each new day, and trying again works"
    with test_tabs {
  set_time_limit(3m)
  play(() => {
    (ann, _) = teammate("ann", "UTC")
    tab = ann.open_tab(each("/hours", "/"))
    tab.click("Leave early today")
    tab.type("I'm leaving at", "15:30")
    tab.type("Private reason", "School play")
    nights = each(0..3)
    for _ in 0..nights {
      tab.hide()
      wait(24h)
      tab.show()

      // A try that never arrives hasn't told them of the new day.
      if each(false, true) {
        tab.set_network(:offline)
        tab.click("Save exception")
        wait(1m)
        tab.set_network(:ok)
        wait(1m)
      }

      tab.click("Save exception")
      expect tab.has_text(css("dialog"), "A new day has begun.") and exceptions_of(ann).is_empty()
    }

    wait(1s)
    tab.click("Save exception")
    expect exceptions_of(ann)
      == [other_hours("2027-03-0{1 + nights}", "09:00-15:30", "School play")]
  })
}

test "someone adds time off and a late start, changes one and removes the other" with test_tabs {
  play(() => {
    tab = teammate("ann", "UTC").0.open_tab("/hours")
    expect tab.is_visible("Nothing is coming up, so your usual week applies.")
    tab.click("Time off")
    tab.type("Date", "2027-03-04")
    tab.type("Last day off (optional)", "2027-03-08")
    tab.click("Save exception")
    tab.click("Different hours")
    tab.type("Date", "2027-03-05")
    tab.type("Exception start 1", "11:00")
    tab.click("Save exception")
    expect tab.is_visible("You already have an exception on March 5. Change or remove that one.")
    tab.type("Date", "2027-03-02")
    tab.click("Save exception")
    expect tab.texts(css(".exceptions :is(strong, small)"))
      == ["Tue, Mar 2", "11:00 AM – 5:00 PM", "Thu, Mar 4 to Mon, Mar 8", "Not working"]

    tab.click("Change Tue, Mar 2")
    tab.type("Date", "2027-03-03")
    tab.click("Save exception")
    tab.click("Remove Thu, Mar 4 to Mon, Mar 8")
    tab.click("Remove")
    expect tab.texts(css(".exceptions :is(strong, small)")) == ["Wed, Mar 3", "11:00 AM – 5:00 PM"]
  })
}

// The start and the end of each stretch that "Different hours" opens with.
fn suggested_hours(tab: BrowserTab) -> List<Text> {
  tab.click("Different hours")
  found = List.filled_by(tab.count(css("dialog .stretch")), i => {
    Text("{tab.value("Exception start {i + 1}")}-{tab.value("Exception end {i + 1}")}")
  })

  tab.click("Cancel")
  found
}

test "different hours start from today's, or office hours on a day off, which can't be left early"
    with test_tabs {
  play(() => {
    tab = teammate("cy", "Europe/London", "08:00-12:00 13:00-16:00").0.open_tab("/hours")
    expect suggested_hours(tab) == ["08:00-12:00", "13:00-16:00"]
    expect tab.is_visible("Leave early today")
    tab.click("Time off")
    tab.click("Save exception")
    expect suggested_hours(tab) == ["09:00-17:00"]
    expect not tab.is_visible("Leave early today")
    tab.click("Board")
    expect tab.is_visible("Who can still get back to you?")
    expect not tab.is_visible("Leave early today")
  })
}
