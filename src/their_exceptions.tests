// The colleague's exceptions on a card.
import calls { Seen }
import test_tabs { BrowserTab, css }
import server/scenarios { becomes_true }
import ../share/day_hours { clock }
import ./exceptions { Exception }
import ./helpers {
  Watcher, day, disable, exceptions_of, needing_from_bo, needing_from_maria, other_hours, time_off,
  wait_until,
}
import ./main { play }

with scenarios, test_tabs

fn Watcher.check_in(self, exceptions: [Exception]) {
  for exception in exceptions { @colleague.send(Server.exceptions.add(exception)) }
}

fn entries(tab: BrowserTab) -> List<Text> {
  tab.texts(css(".watch :is(dt, dd)")).chunks(2).map(parts => parts.join(": "))
}

// The board's card and the plan's have to agree, so this is for up to three entries.
fn Watcher.entries(self) -> List<Text> {
  tab = @ann.open_tab("/")
  found = entries(tab)
  expect tab.count(css(".their-exceptions p")) == if found.is_empty() { 0 } else { 1 }
  tab.click("Budget")
  expect entries(tab) == found
  tab.close()
  found
}

test "an open card lists the colleague's time off, until it's removed" {
  play(() => {
    watch = needing_from_bo(1)
    tab = watch.ann.open_tab(each(Text("/"), "/watch/{watch.id}"))
    before = tab.texts(css(".watch"))
    expect tab.count(css(".their-exceptions")) == 0 and tab.is_visible("Ask by Thu 5:00 PM")

    away = time_off("2027-03-03", "2027-03-04")
    watch.check_in([away])
    expect becomes_true(5s, () => tab.is_visible("Ask by Tue 5:00 PM"))
    expect entries(tab) == ["Wed, Mar 3 to Thu, Mar 4: Not working"]
    expect tab.is_visible("Their exceptions, with dates and times on their clock")

    watch.colleague.send(Server.exceptions.remove(Seen.of(away)))
    expect becomes_true(5s, () => tab.texts(css(".watch")) == before)
  })
}

test "entries are in date order, and time off runs on past the deadline" {
  play(() => {
    watch = needing_from_bo(1)
    watch.check_in([
      time_off("2027-03-15"),
      time_off("2027-03-05", "2027-03-12"),
      other_hours("2027-03-02", "09:00-12:00"),
    ])
    expect watch.entries()
      == ["Tue, Mar 2: 9:00 AM – 12:00 PM", "Fri, Mar 5 to Fri, Mar 12: Not working"]
  })
}

test "the list ends on the colleague's date at the deadline" {
  play(() => {
    (due, expected) = each(("07:59", List<Text>()), ("08:00", ["Fri, Mar 5: Not working"]))
    watch = needing_from_bo(1, due: "2027-03-05T{due}:00Z")
    watch.check_in([time_off("2027-03-05")])
    expect watch.entries() == expected
  })
}

test "time off begins no earlier than the colleague's today" {
  play(() => {
    watch = needing_from_bo(1)
    watch.check_in([time_off("2027-03-01", "2027-03-03")])
    wait_until("03-02 07:59")
    tab = watch.ann.open_tab("/")
    expect entries(tab) == ["Mon, Mar 1 to Wed, Mar 3: Not working"]
    expect becomes_true(70s, () => entries(tab) == ["Tue, Mar 2 to Wed, Mar 3: Not working"])
    tab.close()

    wait_until("03-04 07:59")
    expect watch.entries() == ["Wed, Mar 3: Not working"]
    wait_until("03-04 08:00")
    expect watch.entries().is_empty()
  })
}

test "the board shows three entries and counts the rest, and the plan shows them all" {
  play(() => {
    watch = needing_from_bo(1)
    days = ["Mon, Mar 1", "Tue, Mar 2", "Wed, Mar 3", "Thu, Mar 4", "Fri, Mar 5"]
    expected = days.map(it => "{it}: 10:00 AM – 2:00 PM")
    watch.check_in([1, 2, 3].map(it => other_hours("2027-03-0{it}", "10:00-14:00")))
    expect watch.entries() == expected[..3]

    watch.check_in([4, 5].map(it => other_hours("2027-03-0{it}", "10:00-14:00")))
    tab = watch.ann.open_tab("/")
    expect entries(tab) == expected[..3] and tab.is_visible("and 2 more")
    tab.click("Budget")
    expect entries(tab) == expected and tab.count(css(".their-exceptions p")) == 1
  })
}

test "added hours and leaving early are listed, and your own exceptions aren't" {
  play(() => {
    watch = needing_from_maria(1, due: "2027-03-08T17:00:00Z")
    watch.ann.send(Server.exceptions.add(time_off("2027-03-03")))
    watch.check_in([other_hours("2027-03-06", "10:00-12:00")])
    wait_until("03-01 15:00")
    watch.colleague.send(Server.exceptions.leave_early(day("2027-03-01"), clock("12:00"), ""))
    expect watch.entries() == ["Mon, Mar 1: 9:00 AM – 12:00 PM", "Sat, Mar 6: 10:00 AM – 12:00 PM"]
  })
}

test "a card lists nothing once it's done, its deadline has passed or the colleague has left" {
  play(() => {
    watch = needing_from_bo(1)
    watch.check_in([time_off("2027-03-05", "2027-03-12")])
    away = [Text("Fri, Mar 5 to Fri, Mar 12: Not working")]
    expect watch.entries() == away
    for _ in 0..2 { watch.record() }
    expect watch.card().outlook is :done and watch.entries().is_empty()
    watch.undo()
    expect watch.entries() == away

    if each(false, true) {
      disable(watch.colleague_id)
    } else {
      wait_until("03-05 17:00")
      expect watch.entries() == away
      wait_until("03-05 17:01")
    }

    expect watch.entries().is_empty()
  })
}

test "days off in a row are one entry, even where their private reasons split them for their owner" {
  play(() => {
    watch = needing_from_bo(1)
    watch.check_in([
      time_off("2027-03-04"),
      time_off("2027-03-05", reason: "Interview"),
      time_off("2027-03-06", "2027-03-09", "Moving"),
    ])
    expect exceptions_of(watch.colleague).size == 3
    expect watch.card().exceptions
      == [TheirException { date: day("2027-03-04"), until: day("2027-03-09"), hours: [] }]
    expect watch.entries() == ["Thu, Mar 4 to Tue, Mar 9: Not working"]
  })
}

test "the longest entries fit on a phone" {
  play(() => {
    watch = needing_from_bo(1)
    six = "10:00-10:30 11:00-11:30 12:00-12:30 13:00-13:30 22:00-22:30 23:00-23:30"
    watch.check_in([other_hours("2027-03-01", six), time_off("2027-03-03", "2027-11-24")])
    tab = watch.ann.open_tab(each(Text("/"), "/watch/{watch.id}"))
    tab.resize(390, 800)
    expect entries(tab)[0].starts_with("Mon, Mar 1: 10:00 AM – 10:30 AM, 11:00 AM – 11:30 AM, ")
    expect entries(tab)[1] == "Wed, Mar 3 to Wed, Nov 24: Not working"
    expect not tab.overflows_horizontally(css("html, .watch, .their-exceptions"))
  })
}
