// Cy, in Kolkata, works from 03:30 to 11:30 on Ann's clock.
import calls
import test_tabs { css }
import server/scenarios { becomes_true, wait }
import ../share/day_hours { clock }
import ./exceptions
import ./helpers {
  ann_and_bo, day, disable, invited, place, post_hours, teammate, time_off, wait_until, watching,
}
import ./main { play }
import ./people
import ./plans

with scenarios, test_tabs

test "the board shows everyone's day on the viewer's clock, and what fits with each" {
  play(() => {
    ((ann, _, _), _) = (ann_and_bo(), teammate("cy", "Asia/Kolkata"))
    tab = ann.open_tab("/")
    expect tab.texts(css(".person strong")) == ["ann (you)", "cy", "bo"]
    expect tab.texts(css(".place"))
      == ["Mon 9:00 AM in London", "Mon 2:30 PM in Kolkata", "Mon 1:00 AM in Los Angeles"]
    expect tab.texts(css(".person .status"))
      == ["Working, stops in 8h", "Working, stops in 2h 30m", "Back in 8h"]
    expect tab.texts(css(".hours small"))
      == ["9:00 AM – 5:00 PM", "3:30 AM – 11:30 AM · 2 h 30 min with you", "5:00 PM – 12:00 AM"]
    expect place(tab, ".board .shared") == "left: 37.5%; width: 10.42%;"

    // Cy answers at 10:00 on Monday, at 04:00 and 11:00 on Tuesday, and then daily at 04:30 and
    // 11:00.
    expect tab.texts(css("a.fit :is(strong, small)"))
      == ["9 exchanges", "Ask by Fri 10:30 AM", "4 exchanges", "Ask by Thu 5:00 PM"]
  })
}

test "the day and the deadline can be changed, and a plan opens with that deadline" {
  play(() => {
    tab = ann_and_bo().0.open_tab("/")
    expect tab.is_disabled("Previous day")
    tab.click("Next day")
    expect tab.is_visible("Tue, Mar 2") and tab.is_visible("12:00 AM – 1:00 AM, 5:00 PM – 12:00 AM")
    tab.type("Deadline", "2027-03-01")
    tab.press("enter")
    expect tab.is_visible("None fit")
    tab.type("At, on your clock", "18:00")
    tab.press("enter")
    expect tab.is_visible("None fit")  // Bo's answer would come an hour after Ann has gone.
    tab.type("Deadline", "2027-03-02")
    tab.press("enter")
    expect tab.texts(css("a.fit :is(strong, small)")) == ["1 exchange", "Ask by Mon 5:00 PM"]

    tab.click(css("a.fit"))
    expect tab.value("Deadline") == "2027-03-02" and tab.value("At, on your clock") == "18:00"
    tab.visit("/?day=9999-12-31&date=2020-01-01")
    expect tab.is_visible("Wed, Mar 31") and tab.count(css("a.fit")) == 0
  })
}

test "the day and the deadline are chosen apart, and both outlast a reload" {
  play(() => {
    tab = ann_and_bo().0.open_tab("/")
    for _ in 0..2 { tab.click("Next day") }
    tab.type("Deadline", "2027-03-03")
    shown = css(".day-picker h2, a.fit :is(strong, small)")
    expect tab.texts(shown) == ["Wed, Mar 3", "2 exchanges", "Ask by Tue 5:00 PM"]
    tab.reload()
    expect tab.texts(shown) == ["Wed, Mar 3", "2 exchanges", "Ask by Tue 5:00 PM"]
    expect tab.value("Deadline") == "2027-03-03"
    tab.click("Back to today")
    expect tab.texts(shown) == ["Mon, Mar 1", "2 exchanges", "Ask by Tue 5:00 PM"]
    expect tab.value("Deadline") == "2027-03-03"
  })
}

test "on Friday evening, choosing a later time keeps next Friday's date" {
  play(() => {
    (ann, _, _) = ann_and_bo()
    wait_until("03-05 18:00")
    tab = ann.open_tab("/")
    expect tab.value("Deadline") == "2027-03-12"
    tab.type("At, on your clock", "19:00")
    tab.press("enter")
    expect tab.texts(css(".heading .fit")) == ["Before Fri, Mar 12, 7:00 PM"]
  })
}

test "an open board shows that a colleague is leaving early, but not why" {
  play(() => {
    ((ann, _), (cy, _)) = (teammate("ann", "Europe/London"), teammate("cy", "Asia/Kolkata"))
    tab = ann.open_tab("/")
    cy.send(Server.exceptions.leave_early(day("2027-03-01"), clock("15:00"), "Interview"))
    shortened = "3:30 AM – 9:30 AM · 30 min with you · Exception on Mon, Mar 1"
    expect becomes_true(5s, () => tab.is_visible(shortened))
    expect not ann.post_call(Server.board.overview(none, none, none)).contains("Interview")
  })
}

test "someone on long leave is away, and someone who has left is gone" {
  play(() => {
    (ann, bo, bo_id) = ann_and_bo()
    bo.send(Server.exceptions.add(time_off("2027-03-01", "2027-06-01")))
    tab = ann.open_tab("/")
    expect tab.is_visible("Away for a month or more") and tab.is_visible("None fit")
    disable(bo_id)
    expect becomes_true(5s, () => tab.texts(css(".person strong")) == ["ann (you)"])
  })
}

test "someone who is back in four weeks isn't away" {
  play(() => {
    (ann, bo, _) = ann_and_bo()
    bo.send(Server.exceptions.add(time_off("2027-03-01", "2027-03-29")))
    board = ann.send(Server.board.overview(none, none, none)) else never

    // Bo's clocks have gone forward by then, so he starts at 16:00 UTC.
    expect board.colleagues[0].presence == :off((29 * 24 + 7) * 60)
  })
}

test "a newcomer is led to post their hours, and then sees the board" {
  play(() => {
    tab = invited("ann").0.open_tab("/")
    tab.click("Post my hours")
    tab.click("Save hours")
    tab.click("Board")
    expect tab.is_visible("Your colleagues will appear here once they've posted their hours.")
  })
}

test "a member is reminded to confirm, and can't tell whether a colleague has" {
  play(() => {
    (ann, bo, bo_id) = ann_and_bo()
    wait_until("03-08 09:00")
    (overview, plan) =
      (Server.board.overview(none, none, none), Server.plans.with_colleague(bo_id, none, none))
    before = (ann.send(overview), ann.send(plan))

    tab = bo.open_tab("/")
    tab.click("Check them")
    tab.click("Confirm my hours")
    tab.click("Board")
    expect not tab.is_visible("Check them")
    expect (ann.send(overview), ann.send(plan)) == before
  })
}

test "a double click removes just one row, in every list that doesn't ask first" {
  set_time_limit(2m)
  play(() => {
    ((ann, _), (_, bo_id)) = (invited("ann", :lead), teammate("bo", "UTC"))
    post_hours(ann, "UTC", "08:00-10:00 11:00-13:00 14:00-16:00")
    for name in ["cy", "di", "ed"] {
      ann.send(Server.people.invite(name, "{name}@example.com", :member))
      ann.send(watching(name, bo_id, "2027-03-05T12:00:00Z"))
    }

    (address, opener, prefix) = each(
      ("/hours", "", "Remove Monday hours"),
      ("/hours", "Different hours", "Remove Exception hours"),
      ("/", "", "Stop watching"),
      ("/people", "", "Delete"),
    )
    tab = ann.open_tab(address)
    if opener != "" { tab.click(opener) }
    suffixes: [Str] = match address {
      "/" => ["cy", "di"]
      "/people" => ["cy@example.com", "di@example.com"]
      else => ["1", "2"]
    }

    tab.double_click("{prefix} {each(suffixes)}")
    wait(2s)
    expect tab.count(css("[aria-label^='{prefix}']")) == 2
  })
}

test "no screen panics or hangs under random use" {
  set_time_limit(3m)
  play(() => {
    (ann, _, bo_id) = ann_and_bo()
    ann.open_tab(each(Text("/"), "/hours", "/plan/{bo_id}")).run_random_steps(40)
  })
}

test "the label for now doesn't overprint the lines about you, at any hour or width" {
  set_time_limit(2m)
  play(() => {
    (ann, _, _) = ann_and_bo()
    wait_until(each("03-01 09:00", "03-01 17:00", "03-02 01:00"))
    tab = ann.open_tab("/")
    for width in [360, 390, 800, 1280] {
      tab.resize(width, 800)
      label = tab.bounding_box(css(".now span"))
      expect not tab.bounding_boxes(css(".person small, .axis span")).any(it => it.overlaps(label))
    }
  })
}
