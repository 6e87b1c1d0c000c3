import calls
import test_tabs { BrowserTab, css }
import server/scenarios { anonymous, becomes_true, wait }
import ../share/day_hours { clock }
import ./exceptions
import ./helpers {
  ann_and_bo, day, disable, enable, figures, invited, other_hours, place, set_reply, teammate,
  time_off, times_in_table, wait_until, watching,
}
import ./lead { ReplyMinutes }
import ./main { play }

with scenarios

test "two people who never overlap fit one exchange a day" with test_tabs {
  play(() => {
    (ann, _, bo_id) = ann_and_bo()
    tab = ann.open_tab("/plan/{bo_id}")
    expect tab.value("Deadline") == "2027-03-05" and tab.value("At, on your clock") == "17:00"
    expect tab.is_visible("It's Mon 1:00 AM in Los Angeles.")
    expect figures(tab) == ["4", "Thu 5:00 PM", "Mon 6:00 PM"]
    expect tab.texts(css(".stats dd + dd"))
      == ["at 1 h of work for each reply", "in 3d 8h", "in 9h"]
    expect tab.texts(css("tbody div:has(+ small)")) == [
      "Mon 9:00 AM", "Mon 6:00 PM", "Tue 10:00 AM", "Tue 6:00 PM",
      "Wed 10:00 AM", "Wed 6:00 PM", "Thu 10:00 AM", "Thu 6:00 PM",
    ]
    expect tab.texts(css("tbody small"))[..2] == ["Mon 1:00 AM for them", "Mon 10:00 AM for them"]
    expect tab.texts(css(".last-calls strong"))
      == ["Thu 5:00 PM", "Wed 5:00 PM", "Tue 5:00 PM", "Mon 5:00 PM"]
    expect tab.is_visible("Outside your hours, one question could wait until Fri 12:00 AM.")
    expect tab.count(css(".alert")) == 0
  })
}

test "an open plan follows an exception, the reply time and the clock" with test_tabs {
  play(() => {
    (ann, bo, bo_id) = ann_and_bo()
    tab = ann.open_tab("/plan/{bo_id}")
    bo.send(Server.exceptions.add(time_off("2027-03-04", reason: "Interview")))
    expect becomes_true(5s, () => figures(tab) == ["3", "Wed 5:00 PM", "Mon 6:00 PM"])

    // Bo needs all of Monday and an hour of Tuesday. Ann's follow-up then takes her until Thursday.
    set_reply(540)
    expect becomes_true(5s, () => figures(tab) == ["1", "Tue 5:00 PM", "Tue 6:00 PM"])
    expect tab.is_visible("in 1d 8h")
    expect becomes_true(70s, () => tab.is_visible("in 1d 7h"))
  })
}

test "a plan says why nothing fits" with test_tabs {
  play(() => {
    (ann, _, bo_id) = ann_and_bo()
    tab = ann.open_tab("/plan/{bo_id}?date=2027-03-01")
    expect tab.texts(css(".alert"))
      == ["bo has too little working time left to answer before this deadline."]
    tab.hide()
    wait_until("03-01 18:00")
    tab.show()
    tab.visit("/plan/{bo_id}?clock=18:30")
    for (date, why) in [
      ("2027-03-01", "Nothing fits, since you won't be at work again by the deadline."),
      ("0001-01-01", "That deadline has already passed. Choose a later one."),
      ("2027-04-01", "Choose a deadline within 30 days."),
      ("9999-12-31", "Choose a deadline within 30 days."),
    ] {
      tab.type("Deadline", date)
      tab.press("enter")
      expect tab.texts(css(".alert")) == [why]
    }

    tab.visit("/plan/{bo_id}?date=2027-03-02&clock=09:00")
    expect figures(tab) == ["0", "None in time", "None in time"]
    expect tab.texts(css(".alert"))
      == ["To hear back in time, you'd have to ask outside your hours, by Tue 12:00 AM."]
  })
}

test "choosing another colleague plans with their hours" with test_tabs {
  play(() => {
    ((ann, _, bo_id), _) = (ann_and_bo(), teammate("cy", "America/New_York"))
    ann.send(Server.exceptions.add(other_hours("2027-03-05", "09:00-13:00")))
    tab = ann.open_tab("/plan/{bo_id}")
    tab.type("Colleague", "cy")
    expect figures(tab) == ["8", "Thu 5:00 PM", "Mon 3:00 PM"]
  })
}

test "after Friday's deadline the next Friday is suggested, and a clock change is followed" {
  play(() => {
    (ann, _, bo_id) = ann_and_bo()
    wait_until("03-12 17:01")  // That's Friday, and Bo's clocks go forward on Sunday.
    plan = ann.send(Server.plans.with_colleague(bo_id, none, none))
    expect plan.due.local
      == Reading { date: day("2027-03-19"), time: clock("17:00"), coming: :only }
    expect plan.rounds.map(round => round.answered.mine.time) == List.filled(5, clock("17:00"))
  })
}

test "a latest moment in the hour that's repeated says which coming it is" with test_tabs {
  set_time_limit(2m)
  play(() => {
    // On Sunday, November 7, New York's clocks show 01:30 at 05:30 UTC, and again at 06:30.
    wait_until("11-04 09:00")
    ((ann, _), (bo, bo_id)) = (teammate("ann", "America/New_York"), teammate("bo", "UTC"))
    ann.send(Server.exceptions.add(other_hours("2027-11-07", "00:00-04:00")))
    bo.send(Server.exceptions.add(other_hours("2027-11-07", "05:00-13:00")))
    ann.send(watching("Launch", bo_id, "2027-11-07T07:30:00Z"))
    (reply, side) = each((ReplyMinutes(120), "before"), (ReplyMinutes(60), "after"))
    set_reply(reply)

    latest: Text = "Sun 1:30 AM ({side} the clocks go back)"
    tab = ann.open_tab("/?date=2027-11-07&clock=02:30")
    expect tab.texts(css(".verdict strong, a.fit small")) == ["Ask by {latest}", "Ask by {latest}"]
    tab.click(css("a.fit"))
    expect figures(tab)[1] == latest and tab.texts(css(".last-calls strong"))[0] == latest
  })
}

test "there's no plan for a visitor, with yourself, or with someone who isn't on the board" {
  play(() => {
    ((ann, bo, bo_id), (cy, cy_id)) = (ann_and_bo(), invited("cy"))
    with_bo = Server.plans.with_colleague(bo_id, none, none)
    expect anonymous().send(with_bo) fails e and e.kind is :signed_out
    expect bo.send(with_bo) fails e and e.message == "Choose someone other than yourself."
    expect cy.send(with_bo) fails e and e.message == "Post your weekly hours first."
    expect ann.send(Server.plans.with_colleague(cy_id, none, none)) fails e and e.kind is :not_found

    disable(bo_id)
    expect ann.send(with_bo) fails e and e.message == "That person isn't on the board."
    enable(bo_id)
    expect ann.send(with_bo).rounds.size == 4
  })
}

test "the drawing puts each reply inside its writer's hours, even across midnight" with test_tabs {
  play(() => {
    (ann, bo, bo_id) = ann_and_bo()
    set_reply(360)

    // On Ann's clock, Bo now works from Monday at 21:00 until 06:00.
    bo.send(Server.exceptions.add(other_hours("2027-03-01", "13:00-22:00")))
    tab = ann.open_tab("/plan/{bo_id}?date=2027-03-03&clock=12:00")
    expect tab.texts(css(".chain .date strong")) == ["Mon", "Tue", "Wed"]
    expect tab.texts(css(".chain .replying")) == ["A1", "Q2", "A1", "A2"]
    for (date, piece, style) in [
      ("01", ".now", "left: 37.5%;"),
      ("01", ".question", "left: 37.5%;"),
      ("01", ".mine .work", "left: 37.5%; width: 33.33%;"),
      ("01", ".waiting", "left: 37.5%; width: 62.5%;"),
      ("01", ".track:not(.mine) .replying", "left: 87.5%; width: 12.5%;"),
      ("01", ".exception", "left: 70.83%; width: 16.67%;"),
      ("02", ".mine .waiting", "left: 12.5%; width: 50%;"),
      ("02", ".mine .replying", "left: 37.5%; width: 25%;"),
      ("02", ".question ~ .answer", "left: 95.83%;"),
      ("02", ".last_call", "left: 70.83%;"),
      ("03", ".deadline", "left: 50%;"),
    ] {
      expect place(tab, "[data-date='2027-03-{date}'] {piece}") == style
    }
  })
}

test "the drawing's tips give each reply's time, and an exception's hours but not its reason"
    with test_tabs {
  play(() => {
    (ann, bo, bo_id) = ann_and_bo()
    bo.send(Server.exceptions.add(time_off("2027-03-03", reason: "Interview")))
    tab = ann.open_tab("/plan/{bo_id}")
    day_off = "Exception on Wed, Mar 3, local time: Not working"
    for (date, piece, tip) in [
      ("01", ".replying", "Answer 1 comes Mon 6:00 PM"),
      ("02", ".mine .replying", "Question 2 goes Tue 10:00 AM"),
      ("03", ".exception", day_off),
      ("04", ".exception", day_off),
    ] {
      expect tab.attribute(css("[data-date='2027-03-{date}'] {piece}"), "data-tip") == tip
    }
  })
}

test "the colleague's clock is drawn again after it goes forward" with test_tabs {
  play(() => {
    (ann, _, bo_id) = ann_and_bo()
    tab = ann.open_tab("/plan/{bo_id}?date=2027-03-16")
    expect tab.texts(css(".axis span:first-child"))
      == ["12:00 AM", "4:00 PM", "12:00 AM", "4:00 PM", "12:00 AM", "5:00 PM"]
  })
}

test "a plan of thousands of exchanges is counted right, and is listed a page at a time"
    with test_tabs {
  set_time_limit(3m)
  play(() => {
    ((ann, _), (_, bo_id)) =
      (teammate("ann", "UTC", "00:00-00:00"), teammate("bo", "UTC", "00:00-00:00"))
    set_reply(5)
    tab = ann.open_tab("/plan/{bo_id}?date=2027-03-31&clock=09:00")
    expect figures(tab)[0] == "{22 * 24 * 6}"  // There are 22 weekdays, with six exchanges an hour.
    expect tab.count(css("tbody tr")) == 25
  })
}

test "an answer that comes just as the asker stops work needs no warning" {
  play(() => {
    ((ann, _), (_, cy_id)) = (teammate("ann", "UTC"), teammate("cy", "UTC"))
    plan = ann.send(Server.plans.with_colleague(cy_id, none, none))
    expect plan.last_calls[0].mine.time == clock("16:00") and plan.cutoff is some(:at_deadline)
  })
}

// Ann leaves at 14:00 on Thursday, and Bo takes his Wednesday off.
fn plan_with_exceptions() -> BrowserTab {
  (ann, bo, bo_id) = ann_and_bo()
  ann.send(Server.exceptions.add(other_hours("2027-03-04", "09:00-14:00")))
  bo.send(Server.exceptions.add(time_off("2027-03-03")))
  ann.open_tab("/plan/{bo_id}")
}

test "on a phone, every time in the table of steps is on the screen" with test_tabs {
  play(() => {
    tab = plan_with_exceptions()
    tab.resize(390, 800)
    times = tab.bounding_boxes(css(times_in_table))
    expect times.size == 12
    expect times.count(it => it.x + it.width > 390.0) == 0
  })
}

test "the drawing names both lanes on each day, and labels the first question" with test_tabs {
  play(() => {
    tab = plan_with_exceptions()
    expect tab.texts(css(".lane-names")) == List.filled(5, Text("You bo"))
    expect tab.texts(css("[data-date='2027-03-01'] .question span")) == ["Q1"]
    expect place(tab, "[data-date='2027-03-01'] .question") == "left: 37.5%;"
  })
}

test "every lane has a name beside it, and every message in the table is labeled in the drawing"
    with test_tabs {
  set_time_limit(2m)
  play(() => {
    // The first question goes now, late tonight, or at the start of tomorrow.
    (ann, _) = teammate("ann", "UTC", each("09:00-17:00", "23:00-00:00", "00:00-08:00"))
    (_, bo_id) = teammate("bo", "America/New_York")
    tab = ann.open_tab("/plan/{bo_id}")
    messages = tab.texts(css("tbody td:first-child")).flat_map(it => [Text("Q{it}"), "A{it}"])
    labels = tab.texts(css(".chain :is(.question, .replying) span"))
    expect messages.size >= 6 and labels.sorted() == messages.sorted()

    for width in [1280, 390] {
      tab.resize(width, 800)
      (names, lanes) =
        (tab.bounding_boxes(css(".lane-names > *")), tab.bounding_boxes(css(".chain .track")))
      expect names.size == lanes.size and tab.is_visible("Q1")
      for i, lane in lanes {
        expect lane.y < names[i].y + names[i].height / 2.0 < lane.y + lane.height
        expect not names[i].overlaps(lane)
          and not names[i].overlaps(tab.bounding_box(css(".question span")))
      }
    }
  })
}

test "the plan and the board hatch only the usual hours that an exception takes away"
    with test_tabs {
  play(() => {
    tab = plan_with_exceptions()
    (ann_from_two, bo_until_one) = ("left: 58.33%; width: 12.5%;", "left: 0%; width: 4.17%;")
    expect place(tab, "[data-date='2027-03-04'] .mine .exception") == ann_from_two
    expect place(tab, "[data-date='2027-03-03'] .track:not(.mine) .exception")
      == "left: 70.83%; width: 29.17%;"
    expect place(tab, "[data-date='2027-03-04'] .track:not(.mine) .exception") == bo_until_one
    expect tab.count(css(".chain .exception")) == 3
    expect tab.is_visible("Usual hours taken away by an exception")

    tab.visit("/?day=2027-03-04")
    expect place(tab, ".board .mine .exception") == ann_from_two
    expect place(tab, ".board .track:not(.mine) .exception") == bo_until_one
    expect tab.is_visible("Usual hours taken away by an exception")
    expect tab.texts(css(".hours small")) == [
      "9:00 AM – 2:00 PM · Exception on Thu, Mar 4",
      "5:00 PM – 12:00 AM · Exception on Wed, Mar 3",
    ]
  })
}
