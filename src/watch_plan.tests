import test_tabs { BrowserTab, css }
import server/scenarios { becomes_true }
import ./exceptions
import ./helpers {
  Watcher, card_lines, disable, enable, needing_from_bo, needing_from_maria, other_hours, place,
  post_hours, times_in_table, wait_until, watcher,
}
import ./main { play }

with scenarios, test_tabs

fn Watcher.open_plan(self) -> BrowserTab { @ann.open_tab("/watch/{@id}") }

// Each row of the table, without the colleague's clock.
fn rows(tab: BrowserTab) -> List<Text> {
  tab.texts(css("tbody :is(strong, td > div, span)")).chunks(3).map(cells => cells.join(" "))
}

fn Watcher.listed(self) -> List<Text> {
  tab = @open_plan()
  found = rows(tab)
  tab.close()
  found
}

test "a watch's link lists its steps, and then just the answers that are still needed" {
  play(() => {
    watch = needing_from_bo(3)
    expect watch.listed().size == 6 and watch.listed()[0] == "Q1 Mon 9:00 AM Planned"
    watch.record()
    wait_until("03-02 09:00")
    watch.record("03-01 18:00")
    tab = watch.ann.open_tab("/")
    tab.click("Budget")
    expect tab.texts(css(card_lines)) == ["1 of 3", "Follow up by Wed 5:00 PM"]
    expect rows(tab) == [
      "Q1 Mon, Mar 1, 9:00 AM Recorded", "A1 Mon, Mar 1, 6:00 PM Recorded",
      "Q2 Tue 10:00 AM Planned", "A2 Tue 6:00 PM Planned",
      "Q3 Wed 10:00 AM Planned", "A3 Wed 6:00 PM Planned",
    ]
    expect tab.texts(css("tbody small"))[1..3]
      == ["Mon, Mar 1, 10:00 AM for them", "Tue 2:00 AM for them"]
    tab.close()

    wait_until("03-02 17:01")
    expect watch.listed()[2] == "Q2 Wed 9:00 AM Planned"
    wait_until("03-03 17:01")
    expect watch.listed()[2..] == ["Q2 Thu 9:00 AM Planned", "A2 Thu 6:00 PM Planned"]
  })
}

test "a card, its drawing, its steps and an ordinary plan agree on both people's clocks" {
  play(() => {
    watch = watcher("kiran", "Asia/Kathmandu", 2, "2027-03-02T17:00:00Z")
    tab = watch.open_plan()
    expect tab.texts(css(card_lines)) == ["0 of 2", "Ask by Mon 5:00 PM"]
    tab.click("I asked: Budget")
    tab.click("Record")
    expect tab.texts(css(card_lines)) == [
      "0 of 2",
      "Answer expected Mon 10:00 AM",
      "Needed by Tue 9:15 AM",
      "That's Tue 3:00 PM for them",
    ]
    expect tab.texts(css(".last_call span")) == ["Needed by"]
    expect place(tab, "[data-date='2027-03-02'] .last_call") == "left: 38.54%;"

    times = css(times_in_table)
    second: List<Text> = [
      "Mon 11:00 AM",
      "Mon 4:45 PM for them",
      "Tue 4:00 AM",
      "Tue 9:45 AM for them",
    ]
    expect tab.texts(times)[4..] == second
    tab.visit("/plan/{watch.colleague_id}?date=2027-03-02&clock=17:00")
    expect tab.count(css("tbody tr")) == 3 and tab.texts(times)[4..8] == second
  })
}

test "an overdue answer is planned for the colleague's next moment at work" {
  play(() => {
    watch = needing_from_bo(3)
    watch.record()
    wait_until("03-02 09:00")
    expect watch.listed()[1..] == [
      "A1 Tue 5:00 PM Planned", "Q2 Wed 10:00 AM Planned", "A2 Wed 6:00 PM Planned",
      "Q3 Thu 10:00 AM Planned", "A3 Thu 6:00 PM Planned",
    ]
  })
}

test "a follow-up is planned from an answer that came outside the colleague's hours" {
  play(() => {
    watch = needing_from_maria(2)
    wait_until("03-01 10:00")
    watch.record("03-01 09:00")
    watch.record("03-01 09:20")
    tab = watch.open_plan()
    expect rows(tab)[2..] == ["Q2 Mon 10:20 AM Planned", "A2 Mon 3:00 PM Planned"]
    expect tab.is_visible("Follow up by Fri 4:00 PM")
  })
}

test "an answer that you won't be at work to read isn't planned" {
  play(() => {
    watch = needing_from_maria(1)
    wait_until("03-05 09:00")
    watch.record("03-04 21:30")
    tab = watch.open_plan()
    expect rows(tab) == ["Q1 Thu, Mar 4, 9:30 PM Recorded", "A1 Fri 2:30 PM Planned"]
    watch.ann.send(Server.exceptions.add(other_hours("2027-03-05", "09:00-13:00")))
    expect becomes_true(5s, () => rows(tab).size == 1)
    expect tab.has_text(css(".alert"), "Answers count until Fri 1:00 PM")
  })
}

test "a watch's plan offers what its card does" {
  play(() => {
    tab = needing_from_maria(1).open_plan()
    tab.click("I asked: Budget")
    tab.click("Record")
    tab.click("Answers needed: Budget")
    tab.type("Answers you need", "2")
    tab.click("Save")
    expect rows(tab).size == 4 and rows(tab)[0] == "Q1 Mon 9:00 AM Recorded"
    tab.click("Undo: Budget")
    tab.click(css("dialog button", text: "Undo"))
    expect rows(tab)[0] == "Q1 Mon 9:00 AM Planned"
    tab.click("Stop watching Budget")
    expect tab.address() == "/" and tab.count(css(".watch")) == 0
  })
}

test "a plan still lists its steps once the deadline has passed, or the colleague has left" {
  play(() => {
    watch = needing_from_maria(2)
    watch.record()
    disable(watch.colleague_id)
    tab = watch.open_plan()
    expect rows(tab) == ["Q1 Mon 9:00 AM Recorded"] and tab.count(css("tbody small")) == 0
    expect tab.texts(css(card_lines)) == ["0 of 2", "They've left the team"]
    expect tab.count(css(".chain")) == 0
    tab.close()

    enable(watch.colleague_id)
    wait_until("03-06 12:00")
    later = watch.open_plan()
    expect rows(later) == ["Q1 Mon, Mar 1, 9:00 AM Recorded"]
    expect later.texts(css(card_lines)) == ["0 of 2", "The deadline has passed"]
  })
}

test "a plan is for its exact deadline, even in the second coming of a repeated hour" {
  set_time_limit(2m)
  play(() => {
    // On Sunday, November 7, New York's clocks show 01:30 at 05:30 UTC, and again at 06:30.
    wait_until("11-06 12:00")
    watch = needing_from_bo(1, due: "2027-11-07T06:30:00Z")
    post_hours(watch.ann, "America/New_York")
    post_hours(watch.colleague, "UTC")
    watch.ann.send(Server.exceptions.add(other_hours("2027-11-07", "00:00-04:00")))
    watch.colleague.send(Server.exceptions.add(other_hours("2027-11-07", "05:00-13:00")))
    tab = watch.ann.open_tab("/")
    tab.click("Budget")
    expect rows(tab)
      == ["Q1 Sun 12:00 AM Planned", "A1 Sun 1:00 AM (after the clocks go back) Planned"]
    expect tab.is_visible("Ask by Sun 1:30 AM (before the clocks go back)")
  })
}

test "someone else's link is like one to a watch that doesn't exist" {
  play(() => {
    watch = needing_from_bo(3)
    watch.record()
    tab = watch.colleague.open_tab("/watch/{each(watch.id, "none")}")
    expect tab.texts(css("main h1")) == ["You aren't watching that deadline."]
  })
}

// ## The drawing

test "the drawing has today's steps as recorded, and goes on from the last of them" {
  play(() => {
    watch = needing_from_bo(3)
    watch.record()
    wait_until("03-02 09:00")
    watch.record("03-02 00:30")
    tab = watch.open_plan()
    expect tab.texts(css(".chain .date strong")) == ["Tue", "Wed", "Thu", "Fri"]
    expect tab.texts(css(".chain .recorded")) == ["A1"]
    expect tab.texts(css(".chain .replying")) == ["Q2", "A2", "Q3", "A3"]
    expect tab.texts(css(".legend li"))[0] == "Recorded"
    for (date, piece, style) in [
      ("02", ".answer.recorded", "left: 2.08%;"),
      ("02", ".mine .work + .waiting", "left: 2.08%; width: 39.58%;"),
      ("02", ".mine .replying", "left: 37.5%; width: 4.17%;"),
      ("03", ".last_call", "left: 70.83%;"),
      ("05", ".deadline", "left: 70.83%;"),
    ] {
      expect place(tab, "[data-date='2027-03-{date}'] {piece}") == style
    }
  })
}

test "an overdue answer is drawn where it's planned, and not as work in the past" {
  play(() => {
    watch = needing_from_bo(3)
    watch.record()
    wait_until("03-02 09:00")
    tab = watch.open_plan()
    expect tab.count(css("[data-date='2027-03-02'] .replying")) == 0
    expect tab.texts(css(".chain .answer span, .last_call span")) == ["A1", "Needed by"]
    expect place(tab, "[data-date='2027-03-02'] .answer") == "left: 70.83%;"
    expect place(tab, "[data-date='2027-03-03'] .last_call") == "left: 4.17%;"
  })
}

test "the drawing marks the last moment in the card's words" {
  play(() => {
    watch = needing_from_maria(2)
    wait_until("03-01 10:00")
    tab = watch.open_plan()
    expect tab.texts(css(".last_call span")) == ["Ask by"]
    watch.record("03-01 09:00")
    watch.record("03-01 09:20")
    expect becomes_true(5s, () => tab.is_visible("Follow up by Fri 4:00 PM"))
    expect tab.texts(css(".last_call span")) == ["Follow up by"]
    expect place(tab, "[data-date='2027-03-05'] .last_call") == "left: 66.67%;"
  })
}

test "on a phone, steps that are close together share a label, and no two labels overlap" {
  play(() => {
    watch = needing_from_maria(5)
    wait_until("03-01 16:00")
    for at in ["09:00", "09:20", "10:00", "10:30", "14:10", "14:30"] { watch.record("03-01 {at}") }

    tab = watch.open_plan()
    tab.resize(390, 800)
    expect tab.texts(css(".chain .mark:is(.question, .answer) span"))
      == ["Q1–2", "A1–2", "Q3", "A3", "Q4"]
    labels = tab.bounding_boxes(css(".chain .mark span"))
    expect labels.all(label => labels.count(it => it.overlaps(label)) == 1)
  })
}

test "neither a card nor its plan panics or hangs under random use" {
  set_time_limit(3m)
  play(() => {
    watch = needing_from_maria(2)
    watch.record("03-01 08:00")
    watch.ann.open_tab(each(Text("/"), "/watch/{watch.id}")).run_random_steps(40)
  })
}
