// An answer only counts if the asker is at work to read it by the deadline.
import calls
import test_tabs { css }
import server/scenarios { TestClient, becomes_true, wait }
import ./exceptions { Exception }
import ./helpers { ann_and_bo, figures, other_hours, place, teammate, wait_until, watching }
import ./main { play }

with scenarios, test_tabs

fn short_friday() -> Exception { other_hours("2027-03-05", "09:00-13:00") }

// Ann leaves at 13:00 on Friday, and watches for an answer from Maria by 17:00.
fn ann_leaving_first() -> TestClient {
  ((ann, _), (_, maria_id)) =
    (teammate("ann", "Europe/London"), teammate("maria", "America/New_York"))
  ann.send(Server.exceptions.add(short_friday()))
  ann.send(watching("Budget", maria_id, "2027-03-05T17:00:00Z"))
  ann
}

test "someone who leaves before the deadline is told to ask in time to read the answer" {
  play(() => {
    tab = ann_leaving_first().open_tab("/")
    expect tab.texts(css("a.fit :is(strong, small)")) == ["8 exchanges", "Ask by Thu 5:00 PM"]
    expect tab.texts(css(".verdict strong")) == ["Ask by Thu 5:00 PM"]

    tab.click(css("a.fit"))
    expect figures(tab) == ["8", "Thu 5:00 PM", "Mon 3:00 PM"]
    expect tab.texts(css(".last-calls strong"))[..2] == ["Thu 5:00 PM", "Thu 3:00 PM"]
    expect tab.is_visible("Outside your hours, one question could wait until Thu 9:00 PM.")
  })
}

fn counts_until(moment: Str) -> Text {
  "Answers count until {moment}, since that's your last moment at work before the deadline."
}

test "a watch, the board and a plan say until when answers count, and follow your hours" {
  play(() => {
    (ann, remark) = (ann_leaving_first(), counts_until("Fri 1:00 PM"))
    tab = ann.open_tab("/")
    expect tab.texts(css(".watches .alert")) == [remark]
    expect tab.texts(css("section .alert")) == [remark]
    tab.click(css("a.fit"))
    expect tab.texts(css(".alert")) == [remark] and tab.value("At, on your clock") == "17:00"
    expect place(tab, "[data-date='2027-03-05'] .cutoff") == "left: 54.17%;"
    expect place(tab, "[data-date='2027-03-05'] .deadline") == "left: 70.83%;"

    ann.send(Server.exceptions.remove(calls.Seen.of(short_friday())))
    expect becomes_true(5s, () => figures(tab) == ["10", "Fri 4:00 PM", "Mon 3:00 PM"])
    expect tab.count(css(".alert, .cutoff")) == 0
    tab.click("Board")
    expect tab.texts(css(".verdict strong, a.fit strong")) == ["Ask by Fri 4:00 PM", "10 exchanges"]
    expect tab.count(css(".alert")) == 0
  })
}

test "once you've gone, that's why nothing fits, but a watch only passes with its deadline" {
  play(() => {
    ann = ann_leaving_first()
    wait_until("03-05 14:00")
    why: Text = "Nothing fits, since you won't be at work again by the deadline."
    tab = ann.open_tab("/")
    expect tab.texts(css(".watches :is(strong, small, .alert)"))
      == ["No exchange fits now", "1 answer from maria by Fri 5:00 PM", why]
    expect tab.texts(css("section .alert, a.fit strong")) == [why, "None fit"]
    tab.click(css("a.fit"))
    expect figures(tab) == ["0", "None in time", "None in time"]
    expect tab.texts(css(".alert")) == [why]
    tab.close()

    wait_until("03-05 17:00")
    later = ann.open_tab("/")
    expect later.is_visible("No exchange fits now")
    wait(70s)
    expect later.texts(css(".watches :is(strong, .alert)")) == ["The deadline has passed"]
  })
}

test "an answer that comes overnight only counts from the minute at which you start" {
  play(() => {
    (ann, _, bo_id) = ann_and_bo()
    tab = ann.open_tab("/plan/{bo_id}?date=2027-03-02&clock={each("08:00", "08:59")}")
    expect figures(tab) == ["0", "None in time", "None in time"]
    expect not tab.screen().lower_ascii().contains("outside your hours")
    expect tab.texts(css(".alert")) == [
      counts_until("Mon 5:00 PM"),
      "bo has too little working time left to answer before you stop.",
    ]

    tab.type("At, on your clock", "09:00")
    tab.press("enter")
    expect figures(tab) == ["1", "Mon 5:00 PM", "Mon 6:00 PM"]
    expect tab.is_visible("Outside your hours, one question could wait until Tue 12:00 AM.")
    expect tab.count(css(".alert, .cutoff")) == 0
  })
}

test "with a deadline in your lunch hour, an answer that comes just as you stop counts" {
  play(() => {
    (cy, _) = teammate("cy", "Europe/London", "09:00-12:00 13:00-17:00")
    (_, ann_id) = teammate("ann", "Europe/London")
    tab = cy.open_tab("/plan/{ann_id}?date=2027-03-01&clock=12:30")
    expect figures(tab) == ["2", "Mon 11:00 AM", "Mon 10:00 AM"]
    expect tab.texts(css("tbody div:has(+ small)"))
      == ["Mon 9:00 AM", "Mon 10:00 AM", "Mon 11:00 AM", "Mon 12:00 PM"]
    expect tab.texts(css(".last-calls strong")) == ["Mon 11:00 AM", "Mon 9:00 AM"]
    expect tab.texts(css(".alert")) == [counts_until("Mon 12:00 PM")]
  })
}
