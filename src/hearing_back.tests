// An answer only counts if the asker is at work to read it by the deadline. plans.tests says when
// Ann and Bo work. Maria, in New York, works from 14:00 to 22:00 on Ann's clock.
import test_tabs { css }
import server/scenarios { TestClient }
import ./exceptions { Exception, other_hours }
import ./hours { teammate }
import ./main { play }
import ./plans { ann_and_bo, figures }
import ./watches { watching }

with scenarios, test_tabs

fn short_friday() -> Exception { other_hours("2027-03-05", "09:00-13:00") }

// Ann leaves at 13:00 on Friday, and watches for an answer from Maria by 17:00.
fn ann_leaving_first() -> TestClient {
  ((ann, _), (_, maria_id)) =
    (teammate("ann", "Europe/London"), teammate("maria", "America/New_York"))
  ann.send(Server.exceptions.add(short_friday()))
  ann.send(watching("Budget", maria_id, "2027-03-05T17:00:00Z"))
  ann
}

test "someone who leaves before the deadline is told to ask in time to read the answer" {
  play(() => {
    tab = ann_leaving_first().open_tab("/")
    expect tab.texts(css("a.fit :is(strong, small)")) == ["8 exchanges", "Ask by Thu 5:00 PM"]
    expect tab.texts(css(".verdict strong")) == ["Ask by Thu 5:00 PM"]

    tab.click("Budget")
    expect figures(tab) == ["8", "Thu 5:00 PM", "Mon 3:00 PM"]
    expect tab.texts(css(".last-calls strong"))[..2] == ["Thu 5:00 PM", "Thu 3:00 PM"]
    expect tab.is_visible("Outside your hours, one question could wait until Thu 9:00 PM.")
  })
}

test "an answer that comes overnight only counts from the minute at which you start" {
  play(() => {
    (ann, _, bo_id) = ann_and_bo()
    tab = ann.open_tab("/plan/{bo_id}?date=2027-03-02&clock={each("08:00", "08:59")}")
    expect figures(tab) == ["0", "None in time", "None in time"]
    expect not tab.screen().lower_ascii().contains("outside your hours")

    tab.type("At, on your clock", "09:00")
    tab.press("enter")
    expect figures(tab) == ["1", "Mon 5:00 PM", "Mon 6:00 PM"]
    expect tab.is_visible("Outside your hours, one question could wait until Tue 12:00 AM.")
  })
}

test "with a deadline in your lunch hour, an answer that comes just as you stop counts" {
  play(() => {
    (cy, _) = teammate("cy", "Europe/London", "09:00-12:00 13:00-17:00")
    (_, ann_id) = teammate("ann", "Europe/London")
    tab = cy.open_tab("/plan/{ann_id}?date=2027-03-01&clock=12:30")
    expect figures(tab) == ["2", "Mon 11:00 AM", "Mon 10:00 AM"]
    expect tab.texts(css("tbody div:has(+ small)"))
      == ["Mon 9:00 AM", "Mon 10:00 AM", "Mon 11:00 AM", "Mon 12:00 PM"]
    expect tab.texts(css(".last-calls strong")) == ["Mon 11:00 AM", "Mon 9:00 AM"]
  })
}
