// An answer only counts if the asker is at work to read it by the deadline. plans.tests says when
// Ann and Bo work. Maria, in New York, works from 14:00 to 22:00 on Ann's clock.
import test_tabs { css }
import server/scenarios { TestClient }
import ./exceptions { Exception, other_hours }
import ./hours { teammate }
import ./main { play }
import ./plans { figures }
import ./watches { watching }

with scenarios, test_tabs

fn short_friday() -> Exception { other_hours("2027-03-05", "09:00-13:00") }

// Ann leaves at 13:00 on Friday, and watches for an answer from Maria by 17:00.
fn ann_leaving_first() -> TestClient {
  ((ann, _), (_, maria_id)) =
    (teammate("ann", "Europe/London"), teammate("maria", "America/New_York"))
  ann.send(Server.exceptions.add(short_friday()))
  ann.send(watching("Budget", maria_id, "2027-03-05T17:00:00Z"))
  ann
}

test "someone who leaves before the deadline is told to ask in time to read the answer" {
  play(() => {
    tab = ann_leaving_first().open_tab("/")
    expect tab.texts(css("a.fit :is(strong, small)")) == ["8 exchanges", "Ask by Thu 5:00 PM"]
    expect tab.texts(css(".verdict strong")) == ["Ask by Thu 5:00 PM"]

    tab.click("Budget")
    expect figures(tab) == ["8", "Thu 5:00 PM", "Mon 3:00 PM"]
    expect tab.texts(css(".last-calls strong"))[..2] == ["Thu 5:00 PM", "Thu 3:00 PM"]
    expect tab.is_visible("Outside your hours, one question could wait until Thu 9:00 PM.")
  })
}
