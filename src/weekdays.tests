// When a time has its weekday alone, and when it has its date too.
import test_tabs { css }
import server/scenarios { TestClient, wait }
import ./exceptions { time_off }
import ./hours { teammate }
import ./main { play }
import ./steps { seen_on }
import ./watches { watching }

with scenarios, test_tabs

// Returns the watch's address.
fn ask(asker: TestClient) -> Text {
  card = asker.send(Server.watches.mine())[0]
  asker.send(Server.steps.record(seen_on(card), none))
  "/watch/{card.id}"
}

// It's Tuesday March 2 at 09:00 for Ann, and Monday at 12:00 for Bo. Each comes with their id.
fn a_day_apart() -> ((TestClient, Text), (TestClient, Text)) {
  wait(11h)
  (teammate("ann", "Pacific/Auckland"), teammate("bo", "America/Los_Angeles"))
}

const needed_by = ".verdict :is(strong, .their-clock)"

test "a week from a colleague's today has its date, though it's six days from yours" {
  play(() => {
    ((ann, _), (bo, bo_id)) = a_day_apart()
    ann.send(watching("Budget", bo_id, "2027-03-09T04:00:00Z"))
    (address, tab) = (ask(ann), ann.open_tab("/"))
    card: List<Text> = ["Needed by Tue, Mar 9, 2:00 PM", "That's Mon, Mar 8, 5:00 PM for them"]
    expect tab.texts(css(needed_by)) == card
    tab.visit(address)
    expect tab.texts(css(needed_by)) == card
    expect tab.texts(css("tbody small")) == ["Mon 12:00 PM for them", "Mon 1:00 PM for them"]

    bo.send(Server.exceptions.add(time_off("2027-03-01", "2027-03-05")))
    tab.reload()
    expect tab.texts(css("tbody :is(div:has(+ small), small)"))[2..]
      == ["Tue, Mar 9, 7:00 AM", "Mon, Mar 8, 10:00 AM for them"]
  })
}

test "six days from a colleague's today has no date, though it's a week from yours" {
  play(() => {
    ((_, ann_id), (bo, _)) = a_day_apart()
    bo.send(watching("Budget", ann_id, "2027-03-08T18:00:00Z"))
    _ = ask(bo)
    expect bo.open_tab("/").texts(css(needed_by))
      == ["Needed by Sun 8:00 PM", "That's Mon 5:00 PM for them"]
  })
}
