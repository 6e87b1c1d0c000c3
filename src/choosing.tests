// Choosing a colleague and a deadline on the page. plans.tests says when Ann and Bo work.
import test_tabs { BrowserTab, css }
import server/scenarios { TestClient, wait }
import ./account { signed_in }
import ./hours { teammate }
import ./main { play }
import ./people
import ./plans { ann_and_bo }

with scenarios, test_tabs

const next_friday = "date=2027-03-12&clock=17:00"

// Returns Ann and Bo's id, on Friday March 5 at 13:31. Maria is in New York.
fn on_friday() -> (TestClient, Text) {
  ((ann, _, bo_id), _) = (ann_and_bo(), teammate("maria", "America/New_York"))
  wait(4 * 24h + 4h + 31m)
  (ann, bo_id)
}

// The screen's heading, and the deadline in its fields.
fn shown(tab: BrowserTab) -> (Text, Text, Text) {
  (tab.texts(css("h1")).join(""), tab.value("Deadline"), tab.value("At, on your clock"))
}

fn warns_of_lost_text(tab: BrowserTab) -> Bool {
  tab.has_text(css("body"), "your text may not have been saved")
}

test "choosing a deadline and then a colleague, or going Back, warns of no lost text" {
  play(() => {
    (ann, bo_id) = on_friday()
    tab = ann.open_tab("/plan/{bo_id}?{next_friday}")
    tab.type("Deadline", "2027-03-11")
    tab.type("Colleague", "maria")
    expect shown(tab) == ("You and maria", "2027-03-11", "17:00") and not warns_of_lost_text(tab)
    tab.type("Deadline", "2027-03-10")
    tab.back()
    expect shown(tab) == ("You and bo", "2027-03-11", "17:00") and not warns_of_lost_text(tab)
  })
}

test "when a plan is taken away, a watch's title is quoted as lost, and its deadline isn't" {
  play(() => {
    ((ann, bo_id), has_title) = (on_friday(), each(false, true))
    tab = ann.open_tab("/plan/{bo_id}?{next_friday}")
    tab.type("Deadline", "2027-03-11")
    if has_title {
      tab.click("Watch this deadline")
      tab.type("What's it for?", "Budget")
    }

    signed_in("admin").send(Server.people.set_disabled(bo_id, true))
    wait(5s)
    expect tab.is_visible("That person isn't on the board.")
    expect warns_of_lost_text(tab) == has_title
    expect tab.has_text(css("body"), "Budget") == has_title
    expect not tab.has_text(css("body"), "2027-03-11")
  })
}
