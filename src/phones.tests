// Nothing that someone has entered is cut off, however narrow the screen.
import calls { Edit }
import test_tabs { BrowserTab, css }
import server/scenarios
import ./account
import ./exceptions
import ./helpers {
  entered, first_card, invited, other_hours, post_hours, seen_on, signed_in, teammate, time_off,
  watching,
}
import ./main { play }
import ./people
import ./steps

with scenarios, test_tabs

// Whether each match shows all of its text, within the window.
fn is_whole(tab: BrowserTab, selector: Str, width: Int) -> Bool {
  not tab.overflows_horizontally(css("html, {selector}"))
    and tab.bounding_boxes(css(selector)).all(it => it.x >= 0.0 and it.x + it.width <= F64(width))
}

test "a phone shows all of an exception's hours and reason, and of an address and role" {
  play(() => {
    ((ann, _), width) = (teammate("ann", "Europe/London"), each(390, 320))
    reason = "Parents' evening at the school, then the dentist"
    hours = "09:00-12:00 13:00-15:00 20:00-22:00"
    ann.send(Server.exceptions.add(other_hours("2027-03-03", hours, reason)))
    tab = ann.open_tab("/hours")
    tab.resize(width, 800)
    expect tab.texts(css(".exceptions :is(small, button)"))
      == ["9:00 AM – 12:00 PM, 1:00 PM – 3:00 PM, 8:00 PM – 10:00 PM", reason, "Change", "Remove"]
    expect is_whole(tab, ".exceptions :is(div, small, button)", width)

    _ = teammate("maria", "America/New_York")
    office = signed_in("admin").open_tab("/people")
    office.resize(width, 800)
    expect office.is_visible("maria@example.com · member")
    expect is_whole(office, ".list :is(div, small, button)", width)
  })
}

// Every kind of element that holds words. A drawing's lanes shorten a name that the screen has
// whole.
const holders: [Str] = [
  ".data-table", "th", "td", "h1", "h2", "p", "li", ".list div", "dt", "dd", "strong", "main a",
  "small:not(.lane-names *)", "button", "dialog",
]

fn cut_off(tab: BrowserTab) -> List<Text> {
  var found = List<Text>()
  for width in [320, 360, 390, 600, 800, 1280] {
    tab.resize(width, 800)
    if tab.overflows_horizontally(css("html, :is({holders.join(", ")}):not(.sr-only)")) {
      found.push("{tab.address()} at {width}")
    }
  }

  found
}

test "no screen cuts off or spills the longest words that can be saved, at any width" {
  set_time_limit(5m)
  play(() => {
    ((ann, _), (bo, bo_id)) = (invited("ann", :admin), teammate("bo", "America/Los_Angeles"))
    post_hours(ann, "Europe/London")
    _ = bo.send(Server.account.rename(Edit.of("bo", "W".repeat(100))))
    six = "10:00-10:30 11:00-11:30 12:00-12:30 13:00-13:30 22:00-22:30 23:00-23:30"
    ann.send(Server.exceptions.add(time_off("2027-03-02", reason: "W".repeat(200))))
    ann.send(Server.exceptions.add(other_hours("2027-03-04", six)))
    ann.send(Server.exceptions.add(time_off("2027-03-27", "2027-11-24")))
    ann.send(
      Server.people.invite(
        "W".repeat(100),
        "{"w".repeat(64)}@{"w".repeat(60)}.example.com",
        :member,
      )
    )
    ann.send(watching("W".repeat(80), bo_id, "2027-03-05T12:00:00Z"))
    card = first_card(ann)
    ann.send(Server.steps.record(seen_on(card), entered("02-25 10:00")))
    tab = ann.open_tab("/")

    var found = List<Text>()
    none_fit: Text = "/plan/{bo_id}?date=2027-03-01"
    with_dates: Text = "/plan/{bo_id}?date=2027-03-24"
    for address in [
      Text("/"),
      "/hours",
      "/plan/{bo_id}",
      none_fit,
      with_dates,
      "/watch/{card.id}",
      "/team",
      "/people",
    ] {
      tab.visit(address)
      found.append(cut_off(tab))
    }

    tab.visit(none_fit)
    tab.click("Watch this deadline")
    expect found + cut_off(tab) == []
  })
}
