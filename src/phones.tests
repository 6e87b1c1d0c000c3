// Nothing that someone has entered is cut off, however narrow the screen.
import test_tabs { BrowserTab, css }
import server/scenarios
import ./account { signed_in }
import ./exceptions { other_hours }
import ./hours { teammate }
import ./main { play }

with scenarios, test_tabs

// Whether each match shows all of its text, within the window.
fn is_whole(tab: BrowserTab, selector: Str, width: Int) -> Bool {
  not tab.overflows_horizontally(css("html, {selector}"))
    and tab.bounding_boxes(css(selector)).all(it => it.x >= 0.0 and it.x + it.width <= F64(width))
}

test "a phone shows all of an exception's hours and reason, and of an address and role" {
  play(() => {
    ((ann, _), width) = (teammate("ann", "Europe/London"), each(390, 320))
    reason = "Parents' evening at the school, then the dentist"
    hours = "09:00-12:00 13:00-15:00 20:00-22:00"
    ann.send(Server.exceptions.add(other_hours("2027-03-03", hours, reason)))
    tab = ann.open_tab("/hours")
    tab.resize(width, 800)
    expect tab.texts(css(".exceptions :is(small, button)"))
      == ["9:00 AM – 12:00 PM, 1:00 PM – 3:00 PM, 8:00 PM – 10:00 PM", reason, "Change", "Remove"]
    expect is_whole(tab, ".exceptions :is(div, small, button)", width)

    _ = teammate("maria", "America/New_York")
    office = signed_in("admin").open_tab("/people")
    office.resize(width, 800)
    expect office.is_visible("maria@example.com · member")
    expect is_whole(office, ".list :is(div, small, button)", width)
  })
}
