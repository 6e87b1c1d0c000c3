import test_tabs { css, open_blank_tab, role }
import server/private_rows { Private }
import server/saved_state
import server/scenarios { anonymous, kill, start }
import ../share/day_hours { stretches, weekdays }
import ./helpers { day, invited, post_hours, saved_pattern, sign_in_by_form, teammate, wait_until }
import ./main { play }

with scenarios

test "a newcomer starts from office hours in their device's zone" with test_tabs {
  play(() => {
    (ann, _) = invited("ann")
    tab = open_blank_tab()
    tab.set_time_zone("America/New_York")
    tab.visit("/hours")
    sign_in_by_form(tab, "ann", "a-password")
    tab.click("Save hours")
    expect tab.is_visible("Confirmed this week")
    expect saved_pattern(ann)
      == Pattern { zone_name: "America/New_York", week: weekdays("09:00-17:00") }
  })
}

test "someone picks a zone, adds a lunch break and copies it, which outlasts a restart"
    with test_tabs {
  play(() => {
    (ann, _) = teammate("ann", "UTC")
    tab = ann.open_tab("/hours")
    tab.type("Time zone", "sao pau")
    tab.click(role(:option, "America/Sao Paulo"))
    tab.type("Monday end 1", "12:00")
    tab.click("Add Monday hours")
    tab.type("Monday end 2", "17:30")
    tab.click("Copy Monday to weekdays")
    tab.click("Remove Friday hours 2")
    tab.click("Save hours")
    kill()
    start([])

    var week = weekdays("09:00-12:00 13:00-17:30")
    week[4] = stretches("09:00-12:00")
    expect saved_pattern(ann) == Pattern { zone_name: "America/Sao_Paulo", week }
  })
}

test "a double click on Remove takes the morning, and leaves the afternoon" with test_tabs {
  play(() => {
    (ann, _) = teammate("ann", "UTC", "09:00-12:00 13:00-17:00")
    tab = ann.open_tab("/hours")
    tab.double_click("Remove Monday hours 1")
    tab.click("Save hours")
    expect saved_pattern(ann)?.week[0] == stretches("13:00-17:00")
  })
}

test "the zone search finds places but not offsets, and isn't for visitors" {
  play(() => {
    (ann, _) = invited("ann")
    expect ann.send(Server.hours.find_zones("new york")) == ["America/New_York"]
    expect ann.send(Server.hours.find_zones("SÃO")) == ["Africa/Sao_Tome", "America/Sao_Paulo"]
    expect ann.send(Server.hours.find_zones("utc")) == ["UTC"]
    expect ann.send(Server.hours.find_zones("gmt")).is_empty()
    expect ann.send(Server.hours.find_zones("")).size == 30
    expect anonymous().send(Server.hours.find_zones("")) fails e and e.kind is :signed_out
  })
}

test "someone who types GMT or EST is sent to the list, since those have no summer time"
    with test_tabs {
  play(() => {
    (ann, _) = teammate("ann", "Europe/London")
    tab = ann.open_tab("/hours")
    tab.type("Time zone", each("GMT", "EST"))
    tab.press("escape")
    tab.click("Save hours")
    expect saved_pattern(ann)?.zone_name == "Europe/London"
    expect tab.is_visible("Choose a time zone from the list.")
  })
}

test "a zone can be saved just when the search offers it" {
  set_time_limit(2m)
  play(() => {
    (ann, _) = teammate("ann", "UTC")
    for zone_name in tzdata.names() {
      offered = ann.send(Server.hours.find_zones(zone_name.replace("_", " ")))
      change = Edit.of(saved_pattern(ann), some(Pattern { zone_name, week: weekdays("") }))
      status = ann.post_call(Server.hours.save(change)).status()
      expect (zone_name, status) == (zone_name, if offered.has(zone_name) { 200 } else { 400 })
    }
  })
}

test "mistakes in a week are explained, and nothing is saved" with test_tabs {
  play(() => {
    (ann, _) = invited("ann")
    tab = ann.open_tab("/hours")
    tab.type("Monday end 1", "06:00")
    tab.click("Save hours")
    expect tab.has_text(css("form"), "Hours have to end after they start.")

    tab.type("Monday end 1", "17:00")
    tab.click("Add Monday hours")
    tab.type("Monday start 2", "16:00")
    tab.click("Save hours")
    expect tab.is_visible("These hours overlap.")

    tab.click("Remove Monday hours 2")
    tab.type("Time zone", "Atlantis")
    tab.click("Save hours")
    expect tab.is_visible("Choose a time zone from the list.")
    expect saved_pattern(ann) is none
  })
}

test "a screen that's out of date can't overwrite or confirm newer hours" {
  play(() => {
    (ann, _) = teammate("ann", "UTC")
    seen = saved_pattern(ann) else never
    post_hours(ann, "Asia/Tokyo")
    stale = Edit.of(some(seen), some(Pattern { ..seen, zone_name: "Europe/Rome" }))
    expect ann.send(Server.hours.save(stale)) fails e and e.code == "changed_elsewhere"
    expect ann.send(Server.hours.confirm(Seen.of(seen))) fails e and e.code == "changed_elsewhere"
  })
}

test "a confirmation lapses when Monday begins on its owner's clock" with test_tabs {
  play(() => {
    ((ann, _), (bo, _)) = (teammate("ann", "Asia/Tokyo"), teammate("bo", "UTC"))
    wait_until("03-07 14:50")  // That's Sunday at 23:50 in Tokyo.
    expect ann.send(Server.hours.mine())?.is_confirmed == true
    wait_until("03-07 15:00")
    expect bo.send(Server.hours.mine())?.is_confirmed == true

    tab = ann.open_tab("/hours")
    expect not tab.is_visible("Confirmed this week")
    tab.click("Confirm my hours")
    expect tab.is_visible("Confirmed this week")
  })
}

test "confirming deletes your own old exceptions and reasons, and nobody else's" {
  var db = State {}
  for owner in [Text("ann"), "bo"] {
    db.exceptions.put((owner, day("2027-03-01")), state.DatedHours { hours: [] })
    db.reasons.put((owner, day("2027-03-01")), Private(owner, state.Reason("Flu")))
  }

  pattern = Pattern { zone_name: "UTC", week: weekdays("") }
  save_confirmed(edit db, saved_state.fake_tx("ann", day("2027-03-10").start_of_day()), pattern)
  expect db.reasons.all().keys().map(key => key.0) == ["bo"]
  expect db.exceptions.all().keys().map(key => key.0) == ["ann", "bo"]

  save_confirmed(edit db, saved_state.fake_tx("ann", day("2027-04-13").start_of_day()), pattern)
  expect db.exceptions.all().keys().map(key => key.0) == ["bo"]
  expect db.reasons.all().keys() == db.exceptions.all().keys()
}
