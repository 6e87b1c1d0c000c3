import test_tabs { css }
import server/scenarios { wait }
import ../share/day_hours { clock, weekdays }
import ./calendar { minute_of }
import ./helpers { ann_and_bo, day, wait_until }
import ./main { play }
import ./model { odd_zones }

test "until it's chosen, the deadline is the next time that your clock shows Friday at 17:00" {
  time_zone = model.zone_named(each(odd_zones))
  own = Calendar { time_zone, week: weekdays(""), exceptions: Map() }
  first = minute_of(day("2027-03-10").start_of_day())
  var coming: Minute? = none
  for quarter in reverse 0..28 * 96 {
    now = first + quarter * 15
    shown = model.clock_in(time_zone, now)
    if shown.date.weekday() == 5 and shown.time == clock("17:00") { coming = now }
    if coming is some(friday) { expect choose(own, now, none, none).minute == friday }
  }
}

test "once either field is changed, the deadline is what they both showed, even after it passes"
    with scenarios, test_tabs {
  set_time_limit(2m)
  play(() => {
    (ann, _, bo_id) = ann_and_bo()
    wait_until(each("03-05 14:00", "03-05 17:00", "03-05 18:00"))  // That's Friday.
    tab = ann.open_tab(each(Text("/"), "/plan/{bo_id}"))
    fields: [Str] = ["Deadline", "At, on your clock"]
    var wanted = fields.map(field => tab.value(field))
    (changed, text) = each((0, "2027-03-08"), (1, "13:00"), (1, "18:00"), (1, "19:00"))
    tab.type(fields[changed], text)
    tab.press("enter")
    wanted[changed] = text

    wait(70s)
    expect fields.map(field => tab.value(field)) == wanted
    has_passed = day(wanted[0]).at(clock(wanted[1])) < Clock.now()
    expect tab.has_text(css("main"), "That deadline has already passed.") == has_passed
  })
}
