import ../share/day_hours { clock, weekdays }
import ./calendar { day, minute_of }
import ./model { odd_zones }

test "until it's chosen, the deadline is the next time that your clock shows Friday at 17:00" {
  time_zone = model.zone_named(each(odd_zones))
  own = Calendar { time_zone, week: weekdays(""), exceptions: Map() }
  first = minute_of(day("2027-03-10").start_of_day())
  var coming: Minute? = none
  for quarter in reverse 0..28 * 96 {
    now = first + quarter * 15
    shown = model.clock_in(time_zone, now)
    if shown.date.weekday() == 5 and shown.time == clock("17:00") { coming = now }
    if coming is some(friday) { expect choose(own, now, none, none).minute == friday }
  }
}
