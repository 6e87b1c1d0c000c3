// Has two people check in drawn exceptions, and compares what's accepted and listed with a plain
// model of the rules in NOTES.md. The proofs would pass a server that refused them all.
import calls { Edit, Seen }
import random { Rng }
import time { Date, TimeOfDay }
import zone { LocalTime }
import server/scenarios { TestClient, kill, start, wait }
import ../share/day_hours { DayHours, Stretch, weekdays }
import ./exceptions { Exception, Reason }
import ./helpers { exceptions_of, post_hours, teammate }
import ./main { play }
import ./model { clock_at, odd_zones }

const usual = "00:00-03:00 09:00-12:00 13:00-17:00 22:00-00:00"

data Person { client: TestClient, zone_name: Text, days: Map<Date, (DayHours, Reason)> = Map() }

fn Person.now(self) -> LocalTime { model.zone_named(@zone_name).to_local(Clock.now()) }
fn Person.in_days(self, days: Int) -> Date { @now().date.plus_days(days) else never }

fn Person.today(self) -> (DayHours, Reason) {
  @days.get(@now().date) else (weekdays(usual)[@now().date.weekday() - 1], Reason(""))
}

// Most are on a few dates, so that they collide. The rest are about a year ahead.
fn Person.drawn_exception(self, edit rng: Rng) -> Exception {
  first = if rng.below(6) == 0 { 364 + rng.below(4) } else { rng.below(7) - 1 }
  Exception {
    date: @in_days(first),
    until: if rng.below(3) == 0 { some(@in_days(first + rng.below(4) - 1)) } else { none },
    hours: if rng.below(3) == 0 { model.drawn_hours(edit rng) } else { [] },
    reason: drawn_reason(edit rng),
  }
}

fn minutes_into_day(clock: TimeOfDay) -> Int { clock.hour * 60 + clock.minute }

// Some are within a minute of an hour ago.
fn Person.drawn_leaving(self, edit rng: Rng) -> TimeOfDay {
  hour_ago = minutes_into_day(@now().time) + 23 * 60
  clock_at(if rng.below(3) == 0 { hour_ago - 1 + rng.below(3) } else { rng.below(24) * 60 })
}

fn drawn_reason(edit rng: Rng) -> Reason {
  if rng.below(2) == 0 { "" } else { "Flu" }
}

// The next two return whether the server should accept the call, and if so make it in the model.
fn Person.check_in(edit self, wanted: Exception, replacing: [Date]) -> Bool {
  dates = dates_of(wanted)
  is_valid = (dates.size == 1 or (dates.size > 1 and wanted.hours.is_empty()))
    and dates.all(date => @in_days(0) <= date <= @in_days(366))
    and dates.all(date => replacing.has(date) or not @days.has(date))
  if not is_valid { return false }
  @days.retain((date, _) => not replacing.has(date))
  for date in dates { @days[date] = (wanted.hours, wanted.reason) }
  true
}

fn Person.leave_early(edit self, leaving: TimeOfDay, reason: Reason, ticked: [Stretch]) -> Bool {
  (now, (planned, kept)) = (@now(), @today())
  if minutes_into_day(leaving) + 60 < minutes_into_day(now.time) { return false }
  if ticked.any(it => not planned.has(it)) { return false }
  var left = List<Stretch>()
  for stretch in planned {
    if stretch.start < leaving {
      runs_on = stretch.end > leaving or stretch.end == clock_at(0)
      left.push(Stretch { start: stretch.start, end: if runs_on { leaving } else { stretch.end } })
    } else if stretch.start <= now.time {
      return false
    } else if ticked.has(stretch) {
      left.push(stretch)
    }
  }

  if planned.all(it => it.start >= leaving) or left == planned { return false }
  @days[now.date] = (DayHours(left), if reason == "" { kept } else { reason })
  true
}

fn dates_of(exception: Exception) -> List<Date> {
  exception.date.through(exception.until else exception.date)
}

fn Person.take_step(edit self, edit rng: Rng) {
  (listed, wanted) = (exceptions_of(@client), @drawn_exception(edit rng))
  chosen = listed.get(rng.below(max(listed.size, 1)))
  match rng.below(12) {
    0..=3 => {
      reply = @client.post_call(Server.exceptions.add(wanted))
      expect reply.status() == status_for(@check_in(wanted, []))
    }
    4 | 5 => if chosen is some(saved) {
      reply = @client.post_call(Server.exceptions.change(saved.date, Edit.of(saved, wanted)))
      expect reply.status() == status_for(@check_in(wanted, dates_of(saved)))
    }
    6 => if chosen is some(saved) {
      @client.send(Server.exceptions.remove(Seen.of(saved)))
      @days.retain((date, _) => not dates_of(saved).has(date))
    }
    7 | 8 => {
      (leaving, reason) = (@drawn_leaving(edit rng), drawn_reason(edit rng))
      on_screen = if rng.below(5) == 0 { model.drawn_hours(edit rng) } else { @today().0 }
      ticked = DayHours(on_screen.filter(it => it.start >= leaving and rng.below(2) == 0))
      reply =
        @client.post_call(Server.exceptions.leave_early(@now().date, leaving, reason, kept: ticked))
      expect reply.status() == status_for(@leave_early(leaving, reason, ticked))
    }
    9 => {
      @zone_name = odd_zones[rng.below(odd_zones.size)]
      post_hours(@client, @zone_name, usual)
    }
    10 => wait(1h * rng.below(30))
    else => {
      kill()
      start([])
    }
  }
}

fn status_for(is_valid: Bool) -> Int {
  if is_valid { 200 } else { 400 }
}

fn Person.check_list(self) {
  listed = exceptions_of(@client)
  dates = @days.keys().filter(date => date >= @now().date).sorted()
  expect listed.flat_map(it => dates_of(it)) == dates
  for i, exception in listed {
    expect dates_of(exception).all(date => @days[date] == (exception.hours, exception.reason))

    // Days are listed together just when they're days off in a row, with the same reason.
    eve = exception.date.plus_days(-1) else never
    expect exception.until is none or exception.hours.is_empty()
    expect i == 0 or not exception.hours.is_empty() or @days.get(eve) != @days.get(exception.date)
  }
}

test "exceptions are accepted and listed as a plain model's are" (seed: u32) with scenarios {
  set_time_limit(2m)
  play(() => {
    var rng = random.new(seed)
    var people =
      ["ann", "bo"].map(name => Person { client: teammate(name, "UTC", usual).0, zone_name: "UTC" })
    for _ in 0..40 {
      people[rng.below(2)].take_step(edit rng)
      for person in people { person.check_list() }
    }
  })
}
