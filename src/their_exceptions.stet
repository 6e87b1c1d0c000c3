// What a card lists of a colleague's exceptions. No reason can reach it, since it's made from a
// Calendar, which has none, and its entries have nowhere to put one.
import time { Date }
import ../share/day_hours { DayHours }
import ./calendar { Calendar, shift }

// Different hours on one date, or days off in a row, on the colleague's clock.
pub data TheirException { key date: Date, until: Date? = none, hours: DayHours }

fn TheirException.last_date(self) -> Date { @until else @date }

spec fn TheirException.is_on(self, date: Date) -> Bool {
  @date.day_number() <= date.day_number() <= (@until else @date).day_number()
}

// Whether each of its dates is one of their exceptions, with the hours that they checked in for it.
spec fn TheirException.is_checked_in(self, person: Calendar) -> Bool {
  every date: Date {
    if @is_on(date) { person.exceptions.get(date) == some(@hours) }
  }
}

// Whether none of their exceptions on these dates is left out, and each entry begins on one.
spec fn are_all_on(listed: [TheirException], person: Calendar, dates: [Date]) -> Bool {
  (every date in dates {
    if person.exceptions.has(date) {
      any entry in listed { entry.is_on(date) }
    }
  }) and (every entry in listed { entry.is_on(entry.date) and dates.has(entry.date) })
}

// Those from `first` to `last`, in order.
pub fn between(person: Calendar, first: Date, last: Date) -> List<TheirException> {
  claim every entry in result { entry.is_checked_in(person) }
  claim are_all_on(result, person, first.through(last))

  dates = first.through(last)
  var found = List<TheirException>()
  for i, date in dates {
    invariant every entry in found { entry.is_checked_in(person) }
    invariant are_all_on(found, person, dates[..i])

    is_listed = found.last() is some(entry) and entry.date <= date <= entry.last_date()
    if person.exceptions.has(date) and not is_listed { found.push(beginning_on(person, date)) }
  }

  found
}

// Time off runs on to its real end, however far that is.
fn beginning_on(person: Calendar, date: Date) -> TheirException {
  proved require person.exceptions.has(date)
  claim result.date == date and result.is_on(date) and result.is_checked_in(person)

  var entry = TheirException { date, hours: person.hours_on(date) }
  while entry.hours.is_empty() {
    invariant entry.date == date and entry.is_on(date) and entry.is_checked_in(person)

    next = shift(entry.last_date(), 1)
    if person.exceptions.get(next)?.is_empty() != true { break }
    entry.until = next
  }

  entry
}
