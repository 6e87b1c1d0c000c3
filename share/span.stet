// Time as the plans count it, which is the same in every time zone.

// Whole minutes since 1970 began in UTC. The range is just within a Moment's.
pub type Minute = Int where -9_000_000_000 <= it <= 9_000_000_000

pub data Span { start: Minute, end: Minute } where start < end

// How far ahead the board and the plans look.
pub const max_days_ahead = 30

// The part of this span that's between two moments, if there is any.
pub fn Span.between(self, first: Minute, last: Minute) -> Span? {
  (start, end) = (max(@start, first), min(@end, last))
  if start < end { Span { start, end } } else { none }
}

// The parts of this span that none of the others covers.
pub fn Span.without(self, others: [Span]) -> List<Span> {
  var parts: List<Span> = [self]
  for other in others {
    parts = parts.filter_map(it => it.between(@start, other.start))
      + parts.filter_map(it => it.between(other.end, @end))
  }

  parts
}

pub fn Span.has(self, minute: Minute) -> Bool { @start <= minute < @end }
pub fn Span.minutes(self) -> Int { @end - @start }
