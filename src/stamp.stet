// A moment on both people's clocks, as plans and cards send it to the page.
import ../share/reading { Reading }
import ../share/span { Minute }
import ./calendar { Calendar }

// `theirs` is none once the colleague has left. Stamps are sent along with one for now, which has
// each person's today.
pub data Stamp { minute: Minute, mine: Reading, theirs: Reading? }

pub fn Stamp.new(own: Calendar, other: read Calendar?, minute: Minute) -> Stamp {
  Stamp { minute, mine: own.local(minute), theirs: other?.local(minute) }
}

pub spec fn Stamp.is_at(self, minute: Minute, own: Calendar) -> Bool {
  @minute == minute and @mine == own.local(minute)
}
