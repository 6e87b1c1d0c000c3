// A moment as someone's clock shows it.
import time { Date, TimeOfDay }

// When a clock goes back it shows some times twice, so a date and a time can mean two moments.
pub type Coming = only | first | again(minutes_since_first: Int)

pub data Reading { date: Date, time: TimeOfDay, coming: Coming }
