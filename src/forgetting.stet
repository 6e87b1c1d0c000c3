// Deleting someone's old exceptions and reasons, which is done whenever they confirm their hours.
part of exceptions

const days_reasons_are_kept = 7

// A card counts working time from its last step. That can be a week older than the watch, whose
// deadline can be 31 days after that, and the rest allows for time zones. It's the same for
// everyone, since keeping more for someone who is watched would give that away.
const days_hours_are_kept = 42

// A private reason shouldn't be kept for ever, so it goes long before its hours do.
pub fn forget_old(edit db: State, tx: Tx) {
  today = time.date(tx.now)
  dates = db.exceptions.all().under(tx.user_id).keys().map(key => key.1)
  clear(edit db, tx, dates.filter(date => date < shift(today, -days_hours_are_kept)))
  for date in dates.filter(date => date < shift(today, -days_reasons_are_kept)) {
    invariant changes_only_own(old db, db, tx.user_id)

    db.reasons.remove((tx.user_id, date))
  }
}
