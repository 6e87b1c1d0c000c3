// These tests break each rule in `State.rules` on purpose. The mutations never do, so nothing else
// would notice if a rule were weakened or removed.
import ./helpers { day }

fn anns_monday() -> (Text, Date) { ("ann", day("2027-03-01")) }

fn idle_schedule(zone_name: Str = "UTC", confirmed_at: Moment = Moment.epoch()) -> Schedule {
  Schedule { zone_name, week: [[], [], [], [], [], [], []], confirmed_at }
}

// Returns whether the rules let `user_id` make this edit, starting from a State with Ann's rows.
fn is_allowed(user_id: Str, role: Role = :member, make_edit: fn(edit State)) -> Bool {
  var before = State {}
  before.schedules.insert("ann", idle_schedule())
  before.inviters.insert("ann", "lee")
  before.exceptions.insert(anns_monday(), DatedHours { hours: [] })
  before.reasons.insert(anns_monday(), Private("ann", Reason("Dentist")))
  var after = copy before, tx = saved_state.fake_tx(user_id, Moment.epoch(), role.rank())
  make_edit(edit after)
  saved_state.run_rules(before, after, edit tx)
  tx.broken_rule is none
}

test "only a lead can set someone else's name" {
  expect is_allowed("ann", db => db.names.put("ann", "Ann"))
  expect not is_allowed("bo", db => db.names.put("ann", "Ann"))
  expect is_allowed("bo", :lead, db => db.names.put("ann", "Ann"))
}

test "people change only their own weekly hours, whatever their role" {
  (moved, role) = (idle_schedule("Asia/Tokyo"), each(Role.member, Role.lead, Role.admin))
  expect is_allowed("ann", role, db => db.schedules.put("ann", moved))
  expect not is_allowed("bo", role, db => db.schedules.put("ann", moved))
  expect not is_allowed("bo", role, db => db.schedules.put("cy", moved))
  expect not is_allowed("bo", role, db => db.schedules.remove("ann"))
}

test "nobody confirms a week ahead" {
  postdated = idle_schedule(confirmed_at: Moment.epoch() + 168h)
  expect not is_allowed("ann", db => db.schedules.put("ann", postdated))
}

test "everyone's time zone exists" {
  expect not is_allowed("ann", db => db.schedules.put("ann", idle_schedule("Mars/Olympus")))
}

test "people change only their own exceptions, whatever their role" {
  role = each(Role.member, Role.lead, Role.admin)
  expect is_allowed("ann", role, db => db.exceptions.put(("ann", day("2027-03-02")), DatedHours {
    hours: [],
  }))

  expect not is_allowed("bo", role, db => db.exceptions.put(("ann", day("2027-03-02")), DatedHours {
    hours: [],
  }))

  expect not is_allowed("bo", role, db => db.exceptions.remove(anns_monday()))
}

test "nobody takes, removes or gives away a reason" {
  for_bo = Private("bo", Reason("Dentist"))
  expect is_allowed("ann", db => db.reasons.remove(anns_monday()))
  expect not is_allowed("bo", :admin, db => db.reasons.remove(anns_monday()))
  expect not is_allowed(each("ann", "bo"), db => db.reasons.put(anns_monday(), for_bo))
}

test "only a lead sets the reply time" {
  expect is_allowed("ann", each(Role.lead, Role.admin), db => db.reply_minutes = 30)
  expect not is_allowed("ann", db => db.reply_minutes = 30)
}

test "only a lead takes someone off the team" {
  expect is_allowed("bo", :lead, db => db.departures.put("ann", Moment.epoch()))
  expect not is_allowed("bo", db => db.departures.put("ann", Moment.epoch()))
}

test "an invitation is from the lead who sent it" {
  expect is_allowed("bo", :lead, db => db.inviters.put("cy", "bo"))
  expect not is_allowed("bo", :admin, db => db.inviters.put("cy", "ann"))
  expect not is_allowed("bo", db => db.inviters.put("cy", "bo"))
  expect is_allowed("bo", :lead, db => db.inviters.remove("ann"))
  expect not is_allowed("bo", db => db.inviters.remove("ann"))
}

test "people change only their own watches" {
  watch = Watch { title: "Budget", colleague_id: "bo", due: Moment.epoch(), answers: 1 }
  expect is_allowed("ann", db => db.watches.put(("ann", "1"), Private("ann", watch)))
  expect not is_allowed("bo", :admin, db => db.watches.put(("ann", "1"), Private("ann", watch)))
  expect not is_allowed(each("ann", "bo"), db => db.watches.put(("ann", "1"), Private("bo", watch)))
}
