import server/access_test { Customer }
import server/request_search
import server/scenarios { Reply, TestClient, anonymous }
import server/two_worlds
import ../share/day_hours { clock }
import ./account
import ./exceptions { Exception, Reason }
import ./helpers {
  confirm_hours, day, disable, entered, first_card, invited, other_hours, post_hours, saved_pattern,
  seen_on, signed_in, teammate, time_off, wait_until, watching,
}
import ./hours
import ./main { play }
import ./people
import ./plans
import ./steps
import ./watch_plan
import ./watches

// This fails if a user can see or change what's another's, or use what's only for leads. It finds
// each export by itself. The list is what the app is meant to share.
test "each route keeps users apart" with scenarios {
  set_time_limit(10m)
  access_test.run(play, set_up_users, [
    :shared("/_calls/account/join"),
    :shared("/_calls/reset/*"),
    :shared_reply("/_calls/board/*"),
    :shared_reply("/_calls/plans/*"),
    :shared_reply("/_calls/hours/find_zones"),  // It's proved to be the same for everyone.
    :shared_input("POST /_calls/watches/add", "colleague_id"),  // Anyone may choose any colleague.
  ])
}

// The test above lets a `:shared` route send anything. The others play a scene twice, changing
// only a secret, and fail if any route then sends an outsider something different.
test "only a lead can tell what a member's email address is" with scenarios {
  set_time_limit(10m)
  two_worlds.run(play, worlds => {
    (admin, bo, (_, cy_id)) = (signed_in("admin"), invited("bo").0, teammate("cy", "UTC"))
    _ = worlds.secretly_either(
      owner: admin,
      outsiders: [copy bo, anonymous()],
      () => admin.post_call(Server.people.invite("Ann", "ann@example.com", :member)),
      () => admin.post_call(Server.people.invite("Ann", "amy@example.com", :member)),
    )

    fill_in(bo, "bo", cy_id)
    ask_for_plans([bo, anonymous()], [cy_id])
  })
}

// Gives a reason in every way that there is, each on its own dates, and returns the owner's list.
// Leaving early either gives today's reason, or keeps the one that today had.
fn check_in(ann: TestClient, reason: Reason, is_kept: Bool) -> Reply {
  (earlier, on_leaving) = if is_kept { (reason, Reason("")) } else { (Reason(""), reason) }
  save(ann, Server.exceptions.add(other_hours("2027-03-01", "09:00-16:00", earlier)))
  save(ann, Server.exceptions.leave_early(day("2027-03-01"), clock("14:00"), on_leaving))
  save(ann, Server.exceptions.add(other_hours("2027-03-02", "11:00-17:00", reason)))
  save(ann, Server.exceptions.add(time_off("2027-03-08", "2027-03-09", reason)))

  // The owner's list has these two days as one exception, but only if the reason is blank.
  save(ann, Server.exceptions.add(time_off("2027-03-03")))
  save(ann, Server.exceptions.add(time_off("2027-03-04", reason: reason)))

  // A change gives a reason with new hours, gives one alone, takes one away, or joins two days off.
  save(ann, Server.exceptions.add(time_off("2027-03-23")))
  for (saved, wanted) in [
    (time_off("2027-03-11"), other_hours("2027-03-11", "09:00-12:00", reason)),
    (time_off("2027-03-15"), time_off("2027-03-15", reason: reason)),
    (time_off("2027-03-17", reason: reason), time_off("2027-03-17")),
    (time_off("2027-03-19"), time_off("2027-03-22", reason: reason)),
  ] {
    save(ann, Server.exceptions.add(saved))
    save(ann, Server.exceptions.change(saved.date, calls.Edit.of(saved, wanted)))
  }

  listed = ann.post_call(Server.exceptions.upcoming())
  expect listed.int_at("exceptions.size") == if reason == "" { 8 } else { 10 }
  listed
}

// Like `send`, for a secret's steps, which aren't allowed to fail.
fn save<T: Owned>(owner: TestClient, call: calls.ExportCall<T>) {
  expect owner.post_call(call).status() == 200
}

test "nobody else can tell an exception's reason, or whether it has one" with scenarios {
  set_time_limit(10m)
  is_kept = each(false, true)
  two_worlds.run(play, worlds => {
    ((ann, ann_id), bo, admin) = (teammate("ann", "UTC"), invited("bo").0, signed_in("admin"))
    _ = worlds.secretly_either(
      owner: ann,
      outsiders: [copy bo, copy admin, anonymous()],
      () => check_in(ann, "Interview", is_kept),
      () => check_in(ann, "", is_kept),
    )

    fill_in(bo, "bo", ann_id)
    fill_in(admin, "admin", ann_id)
    ask_for_plans([bo, admin, anonymous()], [ann_id])

    // This card lists all of those exceptions, and so does its plan.
    bo.send(watching("Audit", ann_id, "2027-03-31T12:00:00Z"))
    _ = bo.send(Server.watch_plan.by_id(bo.send(Server.watches.mine())[1].id))

    // two_worlds can't work out this one's arguments here.
    _ = bo.send(Server.account.rename(calls.Edit.of("bo", "Bo")))
    _ = admin.send(Server.account.rename(calls.Edit.of("Admin", "Ada")))
  })
}

test "nobody else can tell what someone is watching" with scenarios {
  set_time_limit(10m)
  two_worlds.run(play, worlds => {
    ((ann, ann_id), (bo, bo_id)) = (teammate("ann", "UTC"), teammate("bo", "UTC"))
    admin = signed_in("admin")
    _ = worlds.secretly_either(
      owner: ann,
      outsiders: [copy bo, copy admin],
      () => ann.post_call(watching("Pay rise", bo_id, "2027-03-04T12:00:00Z")),
      () => ann.post_call(watching("Complaint", bo_id, "2027-03-05T15:00:00Z", answers: 2)),
    )

    fill_in(bo, "bo", ann_id)
    fill_in(admin, "admin", ann_id)
    ask_for_plans([bo, admin], [ann_id, bo_id])
  })
}

test "nobody can tell whether a watched deadline is about them" with scenarios {
  set_time_limit(10m)
  two_worlds.run(play, worlds => {
    ((ann, ann_id), (bo, bo_id)) = (teammate("ann", "UTC"), teammate("bo", "UTC"))
    _ = worlds.secretly(
      owner: ann,
      outsiders: [copy bo],
      () => ann.post_call(watching("Complaint", bo_id, "2027-03-04T12:00:00Z")),
    )

    fill_in(bo, "bo", ann_id)
    ask_for_plans([bo], [ann_id])
  })
}

test "nobody else can tell that a watch has steps" with scenarios {
  set_time_limit(10m)
  two_worlds.run(play, worlds => {
    ((ann, ann_id), (bo, bo_id)) = (teammate("ann", "UTC"), teammate("bo", "UTC"))
    admin = signed_in("admin")
    ann.send(watching("Budget", bo_id, "2027-03-05T17:00:00Z", answers: 3))
    asking = Server.steps.record(seen_on(first_card(ann)), none)
    _ = worlds.secretly(owner: ann, outsiders: [copy bo, copy admin], () => ann.post_call(asking))

    fill_in(bo, "bo", ann_id)
    fill_in(admin, "admin", ann_id)
    ask_for_plans([bo, admin], [ann_id, bo_id])
  })
}

test "a member can't tell whether a colleague has confirmed their hours" with scenarios {
  set_time_limit(10m)
  two_worlds.run(play, worlds => {
    // It's Sunday at 23:00 in Honolulu, so Ann's confirmation lapses in an hour.
    ((ann, ann_id), bo) = (teammate("ann", "Pacific/Honolulu"), invited("bo").0)
    wait_until("03-01 10:00")
    confirming = Server.hours.confirm(calls.Seen.of(saved_pattern(ann) else never))
    _ = worlds.secretly(owner: ann, outsiders: [copy bo], () => ann.post_call(confirming))

    fill_in(bo, "bo", ann_id)
    ask_for_plans([bo], [ann_id])
  })
}

// A plan has too many arguments for two_worlds to combine. So each outsider asks for plans whose
// deadlines have passed, are on or after the secret's date, or are too far ahead.
fn ask_for_plans(outsiders: [TestClient], ids: [Text]) {
  for outsider in outsiders {
    for id in ids {
      _ = outsider.post_call(Server.plans.with_colleague(id, none, none))
      for date in ["2027-02-28", "2027-03-01", "2027-03-04", "2027-03-31", "2027-04-01"] {
        _ = outsider.post_call(Server.plans.with_colleague(id, day(date), clock("12:00")))
        _ = outsider.post_call(Server.plans.with_colleague(id, day(date), clock("15:00")))
      }
    }
  }
}

// All 128 of request_search's seeds take over five minutes on eight cores.
type SearchSeed = u8 where it < 16

// The claims say nothing of a call that panics, so this looks for one.
test "no request panics or breaks a rule" (seed: SearchSeed) with scenarios {
  set_time_limit(10m)

  // These can't save anything here, since `join` always refuses and no invitation is left open.
  request_search.run(play, seed, set_up_users, except: [
    "POST /_calls/account/join",
    "POST /_calls/people/withdraw",
    "POST /_calls/reset/set_password",
  ])
}

// List what a lower role may use after `except`, so that a route that's added later is refused too.
const only_for_admins = """
  /_calls/people/* except /_calls/people/list /_calls/people/invite /_calls/people/withdraw
  /_calls/people/set_disabled
  """

const only_for_the_team = """
  /_calls/* except /_calls/account/join /_calls/account/sign_in /_calls/reset/* /_calls/session
  /_calls/sign_out
  """

// This is called for each of two users, on one server. If the test can't make an export work, it
// prints a line to add here.
fn set_up_users(name: Str) -> Customer {
  (user, signed_out, admin) = (invited(name).0, invited("old-{name}").0, signed_in("admin"))
  expect signed_out.post("/_calls/sign_out", "").status() == 204
  ((clerk, clerk_id), (leaver, leaver_id)) =
    (invited("clerk-{name}", :lead), invited("left-{name}", :admin))

  // `leavers` may go on using what's shared, such as the board, so this one has to be refused it.
  (gone, gone_id) = invited("gone-{name}")
  disable(gone_id)

  post_hours(clerk, "UTC")
  fill_in(user, name, clerk_id)

  // The leaver needs rows to lose. The test learns which ids to try from these two replies.
  fill_in(leaver, "left-{name}", clerk_id)
  _ = (user.send(Server.watches.mine()), leaver.send(Server.watches.mine()))
  Customer {
    people: [user],
    staff: [copy admin, copy clerk],  // They may see every user's data.
    staff_only: ["/_calls/lead/*", "/_calls/people/*"],
    refused: [
      (signed_out, "/_calls/account/my_name"),
      (clerk, only_for_admins),
      (gone, only_for_the_team),
    ],
    leavers: [(leaver, admin.new_call(Server.people.set_disabled(leaver_id, true)))],
  }
}

// Sends a request that works to each export that the test can't make one up for.
fn fill_in(user: TestClient, name: Str, colleague_id: Str) {
  post_hours(user, if name == access_test.names[0] { "Europe/Lisbon" } else { "Africa/Accra" })
  confirm_hours(user)

  user.send(Server.exceptions.leave_early(day("2027-03-01"), clock("15:00"), "{name}'s errand"))
  user.send(Server.exceptions.add(time_off("2027-04-01", "2027-04-02")))
  user.send(Server.exceptions.add(other_hours("2027-04-05", "09:00-10:00 11:00-12:00")))
  trip = time_off("2027-03-09", reason: "{name}'s trip")
  user.send(Server.exceptions.add(trip))
  user.send(Server.exceptions.remove(calls.Seen.of(trip)))
  user.send(Server.exceptions.add(trip))
  longer = calls.Edit.of(trip, Exception { ..trip, until: day("2027-03-10") })
  _ = user.send(Server.exceptions.change(trip.date, longer))

  _ = user.send(Server.plans.with_colleague(colleague_id, day("2027-03-04"), clock("12:00")))
  user.send(watching("{name}'s report", colleague_id, "2027-03-04T12:00:00Z"))
  id = first_card(user).id
  _ = user.send(Server.steps.set_answers(id, calls.Edit.of(1, 3)))
  asking = Server.steps.record(seen_on(first_card(user)), entered("03-01 09:00"))
  user.send(asking)
  user.send(Server.steps.undo(seen_on(first_card(user))))
  user.send(asking)
}
