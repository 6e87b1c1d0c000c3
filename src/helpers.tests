// The people and the helpers that the tests share. main.tests has `play`, which runs a scene.
//
// A scene starts on Monday 2027-03-01, just after 09:00 UTC. Unless it says otherwise, a reply
// takes an hour, and people work from 09:00 to 17:00 on weekdays:
// - Ann is in London, which is on UTC until March 28.
// - Bo is in Los Angeles, so he works from 17:00 to 01:00 on Ann's clock.
// - Maria is in New York, so she works from 14:00 to 22:00 on Ann's clock.
//
// `Server.FILE.NAME(…)` makes the call that the page would. A client's `send` sends it and returns
// the result, or fails as it would on the page. `post_call` returns the whole reply.
import calls { Edit, Seen }
import test_tabs { BrowserTab, css }
import time { Date }
import server/scenarios {
  Checkpoint, TestClient, anonymous, as_user, becomes_true, checkpoint, last_as_reply, wait,
}
import ../share/day_hours { clock, stretches, weekdays }
import ./account
import ./calendar { minute_of }
import ./exceptions { Exception, Reason }
import ./hours { Pattern }
import ./lead { ReplyMinutes }
import ./people
import ./reset
import ./roles { Role }
import ./steps { AnswerCount, Entered, Progress }
import ./watches { Watched }

// ## Dates and times

pub fn day(text: Str) -> Date { Date.parse(text) else panic("that isn't a date") }

// Times are written as "03-01 09:00", in 2027 and on Ann's clock, which is UTC until March 28.
pub fn entered(at: Str) -> Entered {
  Entered { date: day("2027-{at[..5]}"), clock: clock(at[6..]) }
}

// This time is always in UTC.
pub fn wait_until(at: Str) {
  target = entered(at)
  wait(target.date.at(target.clock) + 1s - Clock.now())
}

// ## Accounts

// The settings in `play` add an admin, who is `signed_in("admin")`.
pub fn signed_in(name: Str) -> TestClient {
  signing_in = Server.account.sign_in("{name}@example.com", "a-password")
  as_user(name).with_login(anonymous().post_call(signing_in))
}

pub fn sign_in_by_form(tab: BrowserTab, name: Str, password: Str) {
  tab.type("Email", "{name}@example.com")
  tab.type("Password", password)
  tab.click("Sign in")
}

// Returns the code at the end of the link in the newest mail to them.
pub fn mailed_code(name: Str, since: Checkpoint) -> Text {
  to_them: Text = "MAIL {name.lower_ascii()}@example.com"
  expect becomes_true(20s, () => not since.outgoing_calls(to_them).is_empty())
  line = copy last_as_reply(since.outgoing_calls(to_them)).body.lines()[0]
  Text(line.cut('#').1 else panic("the mail doesn't start with a link"))
}

// Returns the code in their link.
pub fn invite(sender: TestClient, name: Str, role: Role = :member) -> Text {
  since = checkpoint()
  sender.send(Server.people.invite(name, "{name}@example.com", role))
  mailed_code(name, since)
}

// Returns someone who has accepted the admin's invitation, and their account's id.
pub fn invited(name: Str, role: Role = :member) -> (TestClient, Text) {
  admin = signed_in("admin")
  anonymous().send(Server.reset.set_password(invite(admin, name, role), "a-password"))
  (signed_in(name), id_of(admin, name))
}

pub fn id_of(staff: TestClient, name: Str) -> Text {
  everyone = staff.send(Server.people.list())
  copy (everyone.first_where(it => it.email == "{name}@example.com") else panic("not listed")).id
}

// The admin does these three.
pub fn disable(id: Str) {
  _ = signed_in("admin").send(Server.people.set_disabled(id, true))
}

pub fn enable(id: Str) {
  _ = signed_in("admin").send(Server.people.set_disabled(id, false))
}

pub fn set_reply(minutes: ReplyMinutes) {
  admin = signed_in("admin")
  was = admin.send(Server.lead.reply_minutes())
  _ = admin.send(Server.lead.set_reply_minutes(Edit.of(was, minutes)))
}

// ## Hours and exceptions

// Returns a new member who has posted their hours, and their id.
pub fn teammate(name: Str, zone_name: Str, hours: Str = "09:00-17:00") -> (TestClient, Text) {
  (person, id) = invited(name)
  post_hours(person, zone_name, hours)
  (person, id)
}

// Returns Ann, Bo and Bo's id.
pub fn ann_and_bo() -> (TestClient, TestClient, Text) {
  (bo, bo_id) = teammate("bo", "America/Los_Angeles")
  (teammate("ann", "Europe/London").0, bo, bo_id)
}

// Gives someone the same hours from Monday to Friday.
pub fn post_hours(person: TestClient, zone_name: Str, hours: Str = "09:00-17:00") {
  change = Edit.of(saved_pattern(person), some(Pattern { zone_name, week: weekdays(hours) }))
  _ = person.send(Server.hours.save(change))
}

pub fn saved_pattern(person: TestClient) -> Pattern? { person.send(Server.hours.mine())?.pattern }

pub fn confirm_hours(person: TestClient) {
  person.send(Server.hours.confirm(Seen.of(saved_pattern(person) else never)))
}

pub fn time_off(date: Str, until: Str? = none, reason: Reason = "") -> Exception {
  Exception { date: day(date), until: until.map(last => day(last)), hours: [], reason }
}

pub fn other_hours(date: Str, hours: Str, reason: Reason = "") -> Exception {
  Exception { date: day(date), hours: stretches(hours), reason }
}

pub fn exceptions_of(person: TestClient) -> List<Exception> {
  person.send(Server.exceptions.upcoming())?.exceptions else never
}

// ## Watches

pub fn watching(title: Str, colleague_id: Str, due: Str, answers: Int = 1) -> calls.ExportCall<()> {
  Server.watches.add(colleague_id, minute_of(time.parse(due) else never), title, answers)
}

pub fn first_card(user: TestClient) -> Watched { user.send(Server.watches.mine())[0] }

pub fn seen_on(card: Watched) -> Seen<Progress> {
  Seen.of(Progress { id: card.id, steps: card.steps.map(it => it.minute) })
}

// Ann, and her watch, which is called "Budget".
pub data Watcher { ann: TestClient, colleague: TestClient, colleague_id: Text, id: Text }

pub fn watcher(name: Str, zone_name: Str, answers: Int, due: Str) -> Watcher {
  ((ann, _), (colleague, colleague_id)) =
    (teammate("ann", "Europe/London"), teammate(name, zone_name))
  ann.send(watching("Budget", colleague_id, due, answers))
  Watcher { ann, colleague, colleague_id, id: first_card(ann).id }
}

pub fn needing_from_maria(answers: Int, due: Str = "2027-03-05T17:00:00Z") -> Watcher {
  watcher("maria", "America/New_York", answers, due)
}

pub fn needing_from_bo(answers: Int, due: Str = "2027-03-05T17:00:00Z") -> Watcher {
  watcher("bo", "America/Los_Angeles", answers, due)
}

pub fn Watcher.card(self) -> Watched {
  @ann.send(Server.watches.mine()).first_where(it => it.id == @id) else panic("it isn't listed")
}

pub fn Watcher.record(self, at: Str? = none) {
  @ann.send(Server.steps.record(seen_on(@card()), at.map(it => entered(it))))
}

pub fn Watcher.undo(self) { @ann.send(Server.steps.undo(seen_on(@card()))) }

pub fn Watcher.need(self, answers: AnswerCount) {
  _ = @ann.send(Server.steps.set_answers(@id, Edit.of(@card().answers, answers)))
}

// ## Reading the page

pub fn figures(tab: BrowserTab) -> List<Text> { tab.texts(css(".stats dt + dd")) }

pub const card_lines = ".watch :is(.so-far, .expected, strong, .their-clock, .alert)"

// Each time in a plan's table, on your clock and then on theirs.
pub const times_in_table = "tbody :is(div:has(+ small), small)"

// Where the one piece that matches is drawn.
pub fn place(tab: BrowserTab, selector: Str) -> Text {
  tab.attribute(css(selector), "style") else "nowhere"
}
