// Draws a team, and compares its plans, its board and its watched deadlines with one slow model. It
// goes through the real server, so it covers saving, loading and clock changes too.
import calls { Edit }
import random { Rng }
import server/scenarios { TestClient, wait }
import ../share/day_hours { DayHours }
import ../share/reading { Reading }
import ./board
import ./deadline { Cutoff }
import ./exceptions { Exception, Reason }
import ./helpers {
  confirm_hours, first_card, saved_pattern, seen_on, set_reply, teammate, wait_until,
}
import ./hours { Pattern }
import ./main { play }
import ./model { Posted, odd_zones }
import ./plans { Plan }
import ./stamp { Stamp }
import ./steps { Entered }
import ./their_exceptions { TheirException }
import ./timeline
import ./watch_plan
import ./watches { Expected, LastCall, NextMessage, Outlook }

data Member { client: TestClient, id: Text, posted: Posted }

fn Member.clock(self, minute: Int) -> Reading {
  model.reading_in(model.zone_named(@posted.zone_name), minute)
}

fn on_both_clocks(asker: Member, colleague: Member, minute: Int) -> Stamp {
  Stamp { minute, mine: asker.clock(minute), theirs: colleague.clock(minute) }
}

fn in_time(next: NextMessage, asker: Member, colleague: Member, latest: Int) -> Outlook {
  now = on_both_clocks(asker, colleague, this_minute())
  :in_time(LastCall { next, at: on_both_clocks(asker, colleague, latest), now })
}

fn this_minute() -> Int { Clock.now().seconds() / 60 }

// Most of the drawn zones change their clocks on March 14, March 28 or April 4.
fn wait_until_near_a_clock_change(edit rng: Rng) {
  wait_until(["03-10 09:00", "03-24 09:00", "03-31 09:00"][rng.below(3)])
  wait(1m * rng.below(4 * 1440))
}

// They start with office hours, until `post` is called.
fn drawn_member(edit rng: Rng, name: Str) -> Member {
  zone_name = odd_zones[rng.below(odd_zones.size)]
  (client, id) = teammate(name, zone_name)
  today = model.clock_in(model.zone_named(zone_name), this_minute()).date
  dates = today.through(today.plus_days(9) else never)
  Member { client, id, posted: model.drawn_posts(edit rng, zone_name, dates) }
}

fn Member.post(self) {
  for date, hours in @posted.exceptions {
    @client.send(Server.exceptions.add(Exception { date, hours }))
  }

  pattern = Pattern { zone_name: @posted.zone_name, week: @posted.week }
  _ = @client.send(Server.hours.save(Edit.of(saved_pattern(@client), some(pattern))))
}

// The minutes of `first..last` in which they work.
fn Member.minutes(self, first: Int, last: Int) -> List<Int> {
  var found = List<Int>()
  for i, is_working in @posted.lived(first, last) {
    if is_working { found.push(first + i) }
  }

  found
}

// Those that they'd work if they had no exceptions, and don't.
fn Member.minutes_taken_off(self, first: Int, last: Int) -> List<Int> {
  worked = @posted.lived(first, last)
  var found = List<Int>()
  for i, is_usual in (Posted { ..@posted, exceptions: Map() }).lived(first, last) {
    if is_usual and not worked[i] { found.push(first + i) }
  }

  found
}

// What a card lists for them: each exception's whole run from their today on, if it has begun by
// their date at the deadline.
fn Member.listed(self, now: Int, due: Int) -> List<TheirException> {
  (today, last) = (@clock(now).date, @clock(due).date)
  days_off = @posted.exceptions.keys().filter(it => it >= today and @posted.exceptions[it] == [])
  var found = List<TheirException>()
  for date in @posted.exceptions.keys().sorted() {
    if date < today or date > last { continue }
    if days_off.has(date) and days_off.has(date.plus_days(-1) else never) { continue }
    ends = days_off.filter(end => end > date and date.through(end).all(it => days_off.has(it)))
    found.push(TheirException { date, until: ends.max(), hours: @posted.exceptions[date] })
  }

  found
}

// `mine` and `theirs` list each minute that's worked until the deadline, from just before now or
// the last step.
data Slow { mine: List<Int>, theirs: List<Int>, reply: Int, now: Int, due: Int }

fn Slow.reply_sent(self, worked: [Int], received: Int) -> Int? {
  sent = (try worked.get(worked.partition_point(it => it < received) + @reply - 1)) + 1
  if sent <= @due { sent } else { none }
}

// When a question is answered, if the asker is at work at some moment from then to the deadline.
fn Slow.answer_heard(self, asked: Int) -> Int? {
  sent = try @reply_sent(@theirs, asked)
  next_worked = try @mine.get(@mine.partition_point(it => it + 1 < sent))
  if next_worked <= @due { sent } else { none }
}

// When each question and its answer are sent, up to a limit.
fn Slow.chain(self, first_question: Int?, limit: Int = 9999) -> List<(Int, Int)> {
  var found = List<(Int, Int)>(), question = first_question
  while question is some(asked) and found.size < limit {
    answered = @answer_heard(asked) else break
    found.push((asked, answered))
    question = @reply_sent(@mine, answered)
  }

  found
}

// Someone is at work at the start and the end of each minute that they work.
fn Slow.moments_of(self, worked: [Int]) -> List<Int> {
  worked.flat_map(it => [it, it + 1]).filter(it => @now <= it <= @due)
}

fn Slow.at_work(self) -> List<Int> { @moments_of(@mine) }

fn Slow.last_call(self, answers: Int) -> Int? {
  @at_work().last_where(it => @chain(it, limit: answers).size == answers)
}

fn Slow.after_hours_call(self) -> Int? {
  moments = List.filled_by(@due - @now + 1, i => @now + i)
  latest = try moments.last_where(it => @answer_heard(it) is not none)
  if @at_work().has(latest) { none } else { latest }
}

fn Slow.cutoff(self, asker: Member) -> Cutoff {
  last = @at_work().last() else return :not_back
  if last < @due { :earlier(last, asker.clock(last)) } else { :at_deadline }
}

fn check_plan(plan: Plan, slow: Slow, asker: Member, colleague: Member) {
  chain = slow.chain(slow.at_work().first())
  expect plan.rounds.map(it => (Int(it.asked.minute), Int(it.answered.minute))) == chain
  expect plan.last_calls.map(it => it.minute) == [1, 2, 3, 4, 5].filter_map(n => slow.last_call(n))
  expect plan.after_hours_call == slow.after_hours_call().map(it => asker.clock(it))
  for stamp in plan.rounds.flat_map(it => [it.asked, it.answered]) + plan.last_calls {
    expect stamp == on_both_clocks(asker, colleague, stamp.minute)
  }

  // The drawing has both people's hours, on every day until the deadline's.
  (first, last) = (plan.days[0].day.span.start, plan.days[plan.days.size - 1].day.span.end)
  expect first <= slow.now and slow.due < last
  expect plan.days.flat_map(it => minutes_in(it.mine)) == asker.minutes(first, last)
  expect plan.days.flat_map(it => minutes_in(it.theirs)) == colleague.minutes(first, last)

  // It hatches just the usual hours that exceptions take away.
  expect plan.days.flat_map(it => hatched_in(it.mine)) == asker.minutes_taken_off(first, last)
  expect plan.days.flat_map(it => hatched_in(it.theirs)) == colleague.minutes_taken_off(first, last)

  // Each day marks the exceptions that fall in it, on the colleague's own dates.
  for shown in plan.days {
    span = shown.day.span
    dates = colleague.clock(span.start).date.through(colleague.clock(span.end - 1).date)
    expect shown.theirs.exceptions.map(it => (it.date, it.hours))
      == dates.filter_map(date => some((date, try colleague.posted.exceptions.get(date))))
  }
}

fn minutes_in(lane: timeline.Lane) -> List<Int> {
  lane.work.flat_map(it => List.filled_by(it.span.minutes(), i => it.span.start + i))
}

fn hatched_in(lane: timeline.Lane) -> List<Int> {
  spans = lane.exceptions.flat_map(it => it.taken)
  spans.flat_map(it => List.filled_by(it.minutes(), i => it.start + i)).sorted()
}

fn check_all_three(asker: Member, colleague: Member, reply: Int, deadline: Reading, answers: Int) {
  plan = asker.client.send(Server.plans.with_colleague(colleague.id, deadline.date, deadline.time))
  overview = asker.client.send(Server.board.overview(none, deadline.date, deadline.time)) else never
  row = overview.colleagues.first_where(it => it.id == colleague.id) else never
  cards = asker.client.send(Server.watches.mine())
  card = cards.first_where(it => it.colleague_id == colleague.id) else never
  expect overview.due == plan.due and card.due == plan.due
  shown = overview.day.span
  expect minutes_in(row.lane) == colleague.minutes(shown.start, shown.end)
  expect hatched_in(row.lane) == colleague.minutes_taken_off(shown.start, shown.end)

  (now, due) = (this_minute(), plan.due.minute)
  if due < now {
    expect plan.rounds.is_empty() and plan.last_calls.is_empty() and card.outlook is :passed
    expect row.exchanges == 0 and row.last_call is none and card.exceptions.is_empty()
    expect [plan.cutoff, overview.cutoff, card.cutoff].all(it => it is none)
    return
  }

  (mine, theirs) = (asker.minutes(now - 1, due + 1), colleague.minutes(now - 1, due + 1))
  slow = Slow { mine, theirs, reply, now, due }
  check_plan(plan, slow, asker, colleague)
  expect [plan.cutoff, overview.cutoff, card.cutoff].all(it => it == slow.cutoff(asker))
  expect card.exceptions == colleague.listed(now, due)
  expect row.exchanges == plan.rounds.size
  expect row.last_call == slow.last_call(1).map(it => asker.clock(it))
  expect card.outlook == match slow.last_call(answers) {
    some(latest) => in_time(:first_question, asker, colleague, latest)
    none => Outlook.too_few(plan.rounds.size)
  }
}

test "a plan, the board and a watched deadline agree with a slow model" (seed: u32) with scenarios {
  set_time_limit(5m)
  play(() => {
    var rng = random.new(seed)

    wait_until_near_a_clock_change(edit rng)
    team = ["ann", "bo", "cy"].map(name => drawn_member(edit rng, name))
    (asker, colleagues, answers) = (team[0], team[1..], [1 + rng.below(5), 1 + rng.below(5)])
    deadline = asker.clock(this_minute() + 121 + rng.below([1, 4, 4, 9, 29][rng.below(5)] * 1440))
    for i, colleague in colleagues {
      plan =
        asker.client.send(Server.plans.with_colleague(colleague.id, deadline.date, deadline.time))
      expect asker.clock(plan.due.minute) == deadline
      asker.client.send(Server.watches.add(colleague.id, plan.due.minute, "Report", answers[i]))
    }

    // All of this comes after the watches, which have to follow it.
    for member in team { member.post() }
    reply = 5 + rng.below([30, 240, 1436][rng.below(3)])
    set_reply(reply)
    for _ in 0..3 {
      for i, colleague in colleagues {
        check_all_three(asker, colleague, reply, deadline, answers[i])
      }

      wait(1m * rng.below(1440))
    }
  })
}

// ## Conversations that have begun

// The messages that follow `steps` if the next is sent at `next`, up to the last answer that's
// heard.
fn Slow.going_on(self, steps: [Int], next: Int, answers: Int) -> List<Int> {
  left = answers - steps.size / 2
  if steps.size % 2 == 0 {
    return @chain(next, limit: left).flat_map(it => [it.0, it.1])
  }

  is_heard = @mine.last_where(it => it <= @due) is some(last) and next <= last + 1
  if not is_heard { return [] }
  var found: List<Int> = [next]
  found.append(@chain(@reply_sent(@mine, next), limit: left - 1).flat_map(it => [it.0, it.1]))
  found
}

fn check_watch(asker: Member, colleague: Member, reply: Int, steps: [Int], answers: Int) {
  card = first_card(asker.client)
  plan = asker.client.send(Server.watch_plan.by_id(card.id))
  expect plan.card == card and (card.answers_so_far, card.answers) == (steps.size / 2, answers)
  expect plan.now == on_both_clocks(asker, colleague, this_minute())
  for i, message in plan.messages {
    expect message.index == i and (message.status == :recorded) == (i < steps.size)
    expect message.at == on_both_clocks(asker, colleague, message.at.minute)
  }

  (now, due, listed) = (this_minute(), card.due.minute, plan.messages.map(it => Int(it.at.minute)))
  if steps.size == 2 * answers or due < now {
    expect card.outlook == if steps.size == 2 * answers { Outlook.done } else { Outlook.passed }
    expect card.expected is none and card.cutoff is none and listed == steps
    expect card.exceptions.is_empty()
    return
  }

  first = (steps.last() else now) - 1
  (mine, theirs) = (asker.minutes(first, due + 1), colleague.minutes(first, due + 1))
  (slow, is_waiting) = (Slow { mine, theirs, reply, now, due }, steps.size % 2 == 1)
  writer = if is_waiting { theirs } else { mine }
  ready = if steps.last() is some(last) { slow.reply_sent(writer, last) } else { some(now) }
  expected: Expected = match ready {
    none => :after_deadline
    some(it) => if it < now { :overdue(asker.clock(it)) } else { :at(asker.clock(it)) }
  }

  expect card.expected == if is_waiting { some(expected) } else { none }
  expect card.cutoff == slow.cutoff(asker)
  expect card.exceptions == colleague.listed(now, due)

  choices = slow.moments_of(writer).filter(it => ready is some(earliest) and it >= earliest)
  fastest = choices.first().map(it => slow.going_on(steps, it, answers)) else []
  expect listed == steps + fastest
  to_come = 2 * answers - steps.size
  latest = choices.last_where(it => slow.going_on(steps, it, answers).size == to_come) else {
    expect card.outlook == :too_few(listed.size / 2)
    return
  }

  next: NextMessage = match (steps.is_empty(), is_waiting) {
    (true, _) => :first_question
    (false, true) => :answer
    (false, false) => :follow_up
  }

  expect card.outlook == in_time(next, asker, colleague, latest)
}

// Records a step at a drawn time, unless the rules refuse that, or else undoes one.
fn take_step(edit rng: Rng, asker: Member, edit steps: List<Int>, answers: Int) {
  (card, now) = (first_card(asker.client), this_minute())
  if not steps.is_empty() and rng.below(6) == 0 {
    asker.client.send(Server.steps.undo(seen_on(card)))
    _ = steps.pop()
    return
  }

  minute = now + 5 - rng.below([30, 600, 8 * 1440][rng.below(3)])
  shown = asker.clock(minute)
  if shown.coming is :again(_) { return }  // That can't be entered.
  is_allowed = max(now - 7 * 1440, steps.last() else 0) <= minute <= min(now, card.due.minute)
    and steps.size < 2 * answers
  call = Server.steps.record(seen_on(card), Entered { date: shown.date, clock: shown.time })
  expect (asker.client.post_call(call).status() == 200) == is_allowed
  if is_allowed { steps.push(minute) }
}

test "a card and its plan agree with a slow model, as steps are taken and time passes" (seed: u32)
    with scenarios {
  set_time_limit(5m)
  play(() => {
    var rng = random.new(seed), steps = List<Int>()
    wait_until_near_a_clock_change(edit rng)
    (asker, colleague) = (drawn_member(edit rng, "ann"), drawn_member(edit rng, "bo"))
    (due, answers) =
      (this_minute() + 60 + rng.below([4, 9, 18][rng.below(3)] * 1440), 1 + rng.below(5))
    asker.client.send(Server.watches.add(colleague.id, due, "Report", answers))
    for member in [asker, colleague] { member.post() }
    reply = 5 + rng.below([30, 240, 1436][rng.below(3)])
    set_reply(reply)
    for _ in 0..8 {
      for _ in 0..rng.below(3) { take_step(edit rng, asker, edit steps, answers) }
      check_watch(asker, colleague, reply, steps, answers)
      wait(1m * rng.below([60, 1440, 5 * 1440][rng.below(3)]))

      // The model forgets no exception, so this has to make no difference.
      for member in [asker, colleague] { confirm_hours(member.client) }
    }
  })
}

// ## A colleague's exceptions

// The teams above seldom have days off in a row, and never give a reason.
test "a card lists what the slow model does, whatever reasons days off have" (seed: u32)
    with scenarios {
  set_time_limit(5m)
  play(() => {
    var rng = random.new(seed)
    wait_until_near_a_clock_change(edit rng)
    asker = drawn_member(edit rng, "ann")
    var colleague = drawn_member(edit rng, "bo")
    colleague.posted.exceptions = Map()
    today = colleague.clock(this_minute()).date
    for date in today.through(today.plus_days(12) else never) {
      if rng.below(6) == 0 { continue }
      hours: DayHours = if rng.below(4) == 0 { model.drawn_hours(edit rng) } else { [] }
      reason = Reason(["", "Surgery"][rng.below(2)])
      colleague.client.send(Server.exceptions.add(Exception { date, hours, reason }))
      colleague.posted.exceptions[date] = hours
    }

    for _ in 0..6 {
      due = this_minute() + 1 + rng.below(10 * 1440)
      asker.client.send(Server.watches.add(colleague.id, due, "Report", 1))
      wait(1m * rng.below(1440))
      for card in asker.client.send(Server.watches.mine()) {
        if card.due.minute < this_minute() { continue }
        expect card.exceptions == colleague.listed(this_minute(), card.due.minute)
      }
    }
  })
}
