// Draws a chain as a relay between two lanes, with a row for each of the viewer's days.
import locale
import time { TimeOfDay }
import ../../share/span { Minute, Span }
import ../../src/deadline { Cutoff }
import ../../src/plans { Plan, PlanDay }
import ../../src/stamp { Stamp }
import ../../src/timeline { Day, Lane }
import ../../src/watch_plan { Message, WatchPlan }
import ../../src/watches { LastCall }
import ./track { Axis, Bar, Key, Mark, Track }
import ./words

// What's drawn of an ordinary plan, or of a watch's.
pub data Drawing {
  days: List<PlanDay>,
  colleague_name: Text,
  now: Stamp,
  due: Minute,
  cutoff: Cutoff?,
  last_call: LastCall?,
  messages: List<Message>,
}

pub fn Drawing.of_plan(plan: Plan) -> Drawing {
  Drawing {
    days: plan.days,
    colleague_name: plan.colleague.name,
    now: plan.now,
    due: plan.due.minute,
    cutoff: plan.cutoff,
    last_call: plan.last_calls.first()
      .map(at => LastCall { next: :first_question, at, now: plan.now }),
    messages: plan.rounds.flat_map(round => [
      Message { index: 2 * round.number - 2, at: round.asked, status: :planned },
      Message { index: 2 * round.number - 1, at: round.answered, status: :planned },
    ]),
  }
}

pub fn Drawing.of_watch(plan: WatchPlan) -> Drawing {
  Drawing {
    days: plan.days,
    colleague_name: plan.card.colleague_name,
    now: plan.now,
    due: plan.card.due.minute,
    cutoff: plan.card.cutoff,
    last_call: if plan.card.outlook is :in_time(call) { call } else { none },
    messages: plan.messages,
  }
}

fn is_question(message: Message) -> Bool { message.index % 2 == 0 }

// The time from when someone gets a message until they're planned to reply to it.
data PendingReply { key label: Text, received: Minute, sent: Minute, is_delayed: Bool, tip: Text }

fn pending_replies(drawing: Drawing, is_mine: Bool) -> List<PendingReply> {
  var replies = List<PendingReply>()
  for i in 1..drawing.messages.size {
    message = drawing.messages[i]
    if message.status == :recorded or is_question(message) != is_mine { continue }
    what: Text = if is_mine { "Question {i / 2 + 1} goes" } else { "Answer {i / 2 + 1} comes" }
    replies.push(PendingReply {
      label: words.message(i),
      received: drawing.messages[i - 1].at.minute,
      sent: message.at.minute,
      is_delayed: message.status == :delayed,
      tip: "{what} {words.on_my_clock(message.at, drawing.now)}",
    })
  }

  replies
}

// On a phone, a label is about as wide as this much of a day.
const label_minutes = 210

// A message that has no bar carries its own label. Recorded ones that are too close in a lane share
// one, such as "Q1–3", at the last of them.
fn mark_label(messages: [Message], index: Int, day: Span) -> Text {
  is_shared = messages.get(index + 2)?.status == :recorded and is_close(messages, index + 2, day)
  match messages[index].status {
    :planned if index > 0 => ""
    :planned | :delayed => words.message(index)
    :recorded if is_shared => ""
    :recorded => {
      var first = index
      while is_close(messages, first, day) { first -= 2 }
      if first == index { words.message(index) } else { "{words.message(first)}–{index / 2 + 1}" }
    }
  }
}

// Whether a message comes soon after the one before it in its lane, on the same day.
fn is_close(messages: [Message], index: Int, day: Span) -> Bool {
  if index < 2 { return false }
  (earlier, later) = (messages[index - 2].at.minute, messages[index].at.minute)
  day.has(earlier) and day.has(later) and later - earlier < label_minutes
}

// The axes are drawn again whenever this changes, which is when either person's clocks do.
fn axis_layout(row: PlanDay) -> List<(Int, TimeOfDay)> {
  row.their_ticks.map(tick => (row.day.span.end - tick.minute, tick.clock))
}

pub view ChainDrawing(drawing: Drawing) {
  live my_replies = pending_replies(drawing, true)
  live their_replies = pending_replies(drawing, false)

  <div class="chain" role="img" aria-label="The exchanges, drawn over both people's hours">
    for i, row in drawing.days key row.day.date {
      if i == 0 or axis_layout(row) != axis_layout(drawing.days[i - 1]) {
        <small>"Your clock"</small>
        <Axis ticks={row.day.ticks} day={row.day.span}/>
        <small>"Their clock"</small>
        <Axis ticks={row.their_ticks} day={row.day.span}/>
      }
      <div class="date">
        <strong>{locale.date(row.day.date, :short_weekday)}</strong>
        <small>{locale.date(row.day.date, :month_and_day)}</small>
      </div>
      <div class="lane-names"><small>"You"</small><small>{drawing.colleague_name}</small></div>
      <div class="lanes" data-date="{row.day.date}">
        <ReplyTrack day={row.day} lane={row.mine} replies={@my_replies} is_mine={true}/>
        <ReplyTrack day={row.day} lane={row.theirs} replies={@their_replies} is_mine={false}/>
        <Marks drawing={drawing} day={row.day}/>
      </div>
    }
  </div>
  <ul class="legend">
    if drawing.messages.first()?.status == :recorded { <Key kind={:recorded} label="Recorded"/> }
    <Key kind={:work} is_mine={true} label="Your hours"/>
    <Key kind={:replying} is_mine={true} label="You follow up"/>
    <Key kind={:work} label="Their hours"/>
    <Key kind={:replying} label="They answer"/>
    <Key kind={:waiting} label="Waiting"/>
    <Key kind={:exception} label="Usual hours taken away by an exception"/>
  </ul>
}

// A pending reply is a dotted line, which is solid wherever that person is at work. A delayed one
// is all dotted, since the reply time is already used up.
view ReplyTrack(day: Day, lane: Lane, replies: List<PendingReply>, is_mine: Bool) {
  <Track day={day} lane={lane} is_mine={is_mine}>
    for reply in replies if day.span.between(reply.received, reply.sent) is some(held) {
      <Bar kind={:waiting} part={held} day={day.span}/>
      for work in lane.work key work.span.start {
        if not reply.is_delayed and work.span.between(held.start, held.end) is some(part) {
          <Bar kind={:replying} part={part} day={day.span} label={reply.label} tip={reply.tip}/>
        }
      }
    }
  </Track>
}

view Marks(drawing: Drawing, day: Day) {
  live shown = day.span

  if @shown.between(@shown.start, drawing.now.minute) is some(past) {
    <Bar kind={:gone} part={past} day={@shown}/>
  }
  if @shown.between(max(drawing.due, drawing.now.minute), @shown.end) is some(too_late) {
    <Bar kind={:gone} part={too_late} day={@shown}/>
  }
  <Mark kind={:now} minute={drawing.now.minute} day={@shown} label="Now"/>
  <Mark kind={:deadline} minute={drawing.due} day={@shown} label="Deadline"/>
  if drawing.cutoff is some(:earlier(last, _)) {
    <Mark kind={:cutoff} minute={last} day={@shown} label="You stop"/>
  }
  if drawing.last_call is some(call) {
    <Mark
      kind={:last_call}
      minute={call.at.minute}
      day={@shown}
      label={words.last_call(call.next)}
    />
  }
  for message in drawing.messages if @shown.has(message.at.minute) {
    is_crowded = is_close(drawing.messages, message.index, @shown)
    <Mark
      kind={if is_question(message) { :question } else { :answer }}
      minute={message.at.minute}
      day={@shown}
      label={mark_label(drawing.messages, message.index, @shown)}
      is_recorded={message.status == :recorded}
      is_hemmed_in={message.status == :delayed and is_crowded}
    />
  }
}
