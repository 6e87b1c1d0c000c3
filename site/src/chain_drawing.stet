// Draws a chain as a relay between two lanes, with a row for each of the viewer's days.
import locale
import time { TimeOfDay }
import ../../share/span { Minute }
import ../../src/plans { Plan, PlanDay, Round }
import ../../src/timeline { Day, Lane }
import ./track { Axis, Bar, Key, Mark, Track }
import ./words

// The time from when someone gets a message until they reply to it.
data Turn { key label: Text, received: Minute, sent: Minute, tip: Text }

fn answering(plan: Plan) -> List<Turn> {
  plan.rounds.map(round => Turn {
    label: "A{round.number}",
    received: round.asked.minute,
    sent: round.answered.minute,
    tip: "Answer {round.number} comes {words.moment(round.answered.mine, plan.now.mine.date)}",
  })
}

fn following_up(plan: Plan) -> List<Turn> {
  var turns = List<Turn>()
  for i in 1..plan.rounds.size {
    round = plan.rounds[i]
    turns.push(Turn {
      label: "Q{round.number}",
      received: plan.rounds[i - 1].answered.minute,
      sent: round.asked.minute,
      tip: "Question {round.number} goes {words.moment(round.asked.mine, plan.now.mine.date)}",
    })
  }

  turns
}

// The axes are drawn again whenever this changes, which is when either person's clocks do.
fn axis_layout(row: PlanDay) -> List<(Int, TimeOfDay)> {
  row.their_ticks.map(tick => (row.day.span.end - tick.minute, tick.clock))
}

pub view ChainDrawing(plan: Plan) {
  live my_turns = following_up(plan)
  live their_turns = answering(plan)

  <div class="chain" role="img" aria-label="The exchanges, drawn over both people's hours">
    for i, row in plan.days key row.day.date {
      if i == 0 or axis_layout(row) != axis_layout(plan.days[i - 1]) {
        <small>"Your clock"</small>
        <Axis ticks={row.day.ticks} day={row.day.span}/>
        <small>"Their clock"</small>
        <Axis ticks={row.their_ticks} day={row.day.span}/>
      }
      <div class="date">
        <strong>{locale.date(row.day.date, :short_weekday)}</strong>
        <small>{locale.date(row.day.date, :month_and_day)}</small>
      </div>
      <div class="lane-names"><small>"You"</small><small>{plan.colleague.name}</small></div>
      <div class="lanes" data-date="{row.day.date}">
        <TurnTrack day={row.day} lane={row.mine} turns={@my_turns} is_mine={true}/>
        <TurnTrack day={row.day} lane={row.theirs} turns={@their_turns} is_mine={false}/>
        <Marks plan={plan} day={row.day}/>
      </div>
    }
  </div>
  <ul class="legend">
    <Key kind={:work} is_mine={true} label="Your hours"/>
    <Key kind={:replying} is_mine={true} label="You follow up"/>
    <Key kind={:work} label="Their hours"/>
    <Key kind={:replying} label="They answer"/>
    <Key kind={:waiting} label="Waiting"/>
    <Key kind={:exception} label="Usual hours taken away by an exception"/>
  </ul>
}

// A turn is a dotted line, which is solid wherever that person is at work.
view TurnTrack(day: Day, lane: Lane, turns: List<Turn>, is_mine: Bool) {
  <Track day={day} lane={lane} is_mine={is_mine}>
    for turn in turns if day.span.between(turn.received, turn.sent) is some(held) {
      <Bar kind={:waiting} part={held} day={day.span}/>
      for work in lane.work key work.span.start {
        if work.span.between(held.start, held.end) is some(part) {
          <Bar kind={:replying} part={part} day={day.span} label={turn.label} tip={turn.tip}/>
        }
      }
    }
  </Track>
}

view Marks(plan: Plan, day: Day) {
  live shown = day.span

  if @shown.between(@shown.start, plan.now.minute) is some(past) {
    <Bar kind={:gone} part={past} day={@shown}/>
  }
  if @shown.between(plan.due.minute, @shown.end) is some(too_late) {
    <Bar kind={:gone} part={too_late} day={@shown}/>
  }
  <Mark kind={:now} minute={plan.now.minute} day={@shown} label="Now"/>
  <Mark kind={:deadline} minute={plan.due.minute} day={@shown} label="Deadline"/>
  if plan.cutoff is some(:earlier(last, _)) {
    <Mark kind={:cutoff} minute={last} day={@shown} label="You stop"/>
  }
  if plan.last_calls.first() is some(latest) {
    <Mark kind={:last_call} minute={latest.minute} day={@shown} label="Ask by"/>
  }
  for round in plan.rounds if @shown.has(round.asked.minute) or @shown.has(round.answered.minute) {
    // The first question takes no time, so it has no bar to carry its label.
    label = if round.number == 1 { "Q1" } else { "" }
    <Mark kind={:question} minute={round.asked.minute} day={@shown} label={label}/>
    <Mark kind={:answer} minute={round.answered.minute} day={@shown}/>
  }
}
