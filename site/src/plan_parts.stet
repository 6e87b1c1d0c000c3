// A plan in figures and words.
import ../../src/plans { Plan }
import ../../src/stamp { Stamp }
import ./cutoff_note { CutoffNote }
import ./words

pub view Summary(plan: Plan) {
  live today = plan.now.mine.date

  <dl class="stats">
    <div>
      <dt>"Exchanges that still fit"</dt>
      <dd class.danger={plan.rounds.is_empty()}>"{plan.rounds.size}"</dd>
      <dd>"at {words.work(plan.reply_minutes)} of work for each reply"</dd>
    </div>
    <MomentStat label="Latest moment to ask" stamp={plan.last_calls.first()} now={plan.now}/>
    <MomentStat label="Earliest answer" stamp={plan.rounds.first()?.answered} now={plan.now}/>
  </dl>
  <CutoffNote cutoff={plan.cutoff} today={@today}/>
  if plan.rounds.is_empty() and plan.cutoff is not some(:not_back) {
    <p class="alert danger">
      if plan.after_hours_call is some(latest) {
        "To hear back in time, you'd have to ask outside your hours, by {words.moment(latest, @today)}."
      } else if plan.cutoff is some(:earlier(..)) {
        "{plan.colleague.name} has too little working time left to answer before you stop."
      } else {
        "{plan.colleague.name} has too little working time left to answer before this deadline."
      }
    </p>
  }
}

view MomentStat(label: Str, stamp: Stamp?, now: Stamp) {
  <div>
    <dt>{label}</dt>
    if stamp is some(coming) {
      <dd>{words.on_my_clock(coming, now)}</dd>
      <dd>{words.time_left(coming.minute - now.minute)}</dd>
    } else {
      <dd class="muted">"None in time"</dd>
    }
  </div>
}

pub view LastCalls(plan: Plan) {
  live today = plan.now.mine.date

  <ul class="list last-calls">
    for i, latest in plan.last_calls key i {
      <li>
        <div>"For {(i + 1).with_noun("answer", "answers")}, ask by"</div>
        <strong>{words.on_my_clock(latest, plan.now)}</strong>
      </li>
    }
  </ul>
  if plan.after_hours_call is some(latest) {
    <p class="muted">
      "Outside your hours, one question could wait until {words.moment(latest, @today)}."
    </p>
  }
}
