// A plan in figures and words.
import extra/data_table
import ../../src/plans { Plan }
import ../../src/stamp { Stamp }
import ./cutoff_note { CutoffNote }
import ./words

pub view Summary(plan: Plan) {
  live today = plan.now.mine.date

  <dl class="stats">
    <div>
      <dt>"Exchanges that still fit"</dt>
      <dd class.danger={plan.rounds.is_empty()}>"{plan.rounds.size}"</dd>
      <dd>"at {words.work(plan.reply_minutes)} of work for each reply"</dd>
    </div>
    <MomentStat label="Latest moment to ask" stamp={plan.last_calls.first()} now={plan.now}/>
    <MomentStat label="Earliest answer" stamp={plan.rounds.first()?.answered} now={plan.now}/>
  </dl>
  <CutoffNote cutoff={plan.cutoff} today={@today}/>
  if plan.rounds.is_empty() and plan.cutoff is not some(:not_back) {
    <p class="alert danger">
      if plan.after_hours_call is some(latest) {
        "To hear back in time, you'd have to ask outside your hours, by {words.moment(latest, @today)}."
      } else if plan.cutoff is some(:earlier(..)) {
        "{plan.colleague.name} has too little working time left to answer before you stop."
      } else {
        "{plan.colleague.name} has too little working time left to answer before this deadline."
      }
    </p>
  }
}

view MomentStat(label: Str, stamp: Stamp?, now: Stamp) {
  <div>
    <dt>{label}</dt>
    if stamp is some(coming) {
      <dd>{words.on_my_clock(coming, now)}</dd>
      <dd>{words.time_left(coming.minute - now.minute)}</dd>
    } else {
      <dd class="muted">"None in time"</dd>
    }
  </div>
}

pub view RoundTable(plan: Plan) {
  live columns = [
    data_table.column("number", "Exchange", sortable: false, width: 96),
    data_table.column("question", "You ask", sortable: false, has_data: false),
    data_table.column("answer", "They answer", sortable: false, has_data: false),
  ]
  live table = data_table.table(plan.rounds, round => "{round.number}", @columns)

  <data_table.Table table={@table} label="Exchanges" cards={false} class="steps">
    view cell(round, field) {
      match field {
        "question" => <BothClocks stamp={round.asked} now={plan.now}/>
        "answer" => <BothClocks stamp={round.answered} now={plan.now}/>
        else => "{round.number}"
      }
    }
  </data_table.Table>
  if @table.page_count > 1 { <data_table.Footer table={@table}/> }
}

pub view BothClocks(stamp: Stamp, now: Stamp) {
  <div>{words.on_my_clock(stamp, now)}</div>
  if words.for_them(stamp, now) is some(theirs) { <small class="muted">{theirs}</small> }
}

pub view LastCalls(plan: Plan) {
  live today = plan.now.mine.date

  <ul class="list last-calls">
    for i, latest in plan.last_calls key i {
      <li>
        <div>"For {(i + 1).with_noun("answer", "answers")}, ask by"</div>
        <strong>{words.on_my_clock(latest, plan.now)}</strong>
      </li>
    }
  </ul>
  if plan.after_hours_call is some(latest) {
    <p class="muted">
      "Outside your hours, one question could wait until {words.moment(latest, @today)}."
    </p>
  }
}
