// The plan for one colleague and one deadline.
import router
import time { Date, TimeOfDay }
import ../../src/plans
import ./chain_drawing { ChainDrawing, Drawing }
import ./deadline_fields { DeadlineFields, DeadlineProblem }
import ./layout { Shell }
import ./plan_parts { LastCalls, RoundTable, Summary }
import ./watch_parts { WatchButton }
import ./words

view PlanScreen(id: Text, date: Date? = none, clock: TimeOfDay? = none) at "/plan/{id}" in Shell {
  live plan = await Server.plans.with_colleague(id, date, clock)
  live colleagues = await Server.plans.colleagues()
  live due = @plan.due.local
  live there = @plan.now.theirs

  <title>"You and {@plan.colleague.name}"</title>
  <header>
    <hgroup>
      <h1>"You and {@plan.colleague.name}"</h1>
      <p>"It's {words.moment(@there, @there.date)} in {words.city(@plan.colleague.zone_name)}."</p>
    </hgroup>
    if @plan.due.reach == :ahead { <WatchButton plan={@plan}/> }
  </header>
  <div class="controls">
    <label>
      "Colleague"
      <select
        value={id}
        on.change={router.push("/plan/{value}?date={@due.date}&clock={@due.time}")}
      >
        for person in @colleagues { <option value={person.id}>{person.name}</option> }
      </select>
    </label>
    <DeadlineFields due={@plan.due}/>
  </div>
  <DeadlineProblem due={@plan.due}/>
  if @plan.due.reach == :ahead {
    <Summary plan={@plan}/>
    <section><h2>"The fastest chain"</h2><ChainDrawing drawing={Drawing.of_plan(@plan)}/></section>
  }
  if not @plan.rounds.is_empty() {
    <div class="columns">
      <section class="wide"><h2>"Step by step"</h2><RoundTable plan={@plan}/></section>
      <section><h2>"How long you can wait"</h2><LastCalls plan={@plan}/></section>
    </div>
  }
}
