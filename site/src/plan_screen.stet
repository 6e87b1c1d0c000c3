// The plan for one colleague and one deadline.
import router
import time { Date, TimeOfDay }
import ../../src/plans
import ./chain_drawing { ChainDrawing, Drawing }
import ./choice
import ./deadline_fields { DeadlineFields, DeadlineProblem }
import ./layout { Shell }
import ./plan_parts { LastCalls, Summary }
import ./step_tables { RoundTable }
import ./watch_parts { WatchButton }
import ./words

view PlanScreen(id: Text, date: Date? = none, clock: TimeOfDay? = none) at "/plan/{id}" in Shell {
  live plan = await Server.plans.with_colleague(id, date, clock)
  live colleagues = await Server.plans.colleagues()

  <title>"You and {@plan.colleague.name}"</title>
  <header>
    <hgroup>
      <h1>"You and {@plan.colleague.name}"</h1>
      if @plan.now.theirs is some(there) {
        <p>"It's {words.moment(there, there.date)} in {words.city(@plan.colleague.zone_name)}."</p>
      }
    </hgroup>
    if @plan.due.reach == :ahead {
      <WatchButton plan={@plan} is_ready={choice.is_shown(date, clock)}/>
    }
  </header>

  // The address keeps these, and a stored choice would be made again after a reload and Back.
  <div class="controls" data-never-store="">
    <label>
      "Colleague"
      <select
        value={choice.colleague_id(id)}
        on.change={router.push(choice.plan_address(value, @plan.due))}
      >
        for person in @colleagues { <option value={person.id}>{person.name}</option> }
      </select>
    </label>
    <DeadlineFields due={@plan.due}/>
  </div>
  <DeadlineProblem due={@plan.due}/>
  if @plan.due.reach == :ahead {
    <Summary plan={@plan}/>
    <section><h2>"The fastest chain"</h2><ChainDrawing drawing={Drawing.of_plan(@plan)}/></section>
  }
  if not @plan.rounds.is_empty() {
    <div class="columns">
      <section class="wide"><h2>"Step by step"</h2><RoundTable plan={@plan}/></section>
      <section><h2>"How long you can wait"</h2><LastCalls plan={@plan}/></section>
    </div>
  }
}
