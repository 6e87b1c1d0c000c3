// A watched deadline's own plan.
import router
import ../../src/watch_plan
import ./chain_drawing { ChainDrawing, Drawing }
import ./layout { Shell }
import ./step_tables { MessageTable }
import ./watch_parts { WatchCard }

view WatchScreen(id: Text) at "/watch/{id}" in Shell {
  live plan = await Server.watch_plan.by_id(id)

  <title>{@plan.card.title}</title>
  <header>
    <hgroup>
      <h1>{@plan.card.title}</h1>
      <p>"Times are on your clock. Only you see this."</p>
    </hgroup>
  </header>
  <WatchCard watch={@plan.card} now={@plan.now.mine} on.remove={router.push("/")}>
    "Answers so far"
  </WatchCard>
  if not @plan.messages.is_empty() {
    <section>
      <h2>"Step by step"</h2>
      <MessageTable messages={@plan.messages} now={@plan.now}/>
    </section>
  }
  if not @plan.days.is_empty() {
    <section><h2>"From today on"</h2><ChainDrawing drawing={Drawing.of_watch(@plan)}/></section>
  }
}
