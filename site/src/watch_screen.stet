// A watched deadline's own plan.
import router
import extra/data_table
import ../../src/stamp { Stamp }
import ../../src/watch_plan { Message }
import ./chain_drawing { ChainDrawing, Drawing }
import ./layout { Shell }
import ./plan_parts { BothClocks }
import ./watch_parts { WatchCard }
import ./words

view WatchScreen(id: Text) at "/watch/{id}" in Shell {
  live plan = await Server.watch_plan.by_id(id)

  <title>{@plan.card.title}</title>
  <header>
    <hgroup>
      <h1>{@plan.card.title}</h1>
      <p>"Times are on your clock. Only you see this."</p>
    </hgroup>
  </header>
  <WatchCard watch={@plan.card} now={@plan.now.mine} on.remove={router.push("/")}>
    "Answers so far"
  </WatchCard>
  if not @plan.messages.is_empty() {
    <section>
      <h2>"Step by step"</h2>
      <MessageTable messages={@plan.messages} now={@plan.now}/>
    </section>
  }
  if not @plan.days.is_empty() {
    <section><h2>"From today on"</h2><ChainDrawing drawing={Drawing.of_watch(@plan)}/></section>
  }
}

view MessageTable(messages: List<Message>, now: Stamp) {
  live columns = [
    data_table.column("index", "Step", sortable: false, width: 96),
    data_table.column("when", "When", sortable: false, has_data: false),
    data_table.column("state", "Status", sortable: false, has_data: false),
  ]
  live table = data_table.table(messages, message => "{message.index}", @columns)

  <data_table.Table table={@table} label="Steps" cards={false} class="steps">
    view cell(message, field) {
      match field {
        "when" => <BothClocks stamp={message.at} now={now}/>
        "state" => if message.status == :recorded {
          <span class="badge success">"Recorded"</span>
        } else {
          <span class="muted">"Planned"</span>
        }
        else => <strong>{words.message(message.index)}</strong>
      }
    }
  </data_table.Table>
}
