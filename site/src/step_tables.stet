// The tables under "Step by step", in an ordinary plan and in a watch's.
import extra/data_table
import ../../src/plans { Plan }
import ../../src/stamp { Stamp }
import ../../src/watch_plan { Message }
import ./words

pub view RoundTable(plan: Plan) {
  live columns = [
    data_table.column("number", "Exchange", sortable: false, width: 96),
    data_table.column("question", "You ask", sortable: false, has_data: false),
    data_table.column("answer", "They answer", sortable: false, has_data: false),
  ]
  live table = data_table.table(plan.rounds, round => "{round.number}", @columns)

  <data_table.Table table={@table} label="Exchanges" cards={false} class="steps">
    view cell(round, field) {
      match field {
        "question" => <BothClocks stamp={round.asked} now={plan.now}/>
        "answer" => <BothClocks stamp={round.answered} now={plan.now}/>
        else => "{round.number}"
      }
    }
  </data_table.Table>
  if @table.page_count > 1 { <data_table.Footer table={@table}/> }
}

pub view MessageTable(messages: List<Message>, now: Stamp) {
  live columns = [
    data_table.column("index", "Step", sortable: false, width: 96),
    data_table.column("when", "When", sortable: false, has_data: false),
    data_table.column("state", "Status", sortable: false, has_data: false),
  ]
  live table = data_table.table(messages, message => "{message.index}", @columns)

  <data_table.Table table={@table} label="Steps" cards={false} class="steps">
    view cell(message, field) {
      match field {
        "when" => <BothClocks stamp={message.at} now={now}/>
        "state" => if message.status == :recorded {
          <span class="badge success">"Recorded"</span>
        } else {
          <span class="muted">"Planned"</span>
        }
        else => <strong>{words.message(message.index)}</strong>
      }
    }
  </data_table.Table>
}

view BothClocks(stamp: Stamp, now: Stamp) {
  <div>{words.on_my_clock(stamp, now)}</div>
  if words.for_them(stamp, now) is some(theirs) { <small class="muted">{theirs}</small> }
}
