// What you can do to a watched conversation: record a step, undo one, or need other answers.
import calls { Seen }
import editing { Draft }
import time { Date, TimeOfDay }
import widgets/dialog
import ../../share/reading { Reading }
import ../../src/steps { Entered, Progress }
import ../../src/watches { Watched }
import ./layout { Field }
import ./words

// Steps are numbered from 0.
fn step_name(index: Int) -> Str {
  if index % 2 == 0 { "I asked" } else { "They answered" }
}

fn seen_on(watch: Watched) -> Seen<Progress> {
  // allow(unchecked-edit): Each dialog names its step, and keeps the card that it was opened on.
  Seen.of(Progress { id: watch.id, steps: watch.steps.map(it => it.minute) })
}

pub view StepButtons(watch: Watched, now: Reading) {
  // This doesn't follow `watch`, so a dialog for an answer can't come to record a question.
  var recording_on: Watched? = none
  var is_changing = false

  action undo(shown: Watched) {
    skip if running

    last = shown.steps.last() else return
    detail: Text = "{step_name(shown.steps.size - 1)}, {words.moment(last.local, now.date)}"
    if await dialog.confirm("Undo the last step?", detail: detail, accept: "Undo") {
      await Server.steps.undo(seen_on(shown))
    }
  }

  <div class="row step-buttons">
    if watch.outlook is not :done {
      next = step_name(watch.steps.size)
      <button class="small" aria-label="{next}: {watch.title}" on.click={@recording_on = watch}>
        {next}
      </button>
    }
    if not watch.steps.is_empty() {
      <button class="ghost small" aria-label="Undo: {watch.title}" on.click={undo(watch)}>
        "Undo"
      </button>
    }
    <button
      class="ghost small"
      aria-label="Answers needed: {watch.title}"
      on.click={@is_changing = true}
    >
      "Answers needed"
    </button>
  </div>
  if @recording_on is some(shown) {
    <StepDialog watch={shown} now={now} on.close={@recording_on = none}/>
  }
  if @is_changing {
    <AnswersDialog watch={watch} on.close={@is_changing = false}/>
  }
}

view StepDialog(watch: Watched, now: Reading, on.close) {
  // Until a field is changed, the server says which minute is now, even in a repeated hour.
  var entered: Entered? = none
  live date: Date? = @entered?.date else now.date
  live clock: TimeOfDay? = @entered?.clock else now.time

  // Both are set, so that the date doesn't move on at midnight.
  fn enter(new_date: Date?, new_clock: TimeOfDay?) {
    @entered = Entered { date: new_date else return, clock: new_clock else return }
  }

  fn record() {
    await Server.steps.record(seen_on(watch), @entered) catch error {
      if error.code == "changed_elsewhere" { await on.close() }
      fail error
    }

    await on.close()
  }

  <dialog.Dialog aria-label="Record a step" on.close={on.close()}>
    <form data-never-store="" on.submit={await record()}>
      <hgroup>
        <h2>{step_name(watch.steps.size)}</h2>
        <p>"This is now, unless you change it. Only you see it."</p>
      </hgroup>
      <label>
        "Date"
        <input type="date" value={@date} on.change={enter(value, @clock)} required/>
      </label>
      <label>
        "Time, on your clock"
        <input type="time" value={@clock} on.change={enter(@date, value)} required/>
      </label>
      <footer>
        <button type="button" on.click={on.close()}>"Cancel"</button>
        <button class="primary" autofocus>"Record"</button>
      </footer>
    </form>
  </dialog.Dialog>
}

view AnswersDialog(watch: Watched, on.close) {
  var draft = Draft.of(watch.answers)

  <dialog.Dialog aria-label="Change the answers needed" on.close={on.close()}>
    <form
      edits={edit @draft}
      key={watch.id}
      on.submit={
        await Server.steps.set_answers(watch.id, form)
        await on.close()
      }
    >
      <h2>"Answers needed"</h2>
      <Field label="Answers you need" type="number" value={edit @draft} required autofocus/>
      <footer>
        <button type="button" on.click={on.close()}>"Cancel"</button>
        <button class="primary">"Save"</button>
      </footer>
    </form>
  </dialog.Dialog>
}
