// Watching a deadline from a plan, and the cards that then show on the board.
import icons { Icon }
import router
import time { Date }
import widgets/dialog
import ../../share/reading { Reading }
import ../../src/deadline { Deadline }
import ../../src/plans { Colleague, Plan }
import ../../src/their_exceptions { TheirException }
import ../../src/watches { Expected, LastCall, Watched }
import ./cutoff_note { CutoffNote }
import ./hours_in_words { HoursInWords }
import ./layout { Field }
import ./step_buttons { StepButtons }
import ./words

const urgent_minutes = 4 * 60
const exceptions_on_the_board = 3

pub view WatchButton(plan: Plan, is_ready: Bool) {
  // The plan may move on to the next Friday while the dialog is open.
  var opened_for: (Colleague, Deadline)? = none

  <button
    class="primary"
    disabled={not is_ready}
    on.click={@opened_for = (plan.colleague, plan.due)}
  >
    <Icon name={icons.pin}/>"Watch this deadline"
  </button>
  if @opened_for is some((colleague, due)) {
    <dialog.Dialog aria-label="Watch a deadline" on.close={@opened_for = none}>
      <form
        on.submit={
          await Server.watches.add(colleague.id, due.minute, form)
          router.push("/")
        }
      >
        <hgroup>
          <h2>"Watch a deadline"</h2>
          <p class="subject">"With {colleague.name}, by {words.dated(due.local)} on your clock."</p>
          <p>"It stays on your board, and follows any change of hours. Only you see it."</p>
        </hgroup>
        <Field label="What's it for?" name="title" required autofocus autocomplete="off"/>
        <Field label="Answers you need" name="answers" type="number" value="1" required/>
        <footer>
          <button type="button" on.click={@opened_for = none}>"Cancel"</button>
          <button class="primary">"Watch"</button>
        </footer>
      </form>
    </dialog.Dialog>
  }
}

pub view WatchList(watched: List<Watched>, now: Reading) {
  if not watched.is_empty() {
    <ul class="watches" aria-label="Deadlines that you watch">
      for watch in watched {
        <li>
          <WatchCard watch={watch} now={now} max_exceptions={exceptions_on_the_board}>
            <a href="/watch/{watch.id}">{watch.title}</a>
          </WatchCard>
        </li>
      }
    </ul>
  }
}

// `children` is its heading.
pub view WatchCard(
  watch: Watched,
  now: Reading,
  max_exceptions: Size? = none,
  children: view(),
  on.remove,
) {
  live due = watch.due.local
  live today = now.date

  fn remove() {
    if not watch.steps.is_empty() {
      detail = "Its recorded steps will be deleted."
      if not await dialog.confirm("Stop watching?", detail: detail, accept: "Stop watching") {
        return
      }
    }

    await Server.watches.remove(watch.id)
    await on.remove()
  }

  <div class="card watch">
    <div>
      children()
      <span class="badge so-far">"{watch.answers_so_far} of {watch.answers}"</span>
      if watch.expected is some(expected) { <Expectation expected={expected} today={@today}/> }
      <Verdict watch={watch}/>
      <small class="muted">
        "{watch.answers.with_noun("answer", "answers")} from {watch.colleague_name} "
        "by {words.moment(@due, @today)}"
      </small>
    </div>
    <button
      class="ghost icon small"
      aria-label="Stop watching {watch.title}"
      data-tip="Stop watching"
      on.click={await remove()}
    >
      <Icon name={icons.x}/>
    </button>
    if watch.outlook is not :colleague_left { <CutoffNote cutoff={watch.cutoff} today={@today}/> }
    if not watch.exceptions.is_empty() {
      <TheirExceptions exceptions={watch.exceptions} limit={max_exceptions}/>
    }
    <StepButtons watch={watch} now={now}/>
  </div>
}

view TheirExceptions(exceptions: List<TheirException>, limit: Size?) {
  live shown = min(limit else exceptions.size, exceptions.size)

  <div class="their-exceptions">
    <p class="muted">"Their exceptions, with dates and times on their clock"</p>
    <dl>
      for exception in exceptions[..@shown] {
        <div>
          <dt>{words.days(exception.date, exception.until)}</dt>
          <dd><HoursInWords hours={exception.hours}/></dd>
        </div>
      }
    </dl>
    if @shown < exceptions.size { <p class="muted">"and {exceptions.size - @shown} more"</p> }
  </div>
}

view Expectation(expected: Expected, today: Date) {
  <p class="expected" class.warning={expected is not :at(_)}>
    match expected {
      :at(local) => "Answer expected {words.moment(local, today)}"
      :overdue(since) => "Answer overdue since {words.moment(since, today)}"
      :after_deadline => "Answer not expected by the deadline"
    }
  </p>
}

view Verdict(watch: Watched) {
  <p class="row verdict">
    match watch.outlook {
      :in_time(call) => <Countdown call={call}/>
      :too_few(fitting) => <strong class="danger">{shortfall(watch, fitting)}</strong>
      :done => <strong class="success">"Done"</strong>
      :passed => <strong class="muted">"The deadline has passed"</strong>
      :colleague_left => <strong class="muted">"They've left the team"</strong>
    }
  </p>
}

view Countdown(call: LastCall) {
  live minutes_left = call.at.minute - call.now.minute

  <strong>"{words.last_call(call.next)} {words.on_my_clock(call.at, call.now)}"</strong>
  <span class="badge" class.warning={@minutes_left <= urgent_minutes}>
    {words.time_left(@minutes_left)}
  </span>
  if call.next == :answer and words.for_them(call.at, call.now) is some(theirs) {
    <span class="their-clock">"That's {theirs}"</span>
  }
}

fn shortfall(watch: Watched, fitting: Int) -> Text {
  match (watch.steps.is_empty(), fitting) {
    (true, 0) => "No exchange fits now"
    (true, _) => "There's only time for {fitting} now"
    (false, 0) => "No answer fits now"
    (false, _) => "You can only get {fitting} of the {watch.answers}"
  }
}
