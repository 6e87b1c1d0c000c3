// The first screen: everyone's hours on the viewer's clock.
import icons { Icon }
import time { Date, TimeOfDay }
import ../../share/span { max_days_ahead }
import ../../src/board { Board }
import ../../src/exceptions
import ../../src/hours
import ../../src/watches
import ./board_rows { BoardRows }
import ./cutoff_note { CutoffNote }
import ./deadline_fields { DeadlineFields, DeadlineProblem }
import ./exception_dialogs { LeaveEarlyButton }
import ./layout { Shell }
import ./watch_parts { WatchList }
import ./words

view BoardScreen(
  edit day: Date? = none,
  date: Date? = none,
  clock: TimeOfDay? = none,
) at "/" in Shell {
  live overview = await Server.board.overview(@day, date, clock)
  live own = await Server.hours.mine()
  live upcoming = await Server.exceptions.upcoming()
  live watched = await Server.watches.mine()

  <title>"Board"</title>
  if @overview is some(overview) {
    <header>
      <hgroup>
        <h1>"Who can still get back to you?"</h1>
        <p>
          "Times are on your clock, in {words.city(overview.me.zone_name)}. "
          "A reply takes {words.work(overview.reply_minutes)} of work."
        </p>
      </hgroup>
      if @upcoming is some(upcoming) { <LeaveEarlyButton upcoming={upcoming}/> }
    </header>
    if @own?.is_confirmed == false {
      <p class="alert warning">
        <span>
          "You haven't confirmed your hours this week. " <a href="/hours">"Check them"</a>
        </span>
      </p>
    }
    <WatchList watched={@watched} now={overview.me.their_time}/>
    <section class="stack">
      <div class="controls" data-never-store="">
        <DayPicker overview={overview} on.pick={@day = value}/>
        <DeadlineFields due={overview.due}/>
      </div>
      <DeadlineProblem due={overview.due}/>
      <CutoffNote cutoff={overview.cutoff} today={overview.today}/>
      <BoardRows overview={overview}/>
    </section>
  } else {
    <div class="empty first-visit">
      <Icon name={icons.clock}/>
      <h1>"When do you work?"</h1>
      <p>"Post your hours, and you'll see the whole team's on your own clock."</p>
      <a class="button primary" href="/hours">"Post my hours"</a>
    </div>
  }
}

// Picking none means today, whatever date that is by then.
view DayPicker(overview: Board, on.pick: Date?) {
  live date = overview.day.date
  live days_ahead = time.days_between(overview.today, @date)

  <div class="row day-picker">
    <button
      class="icon"
      aria-label="Previous day"
      disabled={@days_ahead <= 0}
      on.click={on.pick(@date.plus_days(-1))}
    >
      <Icon name={icons.chevron_left}/>
    </button>
    <button
      class="icon"
      aria-label="Next day"
      disabled={@days_ahead >= max_days_ahead}
      on.click={on.pick(@date.plus_days(1))}
    >
      <Icon name={icons.chevron_right}/>
    </button>
    <h2>{words.day(@date)}</h2>
    if @days_ahead > 0 {
      <button class="ghost" on.click={on.pick(none)}>"Back to today"</button>
    }
  </div>
}
