// A person's own hours.
import ../../src/exceptions
import ../../src/hours
import ./confirmation { ConfirmPrompt }
import ./exception_list { ExceptionList }
import ./layout { Shell }
import ./week_form { WeekForm }

view HoursScreen() at "/hours" in Shell {
  live own = await Server.hours.mine()
  live upcoming = await Server.exceptions.upcoming()

  <title>"My hours"</title>
  <header>
    <hgroup>
      <h1>"My hours"</h1>
      <p>"Your colleagues plan around these, and only you can change them."</p>
    </hgroup>
    if @own?.is_confirmed == true { <span class="badge success">"Confirmed this week"</span> }
  </header>
  if @own is some(own) and not own.is_confirmed { <ConfirmPrompt pattern={own.pattern}/> }
  <div class="columns">
    <section class="stack">
      <h2>"My usual week"</h2>
      <WeekForm saved={@own?.pattern}/>
    </section>
    <section class="stack">
      <h2>"Exceptions"</h2>
      <p class="muted">"An exception replaces your usual hours for that whole date."</p>
      if @upcoming is some(upcoming) {
        <ExceptionList upcoming={upcoming}/>
      } else {
        <p class="empty">"Save your usual week first."</p>
      }
    </section>
  </div>
}
