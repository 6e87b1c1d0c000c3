// A person's own hours.
import ../../src/hours
import ./layout { Shell }

view HoursScreen() at "/" in Shell {
  live pattern = await Server.hours.mine()

  <h1>"My hours"</h1>
  if @pattern is none { <p class="empty">"You haven't posted your hours yet."</p> }
}
