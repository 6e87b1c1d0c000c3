// The weekly question of whether someone's hours are still right.
import calls
import widgets/toasts
import ../../src/hours { Pattern }

pub view ConfirmPrompt(pattern: Pattern) {
  live decision = calls.deciding_on(pattern)

  <div class="alert warning row">
    <span>"You haven't confirmed your hours this week. Are the saved ones still right?"</span>
    <button
      class="end"
      on.click={
        await Server.hours.confirm(@decision.seen)
        toasts.show("Your hours are confirmed for this week.", kind: :success)
      }
    >
      "Confirm my hours"
    </button>
  </div>
}
