// The fields for one day's stretches of work.
import editing { Draft }
import icons { Icon }
import ../../share/day_hours { DayHours, Stretch, max_stretches, on_the_hour }

pub fn office_hours() -> Stretch { Stretch { start: on_the_hour(9), end: on_the_hour(17) } }

// `day` begins each field's label, as in "Monday start 1".
pub view StretchFields(edit hours: Draft<DayHours>, day: Str) {
  fn add_stretch() {
    stretch = match @hours.last()?.end.value() {
      some(end) => Stretch { start: end.plus(1h), end: end.plus(2h) }
      none => office_hours()
    }

    @hours.push(Draft.of(stretch))
  }

  <div class="stretches" form-part={edit @hours}>
    for i, _ in @hours key i {
      <div class="stretch">
        <input type="time" aria-label="{day} start {i + 1}" value={edit @hours[i].start} required/>
        <span class="muted">"to"</span>
        <input type="time" aria-label="{day} end {i + 1}" value={edit @hours[i].end} required/>
        // The rest of a double click would land on the stretch that takes this one's place.
        <button
          type="button"
          class="ghost icon small"
          aria-label="Remove {day} hours {i + 1}"
          data-tip="Remove"
          on.click={if event.click_count <= 1 { _ = @hours.remove(i) }}
        >
          <Icon name={icons.x}/>
        </button>
      </div>
    }
    if @hours.is_empty() { <span class="muted off">"Not working"</span> }
    if @hours.size < max_stretches {
      <button
        type="button"
        class="ghost icon small add"
        aria-label="Add {day} hours"
        data-tip="Add hours"
        on.click={add_stretch()}
      >
        <Icon name={icons.plus}/>
      </button>
    }
  </div>
}
