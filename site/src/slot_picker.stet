// The station's day as a grid, with a column for each hour and a row for each slot in the hour.
// Ticking columns and rows chooses a category's slots.
import ../../share/slots { Hour, Hours, Minute, Minutes, Slots, all_hours, all_minutes, clock_time }
import ../../src/categories { Category }
import ../../src/setup { Label }
import ./tags { CategoryTag }
import ./wording { minute_text, slots_text }

// What has been ticked, which may not be enough to make a slot.
pub data Ticks { hours: List<Hour> = all_hours, minutes: List<Minute> = [] }

pub fn Ticks.slots(self) -> Slots? {
  Slots { hours: try Hours.of(@hours.sorted()), minutes: try Minutes.of(@minutes.sorted()) }
}

// Says why these can't be saved, or gives none if they can.
pub fn Ticks.problem(self, others: [Category]) -> Text? {
  slots = @slots() else return "Tick at least one hour, and one slot in the hour."
  holder = try others.first_where(other => other.rotation.slots.overlaps(slots))
  "Some of those slots belong to {holder.label.name}."
}

fn holder_of(others: [Category], hour: Int, minute: Int) -> Label? {
  (try others.first_where(other => other.rotation.slots.has(hour, minute))).label
}

pub view SlotPicker(others: List<Category>, ticks: Ticks, on.update: Ticks) {
  <div class="scroller">
    <div class="day-grid">
      <span></span>
      for hour in all_hours {
        <label class="hour">
          {hour.zero_pad(2)}
          <input
            type="checkbox"
            aria-label="The {clock_time(hour)} hour"
            checked={ticks.hours.has(hour)}
            data-never-store=""
            on.change={
              hours = all_hours.filter(it => if it == hour { checked } else { ticks.hours.has(it) })
              on.update(Ticks { ..ticks, hours })
            }
          />
        </label>
      }
      for minute in all_minutes {
        <label class="minute">
          <input
            type="checkbox"
            aria-label="The slot at {minute_text(minute)}"
            checked={ticks.minutes.has(minute)}
            data-never-store=""
            on.change={
              minutes =
                all_minutes.filter(it => if it == minute { checked } else { ticks.minutes.has(it) })
              on.update(Ticks { ..ticks, minutes })
            }
          />
          {minute_text(minute)}
        </label>
        for hour in all_hours {
          holder = holder_of(others, hour, minute)
          <i
            class.chosen={ticks.hours.has(hour) and ticks.minutes.has(minute)}
            class.taken={holder is not none}
            style.color={holder?.color.css}
            data-tip="{clock_time(hour, minute)} {holder?.name else "Free"}"
          ></i>
        }
      }
    </div>
  </div>
  <p class="row muted">
    for other in others { <CategoryTag label={other.label}/> }
  </p>
  if ticks.problem(others) is some(problem) {
    <p role="status" class={if ticks.slots() is none { "muted" } else { "danger" }}>
      {problem}
    </p>
  } else if ticks.slots() is some(slots) {
    <p role="status">{slots_text(slots)}</p>
  }
}
