// Says whether a category repeats at some size, why, and which sizes wouldn't.
import icons { Icon }
import ../../share/repeats { SongCount, Verdict }
import ../../share/rotation { max_songs }
import ../../share/slots { Slots }
import ./wording { songs_text, turnover_text, weekly_plays_text }

pub table tone(verdict: Verdict) -> Literal {
  :clear => "success"
  :near  => "warning"
  :daily => "danger"
}

pub view VerdictBadge(verdict: Verdict) {
  <span class="badge {tone(verdict)}">{verdict.label}</span>
}

view VerdictIcon(verdict: Verdict) {
  match verdict {
    :clear => <Icon name={icons.circle_check}/>
    :near => <Icon name={icons.triangle_alert}/>
    :daily => <Icon name={icons.repeat}/>
  }
}

pub view Findings(slots: Slots, size: SongCount) {
  live verdict = repeats.verdict(slots, size)

  <div class="findings {@verdict.name}">
    <div class="finding" role="status">
      <h2><VerdictIcon verdict={@verdict}/>"{@verdict.label} with {songs_text(size)}"</h2>
      <p>{explanation(slots, size)}</p>
      if @verdict is not :clear { <p class="advice">{advice(slots, size)}</p> }
    </div>
    <SizeGuide slots={slots} size={size}/>
  </div>
}

fn explanation(slots: Slots, size: SongCount) -> Text {
  run = repeats.longest_run(slots, size)
  match repeats.verdict(slots, size) {
    :clear => "No song plays in the same hour on two days running."
    :near if run > 1 =>
      "A song plays in the same hour on up to {run} days running, and then moves on."
    :near if repeats.cycle_days(slots, size) == 2 =>
      "Every song is back at the same times on every other day."
    :near if repeats.repeats_every_other_day(slots, size) =>
      "Some songs play in the same hour on every other day."
    :near => "Some songs play three times or more in the two weeks, always in the same hour."
    :daily if slots.per_day() % size == 0 =>
      "The order goes evenly into the day's slots, so every song lands at the same times every day."
    :daily =>
      "There are so few songs for the slots in an hour that some play in the same hour every day."
  }
}

fn advice(slots: Slots, size: SongCount) -> Text {
  var choices = List<Text>()
  if repeats.clear_size_below(slots, size) is some(smaller) {
    choices.push("{songs_text(smaller)} ({size - smaller} fewer)")
  }

  if repeats.clear_size_above(slots, size) is some(larger) {
    choices.push("{songs_text(larger)} ({larger - size} more)")
  }

  "For no repeats, go to {choices.join(" or ")}."
}

const sizes_shown = 9

// The verdict on each of the sizes around this one.
view SizeGuide(slots: Slots, size: SongCount) {
  live smallest = (size - sizes_shown / 2).clamp(1, max_songs - sizes_shown + 1)

  <div class="guide">
    <small class="muted">"Sizes for these slots"</small>
    <ol>
      for count in @smallest..@smallest + sizes_shown {
        verdict = repeats.verdict(slots, count)
        summary = "{songs_text(count)}: {verdict.label}"
        <li
          class={verdict.name}
          aria-current={if count == size { "true" }}
          aria-label={summary}
          data-tip={summary}
        >
          "{count}"
          <VerdictIcon verdict={verdict}/>
        </li>
      }
    </ol>
  </div>
}

pub view Waiver(text: Str) {
  <div class="alert waiver">
    <Icon name={icons.signature}/>
    <p class="written"><strong>"The director's waiver: "</strong>{text}</p>
  </div>
}

pub view WaiverField(...textarea) {
  <textarea
    aria-label="Your waiver"
    placeholder="Your waiver: why are these daily repeats acceptable?"
    rows="1"
    ...
  ></textarea>
}

pub view Figures(slots: Slots, size: SongCount) {
  <dl class="figures">
    <div><dt>"Comes round every"</dt><dd>{turnover_text(slots, size)}</dd></div>
    <div><dt>"Plays a week, each"</dt><dd>{weekly_plays_text(slots, size)}</dd></div>
    <div>
      <dt>"Same times again after"</dt>
      <dd>{repeats.cycle_days(slots, size).with_noun("day", "days")}</dd>
    </div>
  </dl>
}

test "each kind of repeat has its own explanation" {
  two_hours = Slots { hours: [6, 7], minutes: [0, 20, 40] }
  expect explanation(two_hours, 6).starts_with("The order goes evenly")
  expect explanation(two_hours, 4).starts_with("There are so few songs")
  expect explanation(two_hours, 7).contains("up to 3 days running")
  expect explanation(two_hours, 12) == "Every song is back at the same times on every other day."
  expect explanation(Slots { hours: [6], minutes: [0, 5, 10, 15, 20, 25, 30] }, 15)
    == "Some songs play in the same hour on every other day."
  expect explanation(two_hours, 18).ends_with("always in the same hour.")
  expect advice(two_hours, 6) == "For no repeats, go to 9 songs (3 more)."
}
