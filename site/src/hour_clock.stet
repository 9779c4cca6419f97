// One hour as a wheel, the way that radio people draw it, with its songs beside it.
import ../../share/slots { all_minutes, clock_time }
import ../../src/log { Entry }
import ./tags { CategoryTag }
import ./wording { minute_text }

// `entries` has just this hour's.
pub view HourClock(hour: Int, entries: List<Entry>) {
  <div class="hour-clock">
    <svg viewBox="-124 -124 248 248" role="img" aria-label="The clock for {clock_time(hour)}">
      for minute in all_minutes {
        color = entries.first_where(entry => entry.minute == minute)?.category.color.css
        // Every wedge is the first one, turned.
        <path
          d="M0 -100 A100 100 0 0 1 50 -86.6 L26 -45 A52 52 0 0 0 0 -52 Z"
          transform="rotate({minute * 6})"
          fill={color else "var(--muted)"}
        />
        angle = F64(minute * 6).to_radians()
        <text x={113.0 * angle.sin()} y={-112.0 * angle.cos()}>{minute_text(minute)}</text>
      }
      <text class="time">{clock_time(hour)}</text>
    </svg>
    <ol>
      for entry in entries key entry.minute {
        <li>
          <span class="muted">{clock_time(hour, entry.minute)}</span>
          <span class="song">
            <strong>{entry.song.title}</strong> " " <span class="muted">{entry.song.artist}</span>
          </span>
          <a href="/categories/{entry.category_id}"><CategoryTag label={entry.category}/></a>
        </li>
      }
      if entries.is_empty() {
        <li class="muted">"No category has a slot in this hour."</li>
      }
    </ol>
  </div>
}
