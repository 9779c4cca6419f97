// The two-week chart, which has a row for each day and a column for each hour. It follows one song,
// so a healthy rotation draws diagonals, and one that repeats draws straight lines down.
import locale
import ../../share/colors { Color }
import ../../share/slots { all_hours, clock_time }
import ../../share/songs { Song }
import ./projection { Day, Mark, Projection }
import ./wording { day_name }

pub view Chart(projection: Projection, song: Song, label: Str) {
  live position = projection.rotation.songs.find(song)
  live marks = projection.marks(@position)

  <div class="chart" role="list" aria-label="{label}: {song.title}">
    <div class="hours" aria-hidden="true">
      <span></span>
      for hour in all_hours {
        <span>
          if hour % 3 == 0 { {hour.zero_pad(2)} }
        </span>
      }
    </div>
    for i, day in projection.days key day.date {
      <div
        class="day"
        class.weekend={day.date.weekday() > 5}
        role="listitem"
        aria-label={spoken(day, @position)}
      >
        <span>"{locale.date(day.date, :short_weekday)} {day.date.day}"</span>
        for hour, mark in @marks[i] key hour {
          <i class="mark-{mark.name}" data-hour="{hour}" data-tip={tip(projection, day, hour)}></i>
        }
      </div>
    }
  </div>
}

fn spoken(day: Day, position: Int?) -> Text {
  times =
    day.plays.filter(play => play.position == position).map(it => clock_time(it.hour, it.minute))
  "{day_name(day.date)}: {if times.is_empty() { "no plays" } else { times.join(", ") }}"
}

// Lists everything that the category plays in an hour.
fn tip(projection: Projection, day: Day, hour: Int) -> Text? {
  plays = day.plays.filter(play => play.hour == hour)
  if plays.is_empty() { return none }
  songs = projection.rotation.songs
  plays.map(play => "{clock_time(hour, play.minute)} {songs[play.position].title}").join(" · ")
}

// The same chart, small and unlabeled, for the first song in the order.
pub view Thumbnail(projection: Projection, color: Color) {
  <div class="thumbnail" style.color={color.css} aria-hidden="true">
    for day, marks in projection.marks(0) key day {
      for hour, mark in marks key hour { <i class="mark-{mark.name}"></i> }
    }
  </div>
}

pub view Legend() {
  <ul class="legend">
    <li><i class="mark-playing"></i>"Plays"</li>
    <li><i class="mark-again"></i>"Near repeat"</li>
    <li><i class="mark-daily"></i>"Daily repeat"</li>
    <li><i class="mark-resting"></i>"Other songs"</li>
  </ul>
}

// Chooses the song that the charts follow.
pub view SongPicker(songs: List<Song>, chosen: Song, on.choose: Song) {
  <label class="picker">
    "Follow a song"
    <select
      value={Int(songs.find(chosen) else 0)}
      on.change={if songs.get(value) is some(song) { on.choose(song) }}
    >
      for i, song in songs key i {
        <option value={i}>"{song.title} – {song.artist}"</option>
      }
    </select>
  </label>
}
