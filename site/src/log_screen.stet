// A day's plays, an hour at a time and as one list.
import fields
import icons { Icon }
import locale
import time { Date }
import extra/data_table { DataTable }
import ../../share/slots { all_hours, clock_time }
import ../../src/log { DayLog, Entry }
import ./hour_clock { HourClock }
import ./layout { Shell }

view LogScreen(day: Date? = none) at "/log" in Shell {
  live shown = await Server.log.of_day(day)

  <title>"Log"</title>
  <header>
    <hgroup>
      <h1>{locale.date(@shown.day, :full)}</h1>
      <p>{standing(@shown)}</p>
    </hgroup>
    <div class="row">
      if @shown.day.plus_days(-1) is some(previous) {
        <a class="button icon" href="/log?day={previous}" aria-label="Previous day">
          <Icon name={icons.chevron_left}/>
        </a>
      }
      <a class="button" href="/log">"Today"</a>
      if @shown.day.plus_days(1) is some(next) {
        <a class="button icon" href="/log?day={next}" aria-label="Next day">
          <Icon name={icons.chevron_right}/>
        </a>
      }
      if not @shown.entries.is_empty() {
        <a class="button" href="/log/{@shown.day}/plays.csv" download="" rel="external">
          <Icon name={icons.download}/>"Download"
        </a>
      }
    </div>
  </header>
  if @shown.entries.is_empty() {
    <p class="empty">
      "Nothing plays on this day. A category starts on the day after it's set up."
    </p>
  } else {
    <Hours entries={@shown.entries} first_hour={@shown.hour_now}/>
    <h2>"The whole day"</h2>
    <PlayTable entries={@shown.entries}/>
  }
}

fn standing(shown: DayLog) -> Text {
  plays = shown.entries.size.with_noun("play", "plays")
  if shown.day > shown.today { return "{plays}, unless a change is approved before then" }
  if shown.day == shown.today { "{plays} today, which are final" } else { "{plays}, as scheduled" }
}

view Hours(entries: List<Entry>, first_hour: Int) {
  var chosen: Int? = none
  live hour = @chosen else first_hour

  <section class="card stack">
    <div class="hour-buttons" role="group" aria-label="Hour">
      for choice in all_hours {
        <button
          class="ghost small"
          aria-label="Show {clock_time(choice)}"
          aria-pressed={choice == @hour}
          on.click={@chosen = choice}
        >
          {choice.zero_pad(2)}
        </button>
      }
    </div>
    <HourClock hour={@hour} entries={entries.filter(entry => entry.hour == @hour)}/>
  </section>
}

data Row { time: Text, title: Text, artist: Text, category: Text }

Row is fields.Fields

view PlayTable(entries: List<Entry>) {
  live rows = entries.map(entry => Row {
    time: clock_time(entry.hour, entry.minute),
    title: entry.song.title,
    artist: entry.song.artist,
    category: entry.category.name,
  })

  live columns = [
    data_table.column("time", "Time", width: 96),
    data_table.column("title", "Title"),
    data_table.column("artist", "Artist"),
    data_table.column("category", "Category", filter: true),
  ]
  live table = data_table.table(@rows, row => row.time, @columns)

  <DataTable table={@table} label="Plays"/>
}
