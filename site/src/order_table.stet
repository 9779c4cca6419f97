// A category's songs in order, with what each gets over the two weeks.
import fields
import extra/data_table
import ../../share/slots { clock_time }
import ../../share/songs { Song }
import ./projection { Projection }

data Row { place: Int, title: Text, artist: Text, plays: Int, hours: Int, daily: Text }

Row is fields.Fields

fn rows_of(projection: Projection) -> List<Row> {
  tallies = projection.tallies()
  List.filled_by(tallies.size, position => {
    (song, tally) = (projection.rotation.songs[position], tallies[position])
    Row {
      place: position + 1,
      title: song.title,
      artist: song.artist,
      plays: tally.plays,
      hours: tally.hours.size,
      daily: daily_text(tally.daily_hours),
    }
  })
}

fn daily_text(hours: [Int]) -> Text {
  if hours.is_empty() { return "None" }
  listed = hours[..min(3, hours.size)].map(hour => clock_time(hour)).join(", ")
  if hours.size > 3 { "{listed} and {hours.size - 3} more" } else { listed }
}

// Pressing a song's row asks for the charts to follow it.
pub view OrderTable(
  projection: Projection,
  followed: Song,
  added: List<Song> = [],
  on.choose: Song,
) {
  var query = data_table.Query { page_size: 10 }
  live rows = rows_of(projection)
  live columns = [
    data_table.column("place", "No.", width: 72, numeric: true),
    data_table.column("title", "Title"),
    data_table.column("artist", "Artist"),
    data_table.column("plays", "Plays", numeric: true),
    data_table.column("hours", "Hours reached", numeric: true),
    data_table.column("daily", "Daily repeats"),
  ]
  live table =
    data_table.table(@rows, row => "{row.place}", @columns, @query, on.query: @query = value)

  <data_table.Table table={@table} label="Songs in order">
    view cell(row, field) {
      song = projection.rotation.songs.get(row.place - 1) else return
      match field {
        "title" => {
          <button
            type="button"
            class="link row-link"
            aria-label="Follow {row.title}"
            aria-current={if song == followed { "true" }}
            on.click={on.choose(song)}
          >
            {row.title}
          </button>
          if added.has(song) { " " <span class="badge primary">"New"</span> }
        }
        "hours" => "{row.hours} of {projection.rotation.slots.hours.size}"
        "daily" => <span class={if row.daily == "None" { "muted" } else { "danger" }}>
          {row.daily}
        </span>
        else => "{@table.cell_text(row, field)}"
      }
    }
  </data_table.Table>
  if @rows.size > 10 { <data_table.Footer table={@table}/> }
}
