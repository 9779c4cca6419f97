// Every song that's in rotation, and how often it plays.
import fields
import extra/data_table { DataTable }
import ../../src/categories { Category }
import ../../src/station
import ./layout { Shell }
import ./projection { Projection }
import ./tags { CategoryTag }
import ./taken_songs { holders_among }
import ./wording { day_name }

// `group` is the category's place in the list of those that are playing. `also_in` is empty, unless
// an earlier release let the song into another category too.
data Row {
  title: Text,
  artist: Text,
  category: Text,
  group: Int,
  place: Int,
  plays: Int,
  also_in: Text,
}

Row is fields.Fields

fn rows_of(playing: [Category], about: station.About) -> List<Row> {
  holders = holders_among(playing)
  var rows = List<Row>()
  for group, category in playing {
    tallies = Projection(category.rotation, about.next_start).tallies()
    for position, song in category.rotation.songs {
      rows.push(Row {
        title: song.title,
        artist: song.artist,
        category: category.label.name,
        group,
        place: position + 1,
        plays: tallies[position].plays,
        also_in: holders.other(song, except_id: category.id).map(name => "Also in {name}") else "",
      })
    }
  }

  rows
}

view SongsScreen() at "/songs" in Shell {
  live listed = await Server.categories.list()
  live about = await Server.station.about()
  live playing = @listed.filter(category => category.ends is none)
  live rows = rows_of(@playing, @about)
  live columns = [
    data_table.column("title", "Title", also_shows: ["also_in"]),
    data_table.column("artist", "Artist"),
    data_table.column("category", "Category", filter: true),
    data_table.column("place", "Place in order", numeric: true, searchable: false),
    data_table.column("plays", "Plays", numeric: true, searchable: false),
  ]
  live table = data_table.table(@rows, row => "{row.group}/{row.place}", @columns)

  <title>"Songs"</title>
  <header>
    <hgroup>
      <h1>"Songs"</h1>
      <p>"Each song's plays in the two weeks from {day_name(@about.next_start)}"</p>
    </hgroup>
  </header>
  if @rows.any(row => not row.also_in.is_empty()) {
    <p class="alert warning">
      "A song that's in two categories can repeat daily without being flagged. Search for “Also in” to find each one, and have it dropped from one of them."
    </p>
  }
  <DataTable table={@table} label="Songs" empty="No songs are in rotation yet.">
    view cell(row, field) {
      if field == "category" and @playing.get(row.group) is some(category) {
        <a class="row-link" href="/categories/{category.id}">
          <CategoryTag label={category.label}/>
        </a>
      } else if field == "title" and not row.also_in.is_empty() {
        <span>{row.title}</span> " " <span class="badge warning">{row.also_in}</span>
      } else {
        "{@table.cell_text(row, field)}"
      }
    }
  </DataTable>
}
