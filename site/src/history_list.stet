// A category's versions, newest first.
import ../../src/history { Entry, Moved }
import ./wording { change_text, day_name, slots_text, songs_text }

const shown_at_first = 5

pub view HistoryList(entries: List<Entry>) {
  var shows_all = false
  live count = if @shows_all { entries.size } else { min(shown_at_first, entries.size) }

  <ul class="list history">
    for entry in entries[..@count] { <HistoryRow entry={entry}/> }
  </ul>
  if @count < entries.size {
    <p><button on.click={@shows_all = true}>"Show all {entries.size}"</button></p>
  }
}

fn all_titles(moved: Moved) -> Text { moved.songs.map(song => "“{song.title}”").join(", ") }

view HistoryRow(entry: Entry) {
  <li>
    <div>
      <strong>
        match entry.cause {
          :set_up => "Set up with {slots_text(entry.slots)}"
          :new_slots => "Moved to {slots_text(entry.slots)}"
          :proposal(_) => "{change_text(entry.change)}"
          :brought_back => "Brought back"
        }
      </strong>
      <small>
        "{songs_text(entry.size)} from {day_name(entry.starts)} · {entry.director}"
        if entry.cause is :proposal(some(number)) { " · Change {number}" }
      </small>
      for i, moved in entry.came_from key i {
        <p class="written moved">"{all_titles(moved)} came from {moved.name}."</p>
      }
      for i, moved in entry.went_to key i {
        <p class="written moved">"{all_titles(moved)} went to {moved.name}."</p>
      }
      if entry.waiver is some(waiver) { <p class="written">"Waiver: {waiver}"</p> }
    </div>
  </li>
}
