// Puts a change together, by ticking songs to drop and entering songs to add.
import calls
import icons { Icon }
import text_search
import unicode
import widgets/combobox { Combobox }
import ../../share/change { Change, Songs }
import ../../share/parts { Part }
import ../../share/rotation { max_songs }
import ../../share/songs { Artist, Song, Title }
import ./change_list { ChangeList }
import ./wording { songs_text }

// `library` has the songs to suggest.
pub view ChangeEditor(order: List<Song>, library: List<Song>, change: Change, on.update: Change) {
  live adds = change.adds
  live drops = change.drops
  live kept = order.filter(song => not @drops.has(song))

  fn add(song: Song) {
    if order.has(song) or (@kept + @adds).any(other => other.key() == song.key()) {
      fail calls.invalid("{song.label()} is already there.")
    }

    adds_now =
      Songs.of(@adds + [song]) else fail calls.invalid("A change can add up to {max_songs} songs.")
    on.update(Change { ..change, adds: adds_now })
  }

  fn drop(song: Song) {
    drops_now = Songs.of(@drops + [song])
      else fail calls.invalid("A change can drop up to {max_songs} songs.")
    on.update(Change { ..change, drops: drops_now })
  }

  fn undo(song: Song) {
    on.update(Change {
      adds: @adds.filter(it => it != song),
      drops: @drops.filter(it => it != song),
    })
  }

  <div class="sides">
    <DropList order={order} drops={@drops} on.drop={drop(value)} on.keep={undo(value)}/>
    <section class="card stack">
      <h2>"Add songs"</h2>
      <AddForm
        library={library.filter(song => not order.has(song) and not @adds.has(song))}
        on.add={add(value)}
      />
      if @adds.is_empty() and @drops.is_empty() {
        <p class="muted">
          "A new song takes the place of a dropped one. Any others join the end of the order."
        </p>
      }
      <ChangeList parts={[Part { category_id: "", change }]} labels={Map()}>
        view button(one) {
          <button
            type="button"
            class="ghost icon small"
            aria-label="Undo {one.song.title}"
            on.click={undo(one.song)}
          >
            <Icon name={icons.x}/>
          </button>
        }
      </ChangeList>
    </section>
  </div>
}

fn matches(song: Song, search: Str) -> Bool {
  text_search.contains("{song.title} {song.artist}", search)
}

view DropList(order: List<Song>, drops: List<Song>, on.drop: Song, on.keep: Song) {
  var search = ""
  live shown = order.filter(song => matches(song, @search))

  <section class="card stack">
    <div class="row spread">
      <h2>"Drop songs"</h2>
      if order.size > 8 {
        <input
          type="search"
          aria-label="Find a song"
          placeholder="Find a song"
          value={edit @search}
        />
      }
    </div>
    <div class="choices">
      for song in @shown key song.label() {
        <label class.dropped={drops.has(song)}>
          <input
            type="checkbox"
            aria-label="Drop {song.title}"
            checked={drops.has(song)}
            data-never-store=""
            on.change={if checked { on.drop(song) } else { on.keep(song) }}
          />
          <span>{song.title} " " <span class="muted">{song.artist}</span></span>
        </label>
      }
      if @shown.is_empty() {
        <p class="muted">"None of the {songs_text(order.size)} matches."</p>
      }
    </div>
  </section>
}

view AddForm(library: List<Song>, on.add: Song) {
  var title = ""
  var artist = ""
  live matching = if @title.is_blank() { [] } else { library.filter(song => matches(song, @title)) }

  fn submit() {
    song = Song {
      title: Title.of(unicode.trim(@title))
        else fail calls.invalid("Enter a title of up to 100 characters."),
      artist: Artist.of(unicode.trim(@artist))
        else fail calls.invalid("Enter an artist of up to 100 characters."),
    }

    await on.add(song)
    (@title, @artist) = ("", "")
    Window.focus("new-title")
  }

  <form class="add-song" on.submit={await submit()}>
    <Combobox
      id="new-title"
      aria-label="Title to add"
      placeholder="Title"
      text={@title}
      options={@matching[..min(8, @matching.size)]}
      no_options=""
      on.input={@title = value}
      on.pick={(@title, @artist) = (value.title, value.artist)}
    >
      view row(song) { "{song.title} – {song.artist}" }
    </Combobox>
    <input aria-label="Artist to add" placeholder="Artist" value={edit @artist}/>
    <button>"Add"</button>
  </form>
}
