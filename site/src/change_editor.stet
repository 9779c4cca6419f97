// Puts a proposal together a category at a time, by ticking songs to drop, choosing songs to move
// and entering songs to add.
import calls
import icons { Icon }
import text_search
import unicode
import widgets/combobox { Combobox }
import widgets/menus
import ../../share/parts { Part }
import ../../share/songs { Artist, Song, Title }
import ../../share/words { is_legible }
import ../../src/categories { Category }
import ./change_list { ChangeList }
import ./composing
import ./tags { CategoryTag }
import ./wording { songs_text }

// A song that's being typed, and hasn't been added yet.
pub data Typing { title: Text = "", artist: Text = "" }

pub fn Typing.shows(self) -> Bool { is_legible(@title) or is_legible(@artist) }

// It lists the songs of `category`, and all that the proposal does. `listed` has every category.
pub view ChangeEditor(
  category: Category,
  listed: List<Category>,
  parts: List<Part>,
  edit typing: Typing,
  on.update: List<Part>,
) {
  live id = category.id
  live order = category.rotation.songs
  live change = composing.change_in(parts, @id)
  live kept = @order.filter(song => not @change.drops.has(song))
  live library = Set.of(listed.flat_map(other => other.rotation.songs)).keys()
  live targets = listed.filter(other => other.id != @id and other.ends is none)
  live labels = Map.of(listed, other => (other.id, other.label))
  live begun = parts.filter(part => not part.change.is_empty())

  fn add(song: Song) {
    if @order.has(song) or (@kept + @change.adds).any(other => other.key() == song.key()) {
      fail calls.invalid("{song.label()} is already there.")
    }

    on.update(composing.with_addition(parts, @id, song))
  }

  <div class="sides">
    <DropList
      order={@order}
      drops={@change.drops}
      may_move={not @targets.is_empty()}
      on.drop={on.update(composing.with_drop(parts, @id, value))}
      on.keep={on.update(composing.with_undo(parts, @id, value))}
    >
      view destinations(song) {
        for target in @targets {
          <menus.MenuItem
            aria-label="To {target.label.name}"
            on.click={on.update(composing.with_move(parts, song, @id, target.id))}
          >
            <CategoryTag label={target.label}/>
          </menus.MenuItem>
        }
      }
    </DropList>
    <section class="card stack">
      <h2>
        if parts.size > 1 { "Add songs to {category.label.name}" } else { "Add songs" }
      </h2>
      <AddForm
        library={@library.filter(song => not @order.has(song) and not @change.adds.has(song))}
        typing={edit @typing}
        on.add={add(value)}
      />
      if @begun.is_empty() {
        <p class="muted">
          "A song that's dropped and added again keeps its place. A new song takes the place of a dropped one, and any others join the end of the order."
        </p>
      } else if parts.size > 1 {
        <h2 class="whole-change">"The whole change"</h2>
      }
      <ChangeList parts={parts} labels={@labels}>
        view button(one) {
          <button
            type="button"
            class="ghost icon small"
            aria-label="Undo {one.song.title}"
            on.click={on.update(composing.with_undo(parts, one.category_id, one.song))}
          >
            <Icon name={icons.x}/>
          </button>
        }
      </ChangeList>
    </section>
  </div>
}

fn matches(song: Song, search: Str) -> Bool {
  text_search.contains("{song.title} {song.artist}", search)
}

view DropList(
  order: List<Song>,
  drops: List<Song>,
  may_move: Bool,
  destinations: view(Song),
  on.drop: Song,
  on.keep: Song,
) {
  var search = ""
  live shown = order.filter(song => matches(song, @search))

  <section class="card stack">
    <div class="row spread">
      <h2>
        if may_move { "Drop or move songs" } else { "Drop songs" }
      </h2>
      if order.size > 8 {
        <input
          type="search"
          aria-label="Find a song"
          placeholder="Find a song"
          value={edit @search}
        />
      }
    </div>
    <div class="choices">
      for song in @shown key song.label() {
        <div class="choice">
          <label class.dropped={drops.has(song)}>
            <input
              type="checkbox"
              aria-label="Drop {song.title}"
              checked={drops.has(song)}
              data-never-store=""
              on.change={if checked { on.drop(song) } else { on.keep(song) }}
            />
            <span>{song.title} " " <span class="muted">{song.artist}</span></span>
          </label>
          if may_move {
            <menus.Menu class="ghost small" aria-label="Move {song.title}">
              view label() { "Move to…" }
              destinations(song)
            </menus.Menu>
          }
        </div>
      }
      if @shown.is_empty() {
        <p class="muted">"None of the {songs_text(order.size)} matches."</p>
      }
    </div>
  </section>
}

view AddForm(library: List<Song>, edit typing: Typing, on.add: Song) {
  live title = @typing.title
  live matching = if @title.is_blank() { [] } else { library.filter(song => matches(song, @title)) }

  fn submit() {
    song = Song {
      title: Title.of(unicode.trim(@title))
        else fail calls.invalid("Enter a title of up to 100 characters."),
      artist: Artist.of(unicode.trim(@typing.artist))
        else fail calls.invalid("Enter an artist of up to 100 characters."),
    }

    await on.add(song)
    @typing = Typing {}
    Window.focus("new-title")
  }

  <form class="add-song" on.submit={await submit()}>
    <Combobox
      id="new-title"
      aria-label="Title to add"
      placeholder="Title"
      text={@title}
      options={@matching[..min(8, @matching.size)]}
      no_options=""
      on.input={@typing.title = value}
      on.pick={@typing = Typing { title: value.title, artist: value.artist }}
    >
      view row(song) { "{song.title} – {song.artist}" }
    </Combobox>
    <input aria-label="Artist to add" placeholder="Artist" value={edit @typing.artist}/>
    <button>"Add"</button>
  </form>
}
