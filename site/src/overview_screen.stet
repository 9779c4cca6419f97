// The first screen, which has every category.
import icons { Icon }
import time { Date }
import ../../share/repeats
import ../../src/account
import ../../src/categories { Category }
import ../../src/reviews
import ../../src/station
import ./chart { Thumbnail }
import ./findings { VerdictBadge }
import ./layout { Shell }
import ./open_changes { OpenChanges }
import ./projection { Projection }
import ./sample_station
import ./tags { CategoryTag }
import ./wording { day_name, songs_text, turnover_text }

view Overview() at "/" in Shell {
  live me = await Server.account.me()
  live about = await Server.station.about()
  live listed = await Server.categories.list()
  live open = await Server.reviews.open()
  live playing = @listed.filter(category => category.ends is none)

  <header>
    <hgroup>
      <h1>{@about.settings.name}</h1>
      <p>"The next two weeks, from {day_name(@about.next_start)}"</p>
    </hgroup>
    if @me.may.has(:run_station) and not @playing.is_empty() {
      <a class="button" href="/new-category"><Icon name={icons.plus}/>"New category"</a>
    }
  </header>
  if @playing.is_empty() {
    <NoCategories may_set_up={@me.may.has(:run_station)}/>
  } else {
    <Totals playing={@playing}/>
  }
  <OpenChanges open={@open}/>
  if not @playing.is_empty() {
    <h2>"Categories"</h2>
    <ul class="cards">
      for category in @playing {
        <CategoryCard category={category} first_day={@about.next_start}/>
      }
    </ul>
  }
  if @playing.size < @listed.size {
    <p class="row muted">
      "Retired:"
      for category in @listed if category.ends is not none {
        <a href="/categories/{category.id}">{category.label.name}</a>
      }
    </p>
  }
}

view NoCategories(may_set_up: Bool) {
  <div class="empty">
    <Icon name={icons.disc_3}/>
    <h2>"No categories yet"</h2>
    if may_set_up {
      <p>
        "A category is a list of songs that goes round and round through the same slots each day."
      </p>
      <p>
        "First check "
        <a href="/station">"the station's time zone"</a>
        ", since changes go on air at its midnight."
      </p>
      <div class="row">
        <a class="button primary" href="/new-category">"Set up a category"</a>
        <button on.click={await sample_station.load()}>"Load sample categories"</button>
      </div>
    } else {
      <p>"They'll be here once the program director has set them up."</p>
    }
  </div>
}

view Totals(playing: List<Category>) {
  live songs = Set.of(playing.flat_map(category => category.rotation.songs.map(song => song.key())))
  live repeating = playing.count(category => repeats.verdict_on(category.rotation) is :daily)

  <dl class="stats">
    <div><dt>"Songs in rotation"</dt><dd>"{@songs.size}"</dd></div>
    <div><dt>"Plays a day"</dt><dd>"{playing.sum(it => it.rotation.slots.per_day())}"</dd></div>
    <div><dt>"Categories with daily repeats"</dt><dd>"{@repeating} of {playing.size}"</dd></div>
  </dl>
}

view CategoryCard(category: Category, first_day: Date) {
  live rotation = category.rotation
  live size = @rotation.songs.size

  <li>
    <a class="card stack" href="/categories/{category.id}" aria-label={category.label.name}>
      <div class="row spread">
        <h3><CategoryTag label={category.label}/></h3>
        <VerdictBadge verdict={repeats.verdict_on(@rotation)}/>
      </div>
      <Thumbnail projection={Projection(@rotation, first_day)} color={category.label.color}/>
      <small class="muted">
        "{songs_text(@size)} in {@rotation.slots.per_day().with_noun("slot", "slots")} a day · round in {turnover_text(@rotation.slots, @size)}"
      </small>
    </a>
  </li>
}
