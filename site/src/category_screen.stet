// One category, with its next two weeks.
import ../../share/songs { Song }
import ../../src/account
import ../../src/categories
import ../../src/history
import ../../src/reviews
import ../../src/station
import ./chart { Chart, Legend, SongPicker }
import ./findings { Figures, Findings, Waiver }
import ./history_list { HistoryList }
import ./layout { Shell }
import ./open_changes { OpenChanges }
import ./order_table { OrderTable }
import ./projection { Projection }
import ./wording { day_name, slots_text }

view CategoryScreen(id: Text) at "/categories/{id}" in Shell {
  live category = await Server.categories.one(id)
  live entries = await Server.history.of_category(id)
  live open = await Server.reviews.open()
  live me = await Server.account.me()
  live about = await Server.station.about()

  <title>{@category.label.name}</title>
  <header>
    <hgroup>
      <h1>{@category.label.name}</h1>
      <p>{slots_text(@category.rotation.slots)}</p>
    </hgroup>
    if @me.may.has(:propose) {
      <a class="button primary" href="/categories/{id}/change">"Propose a change"</a>
    } else {
      <a class="button" href="/categories/{id}/change">"Try a change"</a>
    }
  </header>
  <Findings slots={@category.rotation.slots} size={@category.rotation.songs.size}/>
  if @category.waiver is some(waiver) { <Waiver text={waiver}/> }
  <OpenChanges open={@open.filter(change => change.category_id == id)}/>
  <Outlook projection={Projection(@category.rotation, @about.next_start)}/>
  <h2>"History"</h2>
  <HistoryList entries={@entries}/>
}

view Outlook(projection: Projection) {
  var chosen: Song? = none
  live songs = projection.rotation.songs
  live followed = if @chosen is some(song) and @songs.has(song) { song } else { @songs[0] }

  <section class="card stack">
    <div class="row spread">
      <h2>"Two weeks from {day_name(projection.days[0].date)}"</h2>
      <SongPicker songs={@songs} chosen={@followed} on.choose={@chosen = value}/>
    </div>
    <Chart projection={projection} song={@followed} label="Plays"/>
    <div class="row spread">
      <Figures slots={projection.rotation.slots} size={@songs.size}/>
      <Legend/>
    </div>
  </section>
  <h2>"The order"</h2>
  <OrderTable projection={projection} followed={@followed} on.choose={@chosen = value}/>
}
