// The same two weeks without a change and with it, side by side.
import ../../share/repeats
import ../../share/rotation { Rotation }
import ../../share/songs { Song }
import ../../src/setup { Label }
import ./chart { Chart, Legend, SongPicker }
import ./findings { Figures, Findings, VerdictBadge, Waiver }
import ./order_table { OrderTable }
import ./projection { Projection }
import ./tags { CategoryTag }
import ./wording { day_name, songs_text }

// One category's comparison. It has a `label` if there are others on the screen.
pub view CategoryComparison(
  label: Label?,
  before: Rotation,
  after: Rotation,
  waiver: Text? = none,
) {
  <section class="stack comparison" aria-label={label?.name}>
    if label is some(named) {
      <h2 class="category-heading"><CategoryTag label={named}/></h2>
    }
    if waiver is some(text) { <Waiver text={text}/> }
    <Comparison before={before} after={after}/>
  </section>
}

pub view Comparison(before: Rotation, after: Rotation) {
  var chosen: Song? = none
  live added = after.songs.filter(song => not before.songs.has(song))
  live songs = before.songs + @added

  // A song that stays shows best what the change does to the others.
  live staying = after.songs.first_where(song => before.songs.has(song)) else after.songs[0]
  live followed = if @chosen is some(song) and @songs.has(song) { song } else { @staying }
  live changed = Projection(after, after.starts)

  <Findings slots={after.slots} size={after.songs.size}/>
  <section class="card stack">
    <div class="row spread">
      <h2>"Two weeks from {day_name(after.starts)}"</h2>
      <SongPicker songs={@songs} chosen={@followed} on.choose={@chosen = value}/>
    </div>
    <div class="sides">
      <Side
        side="without"
        title="Without the change"
        projection={Projection(before, after.starts)}
        song={@followed}
      />
      <Side side="with" title="With the change" projection={@changed} song={@followed}/>
    </div>
    <Legend/>
  </section>
  <h2>"The order, with the change"</h2>
  <OrderTable
    projection={@changed}
    followed={@followed}
    added={@added}
    on.choose={@chosen = value}
  />
}

view Side(side: Literal, title: Str, projection: Projection, song: Song) {
  live rotation = projection.rotation

  <div class="stack side-chart {side}">
    <div class="row">
      <h3>{title}</h3>
      <span class="muted">
        {songs_text(@rotation.songs.size)}
        if not @rotation.songs.has(song) { ", without this one" }
      </span>
      <span class="end"><VerdictBadge verdict={repeats.verdict_on(@rotation)}/></span>
    </div>
    <Chart projection={projection} song={song} label={title}/>
    <Figures slots={@rotation.slots} size={@rotation.songs.size}/>
  </div>
}
