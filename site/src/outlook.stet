// One rotation's two weeks, as a chart and as a list of its songs.
import ../../share/songs { Song }
import ./chart { Chart, Legend, SongPicker }
import ./findings { Figures }
import ./order_table { OrderTable }
import ./projection { Projection }
import ./wording { day_name }

pub view Outlook(projection: Projection) {
  var chosen: Song? = none
  live songs = projection.rotation.songs
  live followed = if @chosen is some(song) and @songs.has(song) { song } else { @songs[0] }

  <section class="card stack">
    <div class="row spread">
      <h2>"Two weeks from {day_name(projection.days[0].date)}"</h2>
      <SongPicker songs={@songs} chosen={@followed} on.choose={@chosen = value}/>
    </div>
    <Chart projection={projection} song={@followed} label="Plays"/>
    <div class="row spread">
      <Figures slots={projection.rotation.slots} size={@songs.size}/>
      <Legend/>
    </div>
  </section>
  <h2>"The order"</h2>
  <OrderTable projection={projection} followed={@followed} on.choose={@chosen = value}/>
}
