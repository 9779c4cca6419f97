// Where a director brings back a retired category, once they've been told how it would begin.
import calls
import time { Date }
import widgets/dialog
import ../../share/handover
import ../../share/repeats
import ../../share/words { Note }
import ../../src/categories { Category }
import ../../src/setup { Comeback }
import ./findings { WaiverField }
import ./wording { day_name, slots_text, songs_text }

// It was retired from the day `stopped`, and would play again from the day `starts`.
pub view BringBack(category: Category, stopped: Date, starts: Date) {
  var is_asking = false

  <button class="primary" on.click={@is_asking = true}>"Bring back"</button>
  if @is_asking {
    <Question category={category} stopped={stopped} starts={starts} on.close={@is_asking = false}/>
  }
}

view Question(category: Category, stopped: Date, starts: Date, on.close) {
  live rotation = handover.resumed(category.rotation, stopped, starts)
  live first_song = @rotation.songs[@rotation.first]
  live title = "Bring back {category.label.name}?"

  // The dialog shows all that's decided on, so only a change while it's open can be missed.
  live decision = calls.deciding_on(Comeback { version: category.version, starts })

  fn bring_back(waiver: Note?) {
    await Server.setup.bring_back(category.id, @decision.seen, waiver)
  }

  <dialog.Dialog aria-label={@title} on.close={on.close()}>
    <form on.submit={await bring_back(form)}>
      <h2 class="written">{@title}</h2>
      <p class="written">
        "It comes back on {day_name(starts)}, beginning with {@first_song.label()}."
      </p>
      <p class="muted">
        "It has {songs_text(@rotation.songs.size)} in {slots_text(@rotation.slots)}."
      </p>
      if repeats.verdict_on(@rotation) is :daily {
        <p class="danger">
          "Its songs repeat at the same hours every day, so it needs a new waiver."
        </p>
        <WaiverField name="waiver"/>
      } else {
        <input type="hidden" name="waiver"/>
      }
      <footer>
        <button type="button" on.click={on.close()}>"Cancel"</button>
        <button class="primary">"Bring it back"</button>
      </footer>
    </form>
  </dialog.Dialog>
}
