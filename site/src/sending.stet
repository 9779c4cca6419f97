// What goes in and around the form that sends a proposal.
import editing { Draft }

pub view SendFields(edit reason: Draft<Text>, is_ready: Bool) {
  <div>
    <textarea
      aria-label="Why this change?"
      placeholder="Why this change?"
      rows="1"
      value={edit @reason}
      required
    ></textarea>
  </div>
  <button class="primary" disabled={not is_ready}>"Send to the director"</button>
}

// Send stops for a song that's typed but not added. This says so, until that song has gone.
pub view TypedSongReminder(has_typed_song: Bool, edit was_stopped: Bool) {
  task forget {
    run while not has_typed_song

    @was_stopped = false
  }

  if @was_stopped {
    <p class="alert danger" role="alert">
      "Press Add to add the song that you've typed, or clear its title and artist."
    </p>
  }
}
