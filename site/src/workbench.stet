// A proposal that's being put together: its categories' lines, the editor, and the projections.
import calls { Seen }
import drafts
import editing { Draft }
import time { Date }
import ../../share/parts { Part, Parts }
import ../../share/rotation { max_songs }
import ../../share/words { Note }
import ../../src/categories { Category }
import ../../src/proposals { Basis }
import ./change_editor { Typing }
import ./comparison { CategoryComparison }
import ./earlier_work { EarlierWork }
import ./edits { Edits }
import ./findings { Findings }
import ./parts_editor { PartsEditor }
import ./taken_songs { TakenSongs, holders_among }
import ./trials { problems_of, trial_of }

// A draft is stored by its fields' names, so unsent work is lost if those change.
data UnsentWork { edits: Edits = Edits {}, reason: Text }

// `listed` has every category. `revision` is the one that's being revised, or 0.
pub view Workbench(
  listed: List<Category>,
  starts: Date,
  may_send: Bool,
  first_parts: List<Part>,
  first_reason: Str = "",
  revision: Int = 0,
  on.send: (Seen<Basis>, Parts, Note),
) {
  // allow(unchecked-edit): a revision is refused if the proposal has changed since it was seen.
  var draft = Draft.of(UnsentWork { reason: first_reason })
  var chosen_id = ""
  var typing = Typing {}  // It's kept here, so that it outlasts a turn to another category.
  var was_stopped = false
  var is_sending = false
  live merged = (@draft.edits.value() else panic("a part is only ever set whole")).over(first_parts)
  live parts = @merged.parts
  live trials = @parts.map(part => trial_of(part, listed, starts))
  live chosen = @trials.first_where(it => it.id == @chosen_id) else @trials[0]
  live holders = holders_among(listed)

  // A category that has been brought in, but not changed, isn't sent.
  live begun = @parts.filter(part => not part.change.is_empty())
  live changed = @trials.filter(it => it.effect is not none)
  live problems = problems_of(@begun, @trials)
  live decision =
    calls.deciding_on(Basis { versions: @changed.map(it => it.category.version), revision })

  // The reminder is only for the song that stopped Send.
  task forget_reminder {
    run while not @typing.shows()

    @was_stopped = false
  }

  fn update(edited: [Part]) { @draft.edits.set(Edits.between(first_parts, edited)) }

  fn take_over(earlier: [Part], reason: Str) {
    update(Edits.between(first_parts, earlier).over(@parts).parts)
    if reason != first_reason { @draft.reason.set(reason) }
  }

  fn send(unsent: UnsentWork) {
    reason = Note.of(unsent.reason) else fail calls.invalid("Say why, in up to 2,000 characters.")
    sent = Parts.of(@begun) else fail calls.invalid("Add or drop at least one song.")
    @is_sending = true
    await on.send((@decision.seen, sent, reason)) catch error {
      @is_sending = false
      fail error
    }

    @is_sending = false
  }

  // Anything that was entered while it's being sent would be lost when the reply came.
  <PartsEditor
    listed={listed}
    parts={@parts}
    trials={@trials}
    chosen={@chosen}
    is_locked={@is_sending}
    typing={edit @typing}
    on.choose={@chosen_id = value}
    on.update={update(value)}
  />
  if @merged.is_cut {
    <p class="alert warning" role="status">
      "With the revision from your other device, a category would have over {max_songs} additions or drops, so the earliest are left out here."
    </p>
  }
  for problem in @problems { <p class="alert danger" role="status">{problem}</p> }
  if @problems.is_empty() { <TakenSongs taken={@holders.holding_up(@begun)}/> }
  if drafts.exists("change") {
    <EarlierWork
      first_parts={first_parts}
      first_reason={first_reason}
      on.find={take_over(value.0, value.1)}
    />
  }
  if @was_stopped {
    <p class="alert danger" role="alert">
      "Press Add to add the song that you've typed, or clear its title and artist."
    </p>
  }
  <form
    class.action-bar={may_send}
    edits={edit @draft}
    key={1}
    on.submit={
      @was_stopped = @typing.shows()
      if not @was_stopped {
        await send(form)
        form.reset()
      }
    }
  >
    <drafts.Autosave name="edits"/>
    if may_send {
      <div>
        <textarea
          aria-label="Why this change?"
          placeholder="Why this change?"
          rows="1"
          value={edit @draft.reason}
          required
        ></textarea>
      </div>
      <button
        class="primary"
        disabled={(@begun.is_empty() and not @typing.shows()) or not @problems.is_empty()}
      >
        "Send to the director"
      </button>
    }
  </form>
  if @begun.is_empty() {
    <Findings slots={@chosen.category.rotation.slots} size={@chosen.category.rotation.songs.size}/>
    <p class="empty">"Add or drop a song, and the next two weeks are charted here."</p>
  }
  for trial in @trials {
    if trial.effect is :projected(after) {
      <CategoryComparison
        label={if @trials.size > 1 { trial.category.label } else { none }}
        before={trial.category.rotation}
        after={after}
      />
    }
  }
}
