// The form in which a proposal is put together and sent. It holds what the screen's sections share.
import calls { Seen }
import drafts
import editing { Draft }
import time { Date }
import ../../share/parts { Parts }
import ../../share/words { Note }
import ../../src/categories { Category }
import ../../src/proposals { Basis }
import ./change_editor { Typing }
import ./earlier_work { EarlierWork }
import ./parts_editor { PartsEditor }
import ./sending { SendFields, TypedSongReminder }
import ./trial_results { Projections, Warnings }
import ./trials { problems_of, trial_of, versions_changed_by }
import ./unsent_work { SavedProposal, UnsentWork }

// `listed` has every category.
pub view Workbench(
  listed: List<Category>,
  starts: Date,
  may_send: Bool,
  saved: SavedProposal,
  on.send: (Seen<Basis>, Parts, Note),
) {
  // allow(unchecked-edit): a revision is refused if the proposal has changed since it was seen.
  var draft = Draft.of(UnsentWork { reason: saved.reason })
  var chosen_id = ""
  var typing = Typing {}  // It's kept here, so that it outlasts a turn to another category.
  var was_stopped = false
  var is_sending = false
  live merged = unsent_work.merged(@draft.edits, saved)
  live parts = @merged.parts
  live trials = @parts.map(part => trial_of(part, listed, starts))
  live chosen = @trials.first_where(it => it.id == @chosen_id) else @trials[0]

  // A category that has been brought in, but not changed, isn't sent.
  live begun = @parts.filter(part => not part.change.is_empty())
  live problems = problems_of(@begun, @trials)
  live decision =
    calls.deciding_on(Basis { versions: versions_changed_by(@trials), revision: saved.revision })

  // The editor is locked meanwhile, since anything entered there would be lost when the reply came.
  fn send(unsent: UnsentWork) {
    reason = Note.of(unsent.reason) else fail calls.invalid("Say why, in up to 2,000 characters.")
    sent = Parts.of(@begun) else fail calls.invalid("Add or drop at least one song.")
    @is_sending = true
    await on.send((@decision.seen, sent, reason)) catch error {
      @is_sending = false
      fail error
    }

    @is_sending = false
  }

  <PartsEditor
    listed={listed}
    parts={@parts}
    trials={@trials}
    chosen={@chosen}
    is_locked={@is_sending}
    typing={edit @typing}
    on.choose={@chosen_id = value}
    on.update={unsent_work.set_parts(edit @draft.edits, saved, value)}
  />
  <Warnings listed={listed} begun={@begun} problems={@problems} is_cut={@merged.is_cut}/>
  <EarlierWork saved={saved} unsent={edit @draft}/>
  <TypedSongReminder has_typed_song={@typing.shows()} was_stopped={edit @was_stopped}/>

  // A form has to be in the view that declares its draft. It's drawn even for someone who can't
  // send, so that what they try is kept too.
  <form
    class.action-bar={may_send}
    edits={edit @draft}
    key={1}
    on.submit={
      @was_stopped = @typing.shows()
      if not @was_stopped {
        await send(form)
        form.reset()
      }
    }
  >
    <drafts.Autosave name={unsent_work.draft_name}/>
    if may_send {
      <SendFields
        reason={edit @draft.reason}
        is_ready={@problems.is_empty() and (not @begun.is_empty() or @typing.shows())}
      />
    }
  </form>
  <Projections trials={@trials} chosen={@chosen}/>
}
