// Takes over unsent work in its old form, which had whole parts in place of edits, and was kept
// under the proposal's first category. A draft that nobody opens is erased after six months, and
// this file can go then.
import drafts
import editing { Draft }
import ../../share/change { Change }
import ../../share/parts { Part }
import ./edits { Edits }
import ./unsent_work { SavedProposal, UnsentWork, merged, set_parts }

const earlier_name = "change"

// `change` is to the first category. The draft was stored by these names.
data EarlierDraft { change: Change, is_left_out: Bool = false, others: List<Part>, reason: Text }

// If this screen has a draft in the old form, that's added to `unsent`, and discarded.
pub view EarlierWork(saved: SavedProposal, edit unsent: Draft<UnsentWork>) {
  fn take_over(found: EarlierDraft) {
    first = Part { ..saved.parts[0], change: found.change }
    earlier = if found.is_left_out { found.others } else { [first] + found.others }
    both = Edits.between(saved.parts, earlier).over(merged(@unsent.edits, saved).parts)
    set_parts(edit @unsent.edits, saved, both.parts)
    if found.reason != saved.reason { @unsent.reason.set(found.reason) }
  }

  if drafts.exists(earlier_name) { <EarlierForm saved={saved} on.find={take_over(value)}/> }
}

// A draft can only be read by a form like the one that stored it.
view EarlierForm(saved: SavedProposal, on.find: EarlierDraft) {
  live untouched = EarlierDraft {
    change: saved.parts[0].change,
    others: saved.parts[1..],
    reason: saved.reason,
  }

  // allow(unchecked-edit): this form is never sent.
  var draft = Draft.of(@untouched)
  live restored = drafts.all.first_where(
    it => it.place.ends_with("#{earlier_name}") and it.has_form and it.unshown.is_empty()
  )

  task hand_over {
    restart on @draft.value(), @restored

    (some(found), some(stored)) = (@draft.value(), @restored) else return
    if found == @untouched { return }
    on.find(found)
    drafts.discard(stored)
  }

  <form edits={edit @draft} key={saved.parts[0].category_id} on.submit={}>
    <drafts.Autosave name={earlier_name}/>
  </form>
}
