// Hands over unsent work from a release that kept whole parts, under the proposal's first category.
// A draft that nobody opens is erased after six months, and this file can go then.
import drafts
import editing { Draft }
import ../../share/change { Change }
import ../../share/parts { Part }

// `change` is to the first category. The draft was stored by these names.
data EarlierDraft { change: Change, is_left_out: Bool = false, others: List<Part>, reason: Text }

pub view EarlierWork(first_parts: List<Part>, first_reason: Str, on.find: (List<Part>, Text)) {
  live untouched = EarlierDraft {
    change: first_parts[0].change,
    others: first_parts[1..],
    reason: first_reason,
  }

  // allow(unchecked-edit): this form is never sent.
  var draft = Draft.of(@untouched)
  live restored = drafts.all.first_where(
    it => it.place.ends_with("#change") and it.has_form and it.unshown.is_empty()
  )

  task hand_over {
    restart on @draft.value(), @restored

    (some(found), some(stored)) = (@draft.value(), @restored) else return
    if found == @untouched { return }
    home = Part { ..first_parts[0], change: found.change }
    on.find((if found.is_left_out { found.others } else { [home] + found.others }, found.reason))
    drafts.discard(stored)
  }

  <form edits={edit @draft} key={first_parts[0].category_id} on.submit={}>
    <drafts.Autosave name="change"/>
  </form>
}
