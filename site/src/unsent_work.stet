// What a scheduler has entered in the workbench. It's kept on their device until it's sent.
import editing { Draft }
import ../../share/parts { Part }
import ./edits { Edits, Merged }

// What the work is done to. A new proposal has one empty part, no reason and revision 0.
pub data SavedProposal { parts: List<Part>, reason: Text = "", revision: Int = 0 }

// The draft is stored under this name. earlier_work.stet reads its old form, which had another.
pub const draft_name = "edits"

// It's stored by its fields' names too, and those of Edits, so unsent work is lost if they change.
pub data UnsentWork { edits: Edits = Edits {}, reason: Text }

// The proposal's parts, with the unsent edits made to them.
pub fn merged(edits: Draft<Edits>, saved: SavedProposal) -> Merged {
  (edits.value() else panic("a part is only ever set whole")).over(saved.parts)
}

pub fn set_parts(edit edits: Draft<Edits>, saved: SavedProposal, edited: [Part]) {
  edits.set(Edits.between(saved.parts, edited))
}
