// Where a change is tried out, with its projection redrawn at every step. Anyone can try one, and
// a scheduler can send it to the director.
import calls
import drafts
import editing { Draft }
import router
import time { Date }
import widgets/toasts
import ../../share/change { Change }
import ../../share/parts { Part }
import ../../share/words { Note }
import ../../src/account
import ../../src/categories { Category }
import ../../src/proposals { Basis }
import ../../src/reviews { Review }
import ../../src/station
import ./change_editor { ChangeEditor }
import ./comparison { Comparison }
import ./findings { Findings }
import ./layout { Shell }
import ./tags { BackLink, names_text }
import ./taken_songs { TakenSongs, holders_among }
import ./wording { slots_text }

view ProposeScreen(id: Text) at "/categories/{id}/change" in Shell {
  live category = await Server.categories.one(id)
  live me = await Server.account.me()
  live about = await Server.station.about()
  live decision = calls.deciding_on(Basis { versions: [@category.version] })
  live may_send = @me.may.has(:propose)
  live heading = "{if @may_send { "Propose" } else { "Try" }} a change to {@category.label.name}"

  fn send(change: Change, reason: Note) {
    number = await Server.proposals.send(@decision.seen, [Part { category_id: id, change }], reason)
    toasts.show("Sent to the program director.", kind: :success)
    router.push("/changes/{number}")
  }

  <title>{@heading}</title>
  <header>
    <hgroup>
      <BackLink href="/categories/{id}">{@category.label.name}</BackLink>
      <h1>{@heading}</h1>
      <p>{slots_text(@category.rotation.slots)}</p>
    </hgroup>
  </header>
  <Workbench
    category={@category}
    starts={@about.next_start}
    may_send={@may_send}
    on.send={await send(value.0, value.1)}
  />
}

view ReviseScreen(number: Int) at "/changes/{number}/revise" in Shell {
  live review = await Server.reviews.one(number)
  live listed = await Server.categories.list()
  live category = @listed.first_where(it => it.id == @review.summary.parts[0].category_id)

  <title>"Revise change {number}"</title>
  <header>
    <hgroup>
      <BackLink href="/changes/{number}">"Change {number}"</BackLink>
      <h1>"Revise your change to {names_text(@review.summary.labels)}"</h1>
    </hgroup>
  </header>
  if @review.moves.has(:revise) and @category is some(category) {
    <Revision review={@review} category={category}/>
  } else {
    <p class="empty">"Only its scheduler can revise a change, and only while it's open."</p>
  }
}

view Revision(review: Review, category: Category) {
  live number = review.summary.number
  live decision =
    calls.deciding_on(Basis { versions: [category.version], revision: review.projected.revision })

  fn send(change: Change, reason: Note) {
    await Server.proposals.revise(
      @number,
      @decision.seen,
      [Part { category_id: category.id, change }],
      reason,
    )
    toasts.show("Sent to the program director.", kind: :success)
    router.push("/changes/{@number}")
  }

  if review.summary.status is :returned
      and review.events.last_where(it => it.step is :returned) is some(event) {
    <p class="alert warning written">"{event.name} returned it: {event.text else ""}"</p>
  }
  <Workbench
    category={category}
    starts={review.projected.starts}
    may_send={true}
    first_change={review.summary.parts[0].change}
    first_reason={review.reason}
    on.send={await send(value.0, value.1)}
  />
}

data Sketch { change: Change, reason: Text }

view Workbench(
  category: Category,
  starts: Date,
  may_send: Bool,
  first_change: Change = Change {},
  first_reason: Str = "",
  on.send: (Change, Note),
) {
  // allow(unchecked-edit): a revision is refused if the proposal has changed since it was seen.
  var draft = Draft.of(Sketch { change: first_change, reason: first_reason })
  live listed = Server.categories.list()
  live library = Set.of((@listed else []).flat_map(other => other.rotation.songs)).keys()
  live holders = holders_among(@listed else [])
  live rotation = category.rotation
  live change = @draft.change.value() else panic("it's only ever set to a whole change")
  live problem = @change.problem(@rotation.songs)

  fn send(sketch: Sketch) {
    reason = Note.of(sketch.reason) else fail calls.invalid("Say why, in up to 2,000 characters.")
    await on.send((sketch.change, reason))
  }

  <ChangeEditor
    order={@rotation.songs}
    library={@library}
    change={@change}
    on.update={@draft.change.set(value)}
  />
  if @change.is_empty() {
    <Findings slots={@rotation.slots} size={@rotation.songs.size}/>
    <p class="empty">"Add or drop a song, and the next two weeks are charted here."</p>
  } else if @problem is some(reason) {
    <p class="alert danger" role="status">{reason}</p>
  } else if @change.applied_to(@rotation, starts) is some(after) {
    <TakenSongs taken={@holders.taken(@change.adds, except_id: category.id)}/>
    <Comparison before={@rotation} after={after}/>
  }
  <form
    class.action-bar={may_send}
    edits={edit @draft}
    key={category.id}
    on.submit={
      await send(form)
      form.reset()
    }
  >
    <drafts.Autosave name="change"/>
    if may_send {
      <div>
        <textarea
          aria-label="Why this change?"
          placeholder="Why this change?"
          rows="1"
          value={edit @draft.reason}
          required
        ></textarea>
      </div>
      <button class="primary" disabled={@problem is not none}>"Send to the director"</button>
    }
  </form>
}
