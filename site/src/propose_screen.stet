// Where a change is tried out, with its projection redrawn at every step. Anyone can try one, and
// a scheduler can send it to the director.
import calls { Seen }
import router
import widgets/toasts
import ../../share/change { Change }
import ../../share/parts { Part, Parts }
import ../../share/words { Note }
import ../../src/account
import ../../src/categories { Category }
import ../../src/proposals { Basis }
import ../../src/reviews { Review }
import ../../src/station
import ./layout { Shell }
import ./tags { BackLink, categories_text }
import ./unsent_work { SavedProposal }
import ./wording { slots_text }
import ./workbench { Workbench }

view ProposeScreen(id: Text) at "/categories/{id}/change" in Shell {
  live category = await Server.categories.one(id)
  live listed = await Server.categories.list()
  live me = await Server.account.me()
  live about = await Server.station.about()
  live may_send = @me.may.has(:propose)
  live heading = "{if @may_send { "Propose" } else { "Try" }} a change to {@category.label.name}"

  fn send(seen: Seen<Basis>, parts: Parts, reason: Note) {
    number = await Server.proposals.send(seen, parts, reason)
    toasts.show("Sent to the program director.", kind: :success)
    router.push("/changes/{number}")
  }

  <title>{@heading}</title>
  <header>
    <hgroup>
      <BackLink href="/categories/{id}">{@category.label.name}</BackLink>
      <h1>{@heading}</h1>
      <p>{slots_text(@category.rotation.slots)}</p>
    </hgroup>
  </header>
  <Workbench
    listed={@listed}
    saved={SavedProposal { parts: [Part { category_id: id, change: Change {} }] }}
    starts={@about.next_start}
    may_send={@may_send}
    on.send={await send(value.0, value.1, value.2)}
  />
}

view ReviseScreen(number: Int) at "/changes/{number}/revise" in Shell {
  live review = await Server.reviews.one(number)
  live listed = await Server.categories.list()

  <title>"Revise change {number}"</title>
  <header>
    <hgroup>
      <BackLink href="/changes/{number}">"Change {number}"</BackLink>
      <h1>"Revise your change to {categories_text(@review.summary.labels)}"</h1>
    </hgroup>
  </header>
  if @review.may.has(:revise) {
    <Revision review={@review} listed={@listed}/>
  } else {
    <p class="empty">"Only its scheduler can revise a change, and only while it's open."</p>
  }
}

view Revision(review: Review, listed: List<Category>) {
  live number = review.summary.number
  live saved = SavedProposal {
    parts: review.summary.parts,
    reason: review.reason,
    revision: review.projected.revision,
  }

  fn send(seen: Seen<Basis>, parts: Parts, reason: Note) {
    await Server.proposals.revise(@number, seen, parts, reason)
    toasts.show("Sent to the program director.", kind: :success)
    router.push("/changes/{@number}")
  }

  if review.summary.status is :returned
      and review.events.last_where(it => it.step is :returned) is some(event) {
    <p class="alert warning written">"{event.name} returned it: {event.text else ""}"</p>
  }
  <Workbench
    listed={listed}
    saved={@saved}
    starts={review.projected.starts}
    may_send={true}
    on.send={await send(value.0, value.1, value.2)}
  />
}
