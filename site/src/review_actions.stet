// What a director, and the person who proposed a change, can do with it.
import calls
import widgets/dialog
import widgets/toasts
import ../../share/repeats
import ../../share/words { Note }
import ../../src/decisions { Waiver }
import ../../src/proposals
import ../../src/reviews { Review, Sides }
import ../../src/setup { Label }
import ./findings { WaiverField }
import ./wording { day_name }

// This stays drawn while others change the proposal, so that it can stop a press that was meant for
// the projection that was there before.
pub view DecisionBar(review: Review) {
  live seen_projection = calls.deciding_on(review.projected)
  live seen_revision = calls.deciding_on(review.projected.revision)
  live may_approve = review.may.has(:approve)
    and review.outcome is :projection(_)
    and review.summary.taken.is_empty()
  live repeating = if @may_approve and review.outcome is :projection(shown) {
    shown.count(sides => repeats.verdict_on(sides.after) is :daily)
  } else {
    0
  }

  var is_returning = false

  fn approve(waivers: List<Waiver>) {
    await Server.decisions.approve(@seen_projection.seen, waivers)
    toasts.show("Approved. It goes on air on {day_name(review.projected.starts)}.", kind: :success)
  }

  fn send_back(note: Note) {
    await Server.decisions.send_back(review.summary.number, @seen_revision.seen, note)
    @is_returning = false
  }

  if review.may.has(:send_back) {
    // allow(unchecked-edit): the waivers start blank, and replace nothing.
    <form id="decision" class="action-bar" on.submit={await approve(form)}>
      <div>
        if @repeating > 0 and review.outcome is :projection(shown) {
          <WaiverFields shown={shown} labels={review.summary.labels}/>
        } else {
          <p class="muted">{prospect(review)}</p>
        }
      </div>
      <button type="button" on.click={@is_returning = true}>"Return…"</button>
      if @may_approve {
        <button class="primary">
          match @repeating {
            0 => "Approve"
            1 => "Approve with waiver"
            else => "Approve with waivers"
          }
        </button>
      }
    </form>
  }
  if @is_returning {
    <ReturnDialog
      author={review.summary.author}
      on.send={await send_back(value)}
      on.close={@is_returning = false}
    />
  }
}

// Every category has a row, since the waivers go with the parts in turn.
view WaiverFields(shown: List<Sides>, labels: Map<Text, Label>) {
  for i, sides in shown {
    if repeats.verdict_on(sides.after) is not :daily {
      <input type="hidden" name="waivers[{i}].text"/>
    } else if shown.size == 1 {
      <WaiverField name="waivers[{i}].text"/>
    } else {
      <label>
        "Your waiver for {labels[sides.category_id].name}"
        <textarea
          name="waivers[{i}].text"
          placeholder="Why are its daily repeats acceptable?"
          rows="1"
        ></textarea>
      </label>
    }
  }
}

fn prospect(review: Review) -> Text {
  match review.outcome {
    :needs_refresh(_) => "You can approve this once you've seen a fresh projection."
    :projection(_) if not review.may.has(:approve) => "You can't approve your own change."
    :projection(_) if review.summary.taken.is_empty() =>
      "If you approve, it goes on air at the start of {day_name(review.projected.starts)}."
    :projection(_) => "You can approve this once the songs that it adds are free."
    else => "This can't be approved as it is."
  }
}

view ReturnDialog(author: Str, on.send: Note, on.close) {
  fn send(note: Note) { await on.send(note) }

  <dialog.Dialog aria-label="Return this change" on.close={on.close()}>
    <form on.submit={await send(form)}>
      <h2>"Return this change"</h2>
      <label>
        "What should {author} do differently?"
        <textarea name="note" rows="3" required autofocus></textarea>
      </label>
      <footer>
        <button type="button" on.click={on.close()}>"Cancel"</button>
        <button class="primary">"Return it"</button>
      </footer>
    </form>
  </dialog.Dialog>
}

pub view AuthorButtons(review: Review) {
  live number = review.summary.number
  live seen_revision = calls.deciding_on(review.projected.revision)

  fn withdraw() {
    detail = "It can't be sent again, though you can propose another."
    if await dialog.confirm(
      "Withdraw this change?",
      detail,
      accept: "Withdraw it",
      is_destructive: true,
    ) {
      await Server.proposals.withdraw(@number, @seen_revision.seen)
    }
  }

  if review.may.has(:withdraw) { <button on.click={await withdraw()}>"Withdraw"</button> }
  if review.may.has(:revise) {
    <a
      class="button"
      class.primary={review.summary.status is :returned}
      href="/changes/{@number}/revise"
    >
      "Revise"
    </a>
  }
}
