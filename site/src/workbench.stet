// A proposal that's being put together: its categories' lines, the editor, and the projections.
import calls { Seen }
import drafts
import editing { Draft }
import icons { Icon }
import time { Date }
import widgets/menus
import widgets/tabs
import ../../share/change { Change }
import ../../share/parts {
  Effect, Part, Parts, additions_and_drops, double_addition, max_additions_and_drops, max_parts,
  retired_text,
}
import ../../share/rotation { max_songs }
import ../../share/words { Note }
import ../../src/categories { Category }
import ../../src/proposals { Basis }
import ./category_lines { CategoryLine, CategoryLines, Standing }
import ./change_editor { ChangeEditor, Typing }
import ./comparison { CategoryComparison }
import ./earlier_work { EarlierWork }
import ./edits { Edits }
import ./findings { Findings }
import ./composing { with_change }
import ./tags { CategoryTag }
import ./taken_songs { TakenSongs, holders_among }

// What a part would do to its category. It has no effect while it's empty.
data Trial { key id: Text, category: Category, effect: Effect? }

fn trial_of(part: Part, listed: [Category], starts: Date) -> Trial {
  id = part.category_id
  category = listed.first_where(it => it.id == id) else panic("a category is never removed")
  if part.change.is_empty() { return Trial { id, category, effect: none } }
  effect: Effect = if category.ends is none {
    part.effect_on(category.label.name, category.rotation, starts)
  } else {
    :unfit(retired_text(category.label.name))
  }

  Trial { id, category, effect }
}

// Says why a proposal with these parts can't be sent, if it can't.
fn problems_of(begun: [Part], trials: [Trial]) -> List<Text> {
  var problems =
    trials.filter_map(it => if it.effect is :unfit(problem) { copy problem } else { none })
  if problems.is_empty() and double_addition(begun) is some(problem) { problems.push(problem) }

  // The song comes last, since the words after it might be drawn backwards.
  for song in begun.flat_map(part => part.change.adds.filter(it => it.has_override())) {
    problems.push(
      "This song has a hidden character that sets the direction of its letters, so undo it and type it again: {song.label()}"
    )
  }

  if begun.size > max_parts {
    problems.push("A proposal can change up to {max_parts} categories.")
  }

  if additions_and_drops(begun) > max_additions_and_drops {
    problems.push(
      "A proposal can have up to {max_additions_and_drops.with_commas()} additions and drops. A move counts as two."
    )
  }

  problems
}

// A draft is stored by its fields' names, so unsent work is lost if those change.
data UnsentWork { edits: Edits = Edits {}, reason: Text }

// `listed` has every category. `revision` is the one that's being revised, or 0.
pub view Workbench(
  listed: List<Category>,
  starts: Date,
  may_send: Bool,
  first_parts: List<Part>,
  first_reason: Str = "",
  revision: Int = 0,
  on.send: (Seen<Basis>, Parts, Note),
) {
  // allow(unchecked-edit): a revision is refused if the proposal has changed since it was seen.
  var draft = Draft.of(UnsentWork { reason: first_reason })
  var chosen_id = ""
  var typing = Typing {}  // It's kept here, so that it outlasts a turn to another category.
  var was_stopped = false
  var is_sending = false
  live merged = (@draft.edits.value() else panic("a part is only ever set whole")).over(first_parts)
  live parts = @merged.parts
  live trials = @parts.map(part => trial_of(part, listed, starts))
  live chosen = @trials.first_where(it => it.id == @chosen_id) else @trials[0]
  live holders = holders_among(listed)

  // A category that has been brought in, but not changed, isn't sent.
  live begun = @parts.filter(part => not part.change.is_empty())
  live changed = @trials.filter(it => it.effect is not none)
  live problems = problems_of(@begun, @trials)
  live decision =
    calls.deciding_on(Basis { versions: @changed.map(it => it.category.version), revision })

  // The reminder is only for the song that stopped Send.
  task forget_reminder {
    run while not @typing.shows()

    @was_stopped = false
  }

  fn update(edited: [Part]) { @draft.edits.set(Edits.between(first_parts, edited)) }

  fn take_over(earlier: [Part], reason: Str) {
    update(Edits.between(first_parts, earlier).over(@parts).parts)
    if reason != first_reason { @draft.reason.set(reason) }
  }

  fn bring_in(id: Str) {
    update(with_change(@parts, id, Change {}))
    @chosen_id = id
  }

  fn send(unsent: UnsentWork) {
    reason = Note.of(unsent.reason) else fail calls.invalid("Say why, in up to 2,000 characters.")
    sent = Parts.of(@begun) else fail calls.invalid("Add or drop at least one song.")
    @is_sending = true
    await on.send((@decision.seen, sent, reason)) catch error {
      @is_sending = false
      fail error
    }

    @is_sending = false
  }

  // Anything that was entered on the way would be lost when the reply came.
  <fieldset class="editor stack" aria-label="The change" disabled={@is_sending}>
    <Lines
      trials={@trials}
      on.leave_out={update(@parts.filter(part => part.category_id != value))}
    />
    <div class="row categories">
      if @trials.size > 1 {
        <tabs.Tabs
          id="editor"
          aria-label="Category to work on"
          items={@trials.map(it => it.id)}
          selected={@chosen.id}
          on.select={@chosen_id = value}
        >
          view label(id) {
            if @trials.first_where(it => it.id == id) is some(trial) {
              <CategoryTag label={trial.category.label}/>
            }
          }
        </tabs.Tabs>
      }
      <BringIn
        others={listed.filter(
          it => it.ends is none and not @trials.any(trial => trial.id == it.id)
        )}
        on.choose={bring_in(value)}
      />
    </div>
    <Panel has_tabs={@trials.size > 1}>
      <ChangeEditor
        key={@chosen.id}
        category={@chosen.category}
        listed={listed}
        parts={@parts}
        typing={edit @typing}
        on.update={update(value)}
      />
    </Panel>
  </fieldset>
  if @merged.is_cut {
    <p class="alert warning" role="status">
      "With the revision from your other device, a category would have over {max_songs} additions or drops, so the earliest are left out here."
    </p>
  }
  for problem in @problems { <p class="alert danger" role="status">{problem}</p> }
  if @problems.is_empty() { <TakenSongs taken={@holders.holding_up(@begun)}/> }
  if drafts.exists("change") {
    <EarlierWork
      first_parts={first_parts}
      first_reason={first_reason}
      on.find={take_over(value.0, value.1)}
    />
  }
  if @was_stopped {
    <p class="alert danger" role="alert">
      "Press Add to add the song that you've typed, or clear its title and artist."
    </p>
  }
  <form
    class.action-bar={may_send}
    edits={edit @draft}
    key={1}
    on.submit={
      @was_stopped = @typing.shows()
      if not @was_stopped {
        await send(form)
        form.reset()
      }
    }
  >
    <drafts.Autosave name="edits"/>
    if may_send {
      <div>
        <textarea
          aria-label="Why this change?"
          placeholder="Why this change?"
          rows="1"
          value={edit @draft.reason}
          required
        ></textarea>
      </div>
      <button
        class="primary"
        disabled={(@begun.is_empty() and not @typing.shows()) or not @problems.is_empty()}
      >
        "Send to the director"
      </button>
    }
  </form>
  if @begun.is_empty() {
    <Findings slots={@chosen.category.rotation.slots} size={@chosen.category.rotation.songs.size}/>
    <p class="empty">"Add or drop a song, and the next two weeks are charted here."</p>
  }
  for trial in @trials {
    if trial.effect is :projected(after) {
      <CategoryComparison
        label={if @trials.size > 1 { trial.category.label } else { none }}
        before={trial.category.rotation}
        after={after}
      />
    }
  }
}

view Panel(has_tabs: Bool, children: view()) {
  if has_tabs { <tabs.Panel id="editor">children()</tabs.Panel> } else { children() }
}

view Lines(trials: List<Trial>, on.leave_out: Text) {
  <CategoryLines>
    for trial in trials {
      label = trial.category.label
      <CategoryLine label={label} before={trial.category.rotation}>
        match trial.effect {
          :projected(after) => <Standing rotation={after}/>
          none => <span class="muted">"No change yet"</span>
          :unfit(_) => <span class="danger">
            if trial.category.ends is none { "Doesn't fit" } else { "Retired" }
          </span>
        }
        if trials.size > 1 {
          <button
            type="button"
            class="ghost icon small"
            aria-label="Leave out {label.name}"
            data-tip="Leave out {label.name}"
            on.click={on.leave_out(trial.id)}
          >
            <Icon name={icons.x}/>
          </button>
        }
      </CategoryLine>
    }
  </CategoryLines>
}

view BringIn(others: List<Category>, on.choose: Text) {
  if not others.is_empty() {
    <menus.Menu class="end">
      view label() { <Icon name={icons.plus}/>"Bring in a category" }
      for other in others {
        <menus.MenuItem aria-label="Bring in {other.label.name}" on.click={on.choose(other.id)}>
          <CategoryTag label={other.label}/>
        </menus.MenuItem>
      }
    </menus.Menu>
  }
}
