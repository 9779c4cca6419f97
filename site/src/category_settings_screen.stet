// Where a director renames a category, moves its slots or retires it.
import calls
import drafts
import editing { Draft }
import router
import time { Date }
import widgets/dialog
import widgets/toasts
import ../../share/colors { Color }
import ../../share/handover
import ../../share/repeats
import ../../share/words { Note }
import ../../src/account
import ../../src/categories { Category }
import ../../src/setup
import ../../src/station
import ./comparison { Comparison }
import ./findings { WaiverField }
import ./layout { Field, Shell }
import ./slot_picker { SlotPicker, Ticks }
import ./tags { BackLink }
import ./wording { day_name }

view CategorySettings(id: Text) at "/categories/{id}/settings" in Shell {
  live category = await Server.categories.one(id)
  live listed = await Server.categories.list()
  live me = await Server.account.me()
  live about = await Server.station.about()
  live others = @listed.filter(other => other.id != id and other.ends is none)

  <title>"{@category.label.name} settings"</title>
  <header>
    <hgroup>
      <BackLink href="/categories/{id}">{@category.label.name}</BackLink>
      <h1>"{@category.label.name} settings"</h1>
    </hgroup>
  </header>
  if not @me.may.has(:run_station) {
    <p class="empty">"Only a program director can change a category's settings."</p>
  } else if @category.ends is not none {
    <p class="empty">"This category has been retired."</p>
  } else {
    <div class="sides">
      <LabelForm category={@category}/>
      <Retirement category={@category} ends={@about.next_start}/>
    </div>
    <SlotsForm key={id} category={@category} others={@others} starts={@about.next_start}/>
  }
}

view LabelForm(category: Category) {
  var draft = Draft.of(category.label)

  <form
    class="card wide-form"
    edits={edit @draft}
    key={category.id}
    on.submit={
      await Server.setup.relabel(category.id, form)
      toasts.show("The name and color are saved.", kind: :success)
    }
  >
    <div class="row">
      <Field label="Name" value={edit @draft.name} required/>
      <label>
        "Color"
        <select value={edit @draft.color}>
          for choice in Color.all { <option value={choice.name}>{choice.title}</option> }
        </select>
      </label>
      <button>"Save"</button>
    </div>
  </form>
}

view Retirement(category: Category, ends: Date) {
  live seen_version = calls.deciding_on(category.version)

  fn retire() {
    question = "Retire {category.label.name}?"
    detail = "Its songs won't play from {day_name(ends)}. You can bring it back while its name, slots and songs are free."
    if await dialog.confirm(question, detail, accept: "Retire it", is_destructive: true) {
      await Server.setup.retire(category.id, @seen_version.seen)
      router.push("/")
    }
  }

  <section class="card row retirement">
    <p class="muted">
      "Retiring a category takes it off the air and frees its slots. Its history stays."
    </p>
    <button class="danger" on.click={await retire()}>"Retire…"</button>
  </section>
}

// The draft is stored by these fields' names, so unsent slots are lost if those change.
data UnsentSlots { ticks: Ticks, waiver: Note? = none }

view SlotsForm(category: Category, others: List<Category>, starts: Date) {
  live saved = category.rotation.slots

  // allow(unchecked-edit): new slots are refused if the category has changed since it was seen.
  var draft =
    Draft.of(UnsentSlots { ticks: Ticks { hours: @saved.hours, minutes: @saved.minutes } })
  live ticks = @draft.ticks.value() else panic("it's only ever set to whole ticks")
  live projected = if @ticks.slots() is some(slots) and slots != @saved {
    some(handover.with_slots(category.rotation, slots, starts))
  } else {
    none
  }

  live seen_version = calls.deciding_on(category.version)

  fn save(unsent: UnsentSlots) {
    if unsent.ticks.problem(others) is some(problem) { fail calls.invalid(problem) }
    slots = unsent.ticks.slots() else return
    await Server.setup.move_slots(category.id, @seen_version.seen, slots, unsent.waiver)
    router.push("/categories/{category.id}")
  }

  <section class="card stack">
    <h2>"Slots"</h2>
    <SlotPicker others={others} ticks={@ticks} on.update={@draft.ticks.set(value)}/>
  </section>
  <form
    class.action-bar={@projected is not none}
    edits={edit @draft}
    key={category.id}
    on.submit={
      await save(form)
      form.reset()
    }
  >
    <drafts.Autosave name="slots"/>
    if @projected is some(after) {
      <div>
        if repeats.verdict_on(after) is :daily {
          <WaiverField value={edit @draft.waiver}/>
        } else {
          <p class="muted">"The new slots begin on {day_name(starts)}."</p>
        }
      </div>
      <button class="primary">"Change the slots"</button>
    }
  </form>
  if @projected is some(after) { <Comparison before={category.rotation} after={after}/> }
}
