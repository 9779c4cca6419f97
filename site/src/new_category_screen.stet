// Where a director sets up a category, and sees its first two weeks before saving it.
import calls
import drafts
import editing { Draft }
import router
import time { Date }
import ../../share/colors { Color }
import ../../share/repeats
import ../../share/rotation { Rotation }
import ../../share/words { Name, Note }
import ../../src/account
import ../../src/categories { Category }
import ../../src/setup { Label }
import ../../src/station
import ./findings { Findings, WaiverField }
import ./layout { Field, Shell }
import ./outlook { Outlook }
import ./projection { Projection }
import ./slot_picker { SlotPicker, Ticks }
import ./song_lines
import ./tags { BackLink }
import ./wording { day_name }

view NewCategoryScreen() at "/new-category" in Shell {
  live me = await Server.account.me()
  live about = await Server.station.about()
  live listed = await Server.categories.list()

  <title>"New category"</title>
  <header><hgroup><BackLink href="/">"Overview"</BackLink><h1>"New category"</h1></hgroup></header>
  if @me.may.has(:run_station) {
    <NewCategoryForm others={@listed.filter(it => it.ends is none)} starts={@about.next_start}/>
  } else {
    <p class="empty">"Only a program director can set up a category."</p>
  }
}

data Plan {
  name: Text = "",
  color: Color,
  lines: Text = "",
  ticks: Ticks = Ticks {},
  waiver: Note? = none,
}

view NewCategoryForm(others: List<Category>, starts: Date) {
  live free_color =
    Color.all.first_where(it => others.all(other => other.label.color != it)) else Color.slate

  // allow(unchecked-edit): this only adds a category.
  var draft = Draft.of(Plan { color: @free_color })
  live ticks = @draft.ticks.value() else panic("it's only ever set to whole ticks")
  live lines = Text(@draft.lines.text())
  live reading = song_lines.read(@lines)
  live rotation = if @reading is :order(songs) and @ticks.slots() is some(slots) {
    some(Rotation { slots, songs, starts })
  } else {
    none
  }

  fn save(plan: Plan) {
    label = Label {
      name: Name.of(plan.name.trim())
        else fail calls.invalid("Enter a name of up to 40 characters."),
      color: plan.color,
    }

    if @ticks.problem(others) is some(problem) { fail calls.invalid(problem) }
    if @reading is :mistake(mistake) { fail calls.invalid(mistake) }
    planned = copy (@rotation else return)
    id = await Server.setup.add(label, planned.slots, planned.songs, plan.waiver)
    router.push("/categories/{id}")
  }

  <div class="sides">
    <section class="card stack">
      <Field label="Name" value={edit @draft.name} placeholder="Power, Gold, New Music…"/>
      <label>
        "Color"
        <select value={edit @draft.color}>
          for choice in Color.all { <option value={choice.name}>{choice.title}</option> }
        </select>
      </label>
    </section>
    <section class="card stack">
      <label>
        "Songs, in order"
        <textarea
          class="song-lines"
          rows="4"
          value={edit @draft.lines}
          placeholder="Artist - Title"
        ></textarea>
      </label>
      if @reading is :mistake(mistake) and not @lines.is_blank() {
        <small class="danger">{mistake}</small>
      } else {
        <small class="muted">
          "Write Artist - Title on each line, or paste those two columns from a spreadsheet."
        </small>
      }
    </section>
  </div>
  <section class="card stack">
    <h2>"Slots"</h2>
    <SlotPicker others={others} ticks={@ticks} on.update={@draft.ticks.set(value)}/>
  </section>
  if @rotation is some(planned) {
    <Findings slots={planned.slots} size={planned.songs.size}/>
  }
  <form
    class="action-bar"
    edits={edit @draft}
    key={1}
    on.submit={
      await save(form)
      form.reset()
    }
  >
    <drafts.Autosave name="category"/>
    <div>
      if @rotation is some(planned) and repeats.verdict_on(planned) is :daily {
        <WaiverField value={edit @draft.waiver}/>
      } else {
        <p class="muted">
          "It goes on air at the start of {day_name(starts)}. After this, its songs change only by proposal."
        </p>
      }
    </div>
    <button class="primary">"Set it up"</button>
  </form>
  if @rotation is some(planned) { <Outlook projection={Projection(planned, starts)}/> }
}
