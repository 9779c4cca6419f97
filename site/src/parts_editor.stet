// Chooses a proposal's categories, and shows the editor for one of them at a time.
import icons { Icon }
import widgets/menus
import widgets/tabs
import ../../share/change { Change }
import ../../share/parts { Part }
import ../../src/categories { Category }
import ./category_lines { CategoryLine, CategoryLines, Standing }
import ./change_editor { ChangeEditor, Typing }
import ./composing { with_change }
import ./tags { CategoryTag }
import ./trials { Trial }

// `trials` has one for each part, and `chosen` is the one that's being worked on.
pub view PartsEditor(
  listed: List<Category>,
  parts: List<Part>,
  trials: List<Trial>,
  chosen: Trial,
  is_locked: Bool,
  edit typing: Typing,
  on.choose: Text,
  on.update: List<Part>,
) {
  fn bring_in(id: Str) {
    on.update(with_change(parts, id, Change {}))
    on.choose(id)
  }

  <fieldset class="editor stack" aria-label="The change" disabled={is_locked}>
    <Lines
      trials={trials}
      on.leave_out={on.update(parts.filter(part => part.category_id != value))}
    />
    <div class="row categories">
      if trials.size > 1 {
        <tabs.Tabs
          id="editor"
          aria-label="Category to work on"
          items={trials.map(it => it.id)}
          selected={chosen.id}
          on.select={on.choose(value)}
        >
          view label(id) {
            if trials.first_where(it => it.id == id) is some(trial) {
              <CategoryTag label={trial.category.label}/>
            }
          }
        </tabs.Tabs>
      }
      <BringIn
        others={listed.filter(it => it.ends is none and not trials.any(trial => trial.id == it.id))}
        on.choose={bring_in(value)}
      />
    </div>
    <Panel has_tabs={trials.size > 1}>
      <ChangeEditor
        key={chosen.id}
        category={chosen.category}
        listed={listed}
        parts={parts}
        typing={edit @typing}
        on.update={on.update(value)}
      />
    </Panel>
  </fieldset>
}

view Panel(has_tabs: Bool, children: view()) {
  if has_tabs { <tabs.Panel id="editor">children()</tabs.Panel> } else { children() }
}

view Lines(trials: List<Trial>, on.leave_out: Text) {
  <CategoryLines>
    for trial in trials {
      label = trial.category.label
      <CategoryLine label={label} before={trial.category.rotation}>
        match trial.effect {
          :projected(after) => <Standing rotation={after}/>
          none => <span class="muted">"No change yet"</span>
          :unfit(_) => <span class="danger">
            if trial.category.ends is none { "Doesn't fit" } else { "Retired" }
          </span>
        }
        if trials.size > 1 {
          <button
            type="button"
            class="ghost icon small"
            aria-label="Leave out {label.name}"
            data-tip="Leave out {label.name}"
            on.click={on.leave_out(trial.id)}
          >
            <Icon name={icons.x}/>
          </button>
        }
      </CategoryLine>
    }
  </CategoryLines>
}

view BringIn(others: List<Category>, on.choose: Text) {
  if not others.is_empty() {
    <menus.Menu class="end">
      view label() { <Icon name={icons.plus}/>"Bring in a category" }
      for other in others {
        <menus.MenuItem aria-label="Bring in {other.label.name}" on.click={on.choose(other.id)}>
          <CategoryTag label={other.label}/>
        </menus.MenuItem>
      }
    </menus.Menu>
  }
}
