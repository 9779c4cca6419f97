// A line for each category in a proposal, with its size and verdict before and after.
import icons { Icon }
import ../../share/repeats
import ../../share/rotation { Rotation }
import ../../src/setup { Label }
import ./findings { VerdictBadge }
import ./tags { CategoryTag }
import ./wording { songs_text }

pub view CategoryLines(children: view()) {
  <section class="card category-lines" aria-label="Categories, before and after">
    <ul class="list">children()</ul>
  </section>
}

// `children` says what becomes of the category.
pub view CategoryLine(label: Label, before: Rotation, children: view()) {
  <li>
    <strong><CategoryTag label={label}/></strong>
    " "
    <Standing rotation={before}/>
    <Icon name={icons.arrow_right}/>
    <span class="sr-only">" becomes "</span>
    children()
  </li>
}

pub view Standing(rotation: Rotation) {
  <span class="standing">
    <span>{songs_text(rotation.songs.size)}</span>
    " "
    <VerdictBadge verdict={repeats.verdict_on(rotation)}/>
  </span>
}
