// The small marks that name a category, wherever it's mentioned.
import ../../src/setup { Label }

pub view CategoryTag(label: Label) {
  <span class="category-tag"><i style.background-color={label.color.css}></i>{label.name}</span>
}
