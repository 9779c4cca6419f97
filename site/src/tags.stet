// Small labels and links that several screens use.
import icons { Icon }
import ../../src/setup { Label }

pub view CategoryTag(label: Label) {
  <span class="category-tag"><i style.background-color={label.color.css}></i>{label.name}</span>
}

pub view BackLink(children: view(), ...a) {
  <a class="back-link" ...><Icon name={icons.chevron_left}/>children()</a>
}
