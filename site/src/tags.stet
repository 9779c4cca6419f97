// Small labels and links that several screens use.
import icons { Icon }
import ../../src/setup { Label }
import ../../src/state { Status }

pub view CategoryTag(label: Label) {
  <span class="category-tag"><i style.background-color={label.color.css}></i>{label.name}</span>
}

pub view CategoryTags(labels: Map<Text, Label>) {
  <span class="category-tags">
    for id, label in labels key id { <CategoryTag label={label}/> " " }
  </span>
}

pub fn categories_text(labels: Map<Text, Label>) -> Text {
  if labels.values() is [only] { only.name } else { "{labels.size} categories" }
}

pub table status_text(status: Status) -> Str {
  :waiting   => "Waiting"
  :returned  => "Returned"
  :approved  => "Approved"
  :withdrawn => "Withdrawn"
}

table status_tone(status: Status) -> Literal {
  :waiting   => "primary"
  :returned  => "warning"
  :approved  => "success"
  :withdrawn => "muted"
}

pub view StatusBadge(status: Status) {
  <span class="status {status_tone(status)}">{status_text(status)}</span>
}

pub view BackLink(children: view(), ...a) {
  <a class="back-link" ...><Icon name={icons.chevron_left}/>children()</a>
}
