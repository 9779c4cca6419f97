// The kinds of text that people type. A form shows the message that follows each `where`.
import unicode

pub type Name = Text where fits(it, 40), "Enter a name of up to 40 characters."
pub type Note = Text where fits(it, 2_000), "Write a few words, in up to 2,000 characters."

// Saved rows are read with this, so it can't be made stricter. New text also has to be legible.
pub fn fits(text: Str, limit: Int) -> Bool {
  not unicode.trim(text).is_empty() and text.char_count() <= limit
}

// Whether a reader would see anything at all.
pub fn is_legible(text: Str) -> Bool { text.chars.list().any(char => shows(char)) }

// Unicode counts the braille cell with no dots as a symbol.
fn shows(char: Char) -> Bool {
  unicode.is_printable(char)
    and not unicode.is_default_ignorable(char)
    and char is not ' ' | '\u{2800}'
}

// These two set the direction of the letters after them, so "eeD" can be drawn as "Dee".
pub fn has_override(text: Str) -> Bool { text.contains("\u{202d}") or text.contains("\u{202e}") }

// Texts that differ only in capitals, or in what doesn't show, have the same key. Turkish pairs I
// with ı and İ with i, so all four count as one letter.
pub fn key(text: Str) -> Text {
  var seen = ""
  for char in text.chars {
    if shows(char) { seen.push_char(char) }
  }

  lower = unicode.name_key(seen)
  if not lower.contains("ı") and not lower.contains("\u{307}") { return lower }
  unicode.name_key(without_dots(unicode.nfd(lower)))
}

// In NFD, the dot of an İ is a mark of its own, and may come after other marks.
fn without_dots(lower: Str) -> Text {
  var plain = "", is_on_i = false
  for char in lower.chars {
    if unicode.mark_category(char) is none { is_on_i = char is 'i' | 'ı' }
    if is_on_i and char is '\u{307}' { continue }
    plain.push_char(if char is 'ı' { 'i' } else { char })
  }

  plain
}

expect is_legible(each("!!!", "÷", "👍", "歌", "\u{200b}a"))
expect fits("Gold", 4) and not fits("Golds", 4)
expect not fits(each("", " \n", "\u{a0}"), 4)
