// The kinds of text that people type. A form shows the message that follows each `where`.
import unicode

pub type Name = Text where fits(it, 40), "Enter a name of up to 40 characters."
pub type Note = Text where fits(it, 2_000), "Write a few words, in up to 2,000 characters."

// Whether there's something to read, and not too much of it.
pub fn fits(text: Str, limit: Int) -> Bool {
  not unicode.trim(text).is_empty() and text.char_count() <= limit
}

expect fits("Gold", 4) and not fits("Golds", 4)
expect not fits(each("", " \n", "\u{a0}"), 4)
