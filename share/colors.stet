// The colors that mark categories. Red and amber aren't among them, since they mark repeats.
pub table Color | title: Str | css: Literal {
  violet        | "Violet"   | "#7c5ce6"
  blue          | "Blue"     | "#2f7de1"
  teal          | "Teal"     | "#0f9aa0"
  green         | "Green"    | "#4c9a3f"
  pink          | "Pink"     | "#d455a5"
  navy          | "Navy"     | "#46569e"
  brown         | "Brown"    | "#9a7553"
  slate         | "Slate"    | "#73808f"
}
