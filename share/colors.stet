// The colors that mark categories. Red and amber aren't among them, since they mark repeats.
pub table Color | css: Literal {
  violet        | "#7c5ce6"
  blue          | "#2f7de1"
  teal          | "#0f9aa0"
  green         | "#4c9a3f"
  pink          | "#d455a5"
  navy          | "#46569e"
  brown         | "#9a7553"
  slate         | "#73808f"
}
