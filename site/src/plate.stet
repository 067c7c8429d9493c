// A van's license plate, if it has one.
pub view Plate(text: Str) {
  if not text.is_blank() { <span class="plate">{text}</span> }
}
