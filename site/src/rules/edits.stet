// Changes one request in a phrase's text, and leaves the rest just as it was typed.
import ./phrase { Written }
import ./spots { Position }

pub fn with_pin(text: Str, written: Written, pin: Position?) -> Text {
  (start, end) = phrase.span(text, written)
  name = phrase.cut_pin(text[start..end]).0
  word: Text = if pin is some(position) { "{name}@{position}" } else { name }
  "{text[..start]}{word}{text[end..]}"
}

// Asks for the smear between two notes that have a mark, or drops it if it's asked for.
pub fn with_smear_toggled(text: Str, from: Written, to: Written) -> Text {
  (start, end) = (phrase.span(text, from).1, phrase.span(text, to).0)
  between = text[start..end]
  changed = if from.asks_smear { between.replace("~", "") } else { "{between}~" }

  // The "~" may have been all that kept the two notes apart.
  "{text[..start]}{if changed.is_empty() { " " } else { changed }}{text[end..]}"
}
