// Replaces with # the parts of a message that are likely to vary between reports of one error.

// Also puts one space between words, and none around them.
pub fn masked_message(message: Str) -> Text {
  var kept = ""
  for word in message.words() {
    if not kept.is_empty() { kept.push(' ') }

    // In JSON, or a language that has no spaces, one word can be the whole message.
    if word.contains(`":`) or not word.is_ascii() {
      kept.add(masked_by_piece(word))
    } else {
      kept.add(masked(word))
    }
  }

  kept
}

// Cuts the word at its double quotes and its characters outside ASCII, which are all kept.
fn masked_by_piece(word: Str) -> Text {
  var kept = "", piece = ""
  for char in word.chars {
    if char == '"' or char.utf8_size() > 1 {
      kept.add(masked(piece))
      kept.push_char(char)
      piece.clear()
    } else {
      piece.push_char(char)
    }
  }

  kept + masked(piece)
}

// Text that has a digit is likely to be a resource's name, a count or a time.
fn masked(text: Str) -> Str {
  if text.bytes.any(byte => byte.is_digit()) { "#" } else { text }
}
