// Helps to word the failures.

// Shows bytes in a message, with any that aren't plain ASCII in hex, as in <0a>. So that different
// bytes are never shown alike, a `<` is in hex too where the text itself looks like that.
pub fn quoted(bytes: [u8]) -> Text {
  var shown = "`"
  for at, byte in bytes {
    is_clear = byte is ' '..='~' and not starts_like_hex(bytes[at..])
    shown.add(if is_clear { "{Char(byte)}" } else { "<{Int(byte).hex(2)}>" })
  }

  shown + "`"
}

fn starts_like_hex(text: [u8]) -> Bool {
  text is ['<', _, _, '>', ..] and text[1..3].all(digit => digit.to_digit(16) is not none)
}
