// Turns a line that wasn't understood into text that's safe to send back.

const max_shown = 60

pub fn shown(line: [u8]) -> Text {
  var text = "", is_after_gap = false
  for byte in line {
    if byte is ' ' | '\t' | '\r' {
      is_after_gap = true
      continue
    }

    if is_after_gap and not text.is_empty() { text.push(' ') }
    is_after_gap = false
    text.push(if 32 <= byte <= 126 { byte } else { '?' })
  }

  if text.size > max_shown { "{text.first_bytes(max_shown)}..." } else { text }
}
