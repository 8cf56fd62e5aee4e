// Turns a line that wasn't understood into text that's safe to send back. A slip such as
// `kye KEY` puts a key in such a line, so whatever has a key's shape is hidden. This never sees the
// real key or secret, since hiding only those would tell a tester whether a guess was right.

const max_shown = 60
const key_size = 16  // in hex digits, of which the secret has twice as many

pub fn shown(line: [u8]) -> Text {
  var text = "", is_after_gap = false
  for byte in hide_groups(hide_runs(line)) {
    if byte is ' ' | '\t' | '\r' {
      is_after_gap = true
      continue
    }

    if is_after_gap and not text.is_empty() { text.push(' ') }
    is_after_gap = false
    text.push(if 32 <= byte <= 126 { byte } else { '?' })
  }

  if text.size > max_shown { "{text.first_bytes(max_shown)}..." } else { text }
}

const hex_digits = ascii_set("0123456789abcdefABCDEF")

// Hides each run of hex digits that's long enough to hold a key, even inside a longer word.
fn hide_runs(line: [u8]) -> List<u8> {
  var hidden = copy line, run_size = 0
  for at, byte in line {
    run_size = if hex_digits.has(byte) { run_size + 1 } else { 0 }
    if run_size >= key_size { hidden[at + 1 - key_size..at + 1].fill('*') }
  }

  hidden
}

const word_bytes = ascii_set_where(byte => byte.is_letter() or byte.is_digit() or byte == '*')

// Hides a key that's split into groups, as in `418B A880 C5AD EBF5`. A group is a whole word, so
// the "ead" of "read" isn't one. Digits that are already hidden count, as they may be part of a
// secret.
fn hide_groups(take line: List<u8>) -> List<u8> {
  var at = 0, hide_from = 0, digit_count = 0
  while at < line.size {
    if not word_bytes.has(line[at]) {
      at += 1
      continue
    }

    end = line.skip(at, word_bytes)
    word = line[at..end]
    digits = word.strip_prefix("0x") else word
    is_group = digits.all(byte => hex_digits.has(byte) or byte == '*')
    digit_count = if is_group { digit_count + digits.size } else { 0 }
    if digit_count >= key_size {
      for edit byte in line[hide_from..end] {
        if hex_digits.has(byte) { byte = '*' }
      }
    }

    if not is_group or digit_count >= key_size { hide_from = end }
    at = end
  }

  line
}
