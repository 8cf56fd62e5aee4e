// Turns a line that wasn't understood into text that's safe to send back. A mistake such as
// `kye KEY` puts a key in such a line, so a stretch with enough hex digits for one has them
// hidden. A key that's spelled any other way is shown. This never sees the real key or secret,
// since hiding only those would tell a tester whether a guess was right.

// The claims and spec functions below write out 14 and 63 (60 and three dots) on purpose, and have
// their own tests of a byte. So they can't share a mistake with the code's constants and sets.

const max_shown = 60

// A key has 16 hex digits, but a couple may be left out, as leading zeros often are.
const min_key_digits = 14

pub spec fn is_printable(text: [u8]) -> Bool {
  every byte in text { 32 <= byte <= 126 }
}

pub fn shown(line: [u8]) -> Text {
  // A line with too few digits for a key loses none of them, whatever else it has.
  claim if line.count(is_hex) < 14 { result == tidy(line) }

  tidy(hide_keys(line))
}

// Closes up the gaps, marks the bytes that aren't printable, and cuts what's left if it's long.
fn tidy(line: [u8]) -> Text {
  claim is_printable(result.bytes) and result.size <= 63

  var text = "", is_after_gap = false
  for byte in line {
    if byte is ' ' | '\t' | '\r' {
      is_after_gap = true
      continue
    }

    if is_after_gap and not text.is_empty() { text.push(' ') }
    is_after_gap = false
    text.push(if 32 <= byte <= 126 { byte } else { '?' })
  }

  if text.size > max_shown { "{text.first_bytes(max_shown)}..." } else { text }
}

const hex_digits = ascii_set("0123456789abcdefABCDEF")
const other_letters = ascii_set_where(byte => byte.is_letter() and not hex_digits.has(byte))

// Splits the line into stretches, and hides the hex digits of each one that has enough for a key.
fn hide_keys(line: [u8]) -> List<u8> {
  claim result.size == line.size
  claim every at in 0..line.size {
    result[at] == if is_key_digit(line, at) { '*' } else { line[at] }
  }

  var hidden = copy line, start = 0
  while start < line.size {
    invariant start == 0 or start == line.size or is_break(line, start)
    invariant every at in 0..line.size {
      hidden[at] == if at < start and is_key_digit(line, at) { '*' } else { line[at] }
    }

    end = stretch_end(line, start)
    proof stretch_decides(line, start, end)
    proof count_same(line[start..end], is_hex, byte => hex_digits.has(byte))
    if line[start..end].count(byte => hex_digits.has(byte)) >= min_key_digits {
      for at in start..end {
        if hex_digits.has(line[at]) { hidden[at] = '*' }
      }
    }

    start = end
  }

  hidden
}

// A stretch ends between two letters that aren't hex digits. Most words have such a pair, and the
// marks among a key's digits, such as `0x`, `\x` and `h`, don't.
fn stretch_end(line: [u8], start: Size) -> Size {
  claim if start < line.size { start < result <= line.size }
  claim result == line.size or is_break(line, result)
  claim every at in start + 1..result { not is_break(line, at) }

  for at in start + 1..line.size {
    if other_letters.has(line[at - 1]) and other_letters.has(line[at]) { return at }
  }

  line.size
}

spec fn is_hex(byte: u8) -> Bool { byte is '0'..='9' | 'a'..='f' | 'A'..='F' }
spec fn is_other_letter(byte: u8) -> Bool { byte is 'g'..='z' | 'G'..='Z' }

spec fn is_break(line: [u8], at: Int) -> Bool {
  0 < at < line.size and is_other_letter(line[at - 1]) and is_other_letter(line[at])
}

// Whether `line[start..end]` may spell a key or the secret. It has all but two of a key's digits,
// or more, with spaces, punctuation and lone letters anywhere among them.
spec fn may_spell_key(line: [u8], start: Int, end: Int) -> Bool {
  0 <= start <= end <= line.size
    and line[start..end].count(is_hex) >= 14
    and every at in start + 1..end { not is_break(line, at) }
}

spec fn is_key_digit(line: [u8], at: Int) -> Bool {
  0 <= at < line.size and is_hex(line[at]) and any start in 0..=at {
    any end in at + 1..=line.size { may_spell_key(line, start, end) }
  }
}

// Whether two lines are the same, except for the digits of a key or the secret at `start..end`.
pub spec fn differ_only_in_key(line: [u8], other: [u8], start: Size, end: Size) -> Bool {
  may_spell_key(line, start, end) and other.size == line.size and every at in 0..line.size {
    line[at] == other[at] or (start <= at < end and is_hex(line[at]) and is_hex(other[at]))
  }
}

// No spelling of a key crosses a break, so counting a stretch's digits finds every one.
proof fn stretch_decides(line: [u8], start: Int, end: Int) {
  require 0 <= start < end <= line.size
  require start == 0 or is_break(line, start), end == line.size or is_break(line, end)
  require every at in start + 1..end { not is_break(line, at) }

  claim every at in start..end {
    is_key_digit(line, at) == (is_hex(line[at]) and line[start..end].count(is_hex) >= 14)
  }

  prove may_spell_key(line, start, end) == (line[start..end].count(is_hex) >= 14)
}

// Changing a key's digits moves no stretch and changes no count, so the same places are hidden.
pub proof fn key_is_not_shown(line: [u8], other: [u8], start: Size, end: Size) {
  require differ_only_in_key(line, other, start, end)

  claim hide_keys(line) == hide_keys(other)

  prove every from: Int, to: Int {
    may_spell_key(line, from, to) == may_spell_key(other, from, to)
  }
}
