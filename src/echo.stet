// Turns a line that wasn't understood into text that's safe to send back. A slip such as
// `kye KEY` puts a key in such a line, so whatever has a key's shape is hidden. This never sees the
// real key or secret, since hiding only those would tell a tester whether a guess was right.

const max_shown = 60
const key_size = 16  // in hex digits, of which the secret has twice as many

pub spec fn is_printable(text: [u8]) -> Bool {
  every byte in text { 32 <= byte <= 126 }
}

pub fn shown(line: [u8]) -> Text {
  // A line with too few digits for a key loses none of them, whatever else it has.
  claim if line.count(is_hex) < 14 { result == tidy(line) }

  tidy(hide_groups(hide_runs(line)))
}

// Closes up the gaps, marks the bytes that aren't printable, and cuts what's left if it's long.
fn tidy(line: [u8]) -> Text {
  claim is_printable(result.bytes) and result.size <= 63

  var text = "", is_after_gap = false
  for byte in line {
    if byte is ' ' | '\t' | '\r' {
      is_after_gap = true
      continue
    }

    if is_after_gap and not text.is_empty() { text.push(' ') }
    is_after_gap = false
    text.push(if 32 <= byte <= 126 { byte } else { '?' })
  }

  if text.size > max_shown { "{text.first_bytes(max_shown)}..." } else { text }
}

const hex_digits = ascii_set("0123456789abcdefABCDEF")

spec fn is_hex(byte: u8) -> Bool { byte is '0'..='9' | 'a'..='f' | 'A'..='F' }

// Whether the 16 bytes before `end` are all hex digits.
spec fn has_key_before(line: [u8], end: Int) -> Bool {
  16 <= end <= line.size and every at in end - 16..end { is_hex(line[at]) }
}

// Whether the byte at `at` is one of 16 hex digits in a row, among the line's first `size` bytes.
spec fn is_in_key(line: [u8], size: Int, at: Int) -> Bool {
  any end in at + 1..at + 17 { end <= size and has_key_before(line, end) }
}

// Hides each run of hex digits that's long enough to hold a key, even inside a longer word.
fn hide_runs(line: [u8]) -> List<u8> {
  claim result.size == line.size
  claim every at in 0..line.size {
    result[at] == if is_in_key(line, line.size, at) { '*' } else { line[at] }
  }

  var hidden = copy line, run_size = 0
  for at, byte in line {
    invariant hidden.size == line.size and 0 <= run_size <= at
    invariant every i in at - run_size..at { is_hex(line[i]) }
    invariant run_size == at or not is_hex(line[at - run_size - 1])
    invariant every i in 0..line.size {
      hidden[i] == if is_in_key(line, at, i) { '*' } else { line[i] }
    }

    run_size = if hex_digits.has(byte) { run_size + 1 } else { 0 }
    if run_size >= key_size { hidden[at + 1 - key_size..at + 1].fill('*') }
  }

  hidden
}

const word_bytes = ascii_set_where(byte => byte.is_letter() or byte.is_digit() or byte == '*')

// Hides a key that's split into groups, as in `418B A880 C5AD EBF5`. A group is a whole word, so
// the "ead" of "read" isn't one. Hidden digits count too, since they may be part of the secret.
fn hide_groups(take line: List<u8>) -> List<u8> {
  var at = 0, hide_from = 0, digit_count = 0
  while at < line.size {
    if not word_bytes.has(line[at]) {
      at += 1
      continue
    }

    end = line.skip(at, word_bytes)
    word = line[at..end]
    digits = word.strip_prefix("0x") else word
    is_group = digits.all(byte => hex_digits.has(byte) or byte == '*')
    digit_count = if is_group { digit_count + digits.size } else { 0 }
    if digit_count >= key_size {
      for edit byte in line[hide_from..end] {
        if hex_digits.has(byte) { byte = '*' }
      }
    }

    if not is_group or digit_count >= key_size { hide_from = end }
    at = end
  }

  line
}

spec fn is_other_letter(byte: u8) -> Bool { byte is 'g'..='z' | 'G'..='Z' }

// Whether `line[start..end]` may spell a key or the secret. It has all but two of a key's digits,
// or more, with spaces, punctuation and lone letters anywhere among them.
spec fn may_spell_key(line: [u8], start: Int, end: Int) -> Bool {
  0 <= start <= end <= line.size
    and line[start..end].count(is_hex) >= 14
    and every at in start + 1..end {
      not (is_other_letter(line[at - 1]) and is_other_letter(line[at]))
    }
}

// Whether two lines are the same, except for the digits of a key or the secret at `start..end`.
pub spec fn differ_only_in_key(line: [u8], other: [u8], start: Size, end: Size) -> Bool {
  may_spell_key(line, start, end) and other.size == line.size and every at in 0..line.size {
    line[at] == other[at] or (start <= at < end and is_hex(line[at]) and is_hex(other[at]))
  }
}
