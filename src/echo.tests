import codec

expect shown("  Stage\t fuel-trim   1.5\r") == "Stage fuel-trim 1.5"
expect shown("a\rb \r\t c") == "a b c"

test "each byte that isn't printable or a gap becomes one question mark" {
  expect shown([0, 31, 32, 33, 126, 127, 128, 255]) == "?? !~???"
  expect shown("5 €") == "5 ???"

  // A vertical tab and a form feed aren't among the gaps, even at either end.
  expect shown([12, 'a', 11, ' ', 12]) == "?a? ?"
}

test "a line is cut to 60 characters after its gaps are closed up" {
  start = "x".repeat(58)
  expect shown("  {start} \t y \r") == "{start} y"
  expect shown("{start} \t yz") == "{start} y..."
  expect shown("{start}x  y") == "{start}x ..."
  expect shown("{start}€") == "{start}??..."
}

const key = "418BA880c5adebf5"
const stars = "****************"

test "a stretch with 14 or more hex digits has them all hidden, and nothing else is" {
  (digits, hidden) = each((key, stars), (key.repeat(2), stars.repeat(2)))  // a key, or the secret
  (line, expected) = each(
    // The letters a to f are digits too, as far as the nearest two other letters.
    ("{digits}", "{hidden}"),
    ("kye {digits}", "ky* {hidden}"),
    ("read {digits} now", "r*** {hidden} now"),
    ("key{digits}", "k*y{hidden}"),
    ("x{digits}z!", "x{hidden}z!"),
    ("fan-start {digits} write 900", "fan-start {hidden} write 900"),
    // Gaps, punctuation, odd bytes and lone letters don't end a stretch.
    ("key 418B A880\t C5AD EBF5 now", "k*y **** **** **** **** now"),
    ("{key}0123 456789abcdef", "{stars}**** ************"),
    ("41:8b:a8:80:c5:ad:eb:f5", "**:**:**:**:**:**:**:**"),
    (
      `["41", "8b", "a8", "80", "c5", "ad", "eb", "f5"]`,
      `["**", "**", "**", "**", "**", "**", "**", "**"]`,
    ),
    ("read 4€18BA880C5ADEBF5", "r*** *???***************"),
    ("418BA880xC5ADEBF5", "********x********"),
    ("key 0x418BA880, 0xC5ADEBF5", "k*y *x********, *x********"),
    // A key may lack a digit or two, and a long number looks just like one.
    ("read 418BA880C5ADEBF", "r*** ***************"),
    ("key 418B A880 C5AD EBF", "k*y **** **** **** ***"),
    ("0x418BA880C5ADEBF", "*x***************"),
    ("1:75:f9:2c:9:d4:6e:b3", "*:**:**:**:*:**:**:**"),
    ("write idle-speed 1234567890123.45", "write idle-sp*** *************.**"),
  )
  expect shown(line) == expected
}

test "a stretch with fewer than 14 hex digits is shown" {
  line = each(
    "418BA880C5ADE",
    "write idle-speed 1000.000000",
    "stage idle-speed 1000 rev-limit 7000 fan-start 100",
  )
  expect shown(line) == line
}

// README.md warns of this limit.
test "a whole key is shown if a word splits it into two short stretches" {
  expect shown("418BA880 or C5ADEBF5") == "418BA880 or C5ADEBF5"
}

test "the cut doesn't show the start of a key" {
  start = "x".repeat(44)
  expect shown("{start} {key}") == "{start} {stars[..15]}..."
  expect shown("{start} 418B A880 C5AD EBF5") == "{start} **** **** **** ..."
  expect shown("{start}{start} {key}") == "{"x".repeat(60)}..."
}

table Marking | prefix: Str | suffix: Str {
  plain       | ""          | ""
  c           | "0x"        | ""
  upper_c     | "0X"        | ""
  unsigned    | "0x"        | "U"
  escaped     | `\x`        | ""
  assembler   | ""          | "h"
}

type GroupSize = Int where 1 <= it <= 32
type Missing = Int where 0 <= it <= 2

// One of the ways to type a key that README.md lists.
data Spelling {
  marking: Marking,
  group_size: GroupSize,
  separator: List<u8>,  // without its letters and digits
  is_upper_case: Bool,
  missing_digits: Missing,
}

fn Spelling.of(self, bytes: [u8]) -> List<u8> {
  all_digits = codec.hex(bytes)
  digits = if @is_upper_case { all_digits.upper_ascii() } else { all_digits }
  groups = digits.bytes[@missing_digits..].chunks(@group_size)
  groups
    .map(group => concat([@marking.prefix, group, @marking.suffix]))
    .join(@separator.filter(byte => not byte.is_letter() and not byte.is_digit()))
}

test "no spelling in README.md shows anything of a key or the secret, wherever it's typed" (
  spelling: Spelling,
  secrets: [[u8; 16]; 2],
  before: List<u8>,
  after: List<u8>,
) {
  size = each(8, 16)  // A key has half as many bytes as the secret.
  lines = secrets.map(secret => concat([before, spelling.of(secret[..size]), after]))
  expect shown(lines[0]) == shown(lines[1])
}

// The rule that hides keys, worked out slowly from README.md's words. Like `plainly_tidied`, it
// shares nothing with the code or its spec functions, so that one mistake can't be in both.
fn plainly_hidden(line: [u8]) -> List<u8> {
  // Each byte's stretch is numbered by the pairs of letters up to it.
  var stretches = List<Int>(), pairs = 0
  for at in 0..line.size {
    if at > 0 and line[at - 1..=at].all(byte => byte.is_letter() and not is_hex_digit(byte)) {
      pairs += 1
    }

    stretches.push(pairs)
  }

  var digit_counts = List.filled(pairs + 1, 0)
  for at, byte in line {
    if is_hex_digit(byte) { digit_counts[stretches[at]] += 1 }
  }

  List.filled_by(line.size, at => if is_hex_digit(line[at]) and digit_counts[stretches[at]] >= 14 {
    '*'
  } else {
    line[at]
  })
}

fn is_hex_digit(byte: u8) -> Bool { byte.to_digit(16) is not none }

// Closes up the gaps, marks the odd bytes and cuts the line, one step after another.
fn plainly_tidied(line: [u8]) -> Text {
  words = line.split_where(byte => byte is ' ' | '\t' | '\r').filter(word => not word.is_empty())
  printable = words.map(word => word.map(byte => if byte is ' '..='~' { byte } else { '?' }))
  text = printable.map(word => word.utf8_lossy()).join(" ")
  if text.size <= 60 { text } else { "{text[..60]}..." }
}

type Nibble = Int where 0 <= it <= 15
type Stroke = space | tab | carriage_return | digit(Nibble) | hex_prefix | asterisk | byte(u8)
type Repeats = Int where 1 <= it <= 20

test "any line is shown as the slow model says" (strokes: List<(Stroke, Repeats)>) {
  var line = List<u8>()
  for (stroke, repeats) in strokes {
    match stroke {
      :space => line.grow_by(repeats, ' ')
      :tab => line.grow_by(repeats, '\t')
      :carriage_return => line.grow_by(repeats, '\r')
      :digit(nibble) => line.extend(nibble.hex(1).repeat(repeats))
      :hex_prefix => line.extend("0x")
      :asterisk => line.grow_by(repeats, '*')
      :byte(byte) => line.grow_by(repeats, byte)
    }
  }

  expect shown(line) == plainly_tidied(plainly_hidden(line))
}
