expect shown("  Stage\t fuel-trim   1.5\r") == "Stage fuel-trim 1.5"
expect shown("a\rb \r\t c") == "a b c"

test "each byte that isn't printable or a gap becomes one question mark" {
  expect shown([0, 31, 32, 33, 126, 127, 128, 255]) == "?? !~???"
  expect shown("5 €") == "5 ???"

  // A vertical tab and a form feed aren't among the gaps, even at either end.
  expect shown([12, 'a', 11, ' ', 12]) == "?a? ?"
}

test "a line is cut to 60 characters after its gaps are closed up" {
  start = "x".repeat(58)
  expect shown("  {start} \t y \r") == "{start} y"
  expect shown("{start} \t yz") == "{start} y..."
  expect shown("{start}x  y") == "{start}x ..."
  expect shown("{start}€") == "{start}??..."
}

// The ticket's three steps, one after another.
fn plainly_shown(line: [u8]) -> Text {
  words = line.split_where(byte => byte is ' ' | '\t' | '\r').filter(word => not word.is_empty())
  printable = words.map(word => word.map(byte => if byte is ' '..='~' { byte } else { '?' }))
  text = printable.map(word => word.utf8_lossy()).join(" ")
  if text.size <= 60 { text } else { "{text[..60]}..." }
}

type Stroke = space | tab | carriage_return | byte(u8)
type Repeats = Int where 1 <= it <= 20

test "any line is shown as the three steps say" (strokes: List<(Stroke, Repeats)>) {
  var line = List<u8>()
  for (stroke, repeats) in strokes {
    line.grow_by(repeats, match stroke {
      :space => ' '
      :tab => '\t'
      :carriage_return => '\r'
      :byte(byte) => byte
    })
  }

  expect shown(line) == plainly_shown(line)
}
