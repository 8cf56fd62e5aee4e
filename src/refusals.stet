// Counts the refusals since the last event, so that repeated ones can't drown the log. A refusal is
// a key that's out of sequence, or a seed that's asked for in a lockout.

// The claim on `Tally` writes out 10 on purpose, so that a mistake here fails a proof.
const max_logged = 10

// There's one for the whole bench, so reconnecting gains nothing.
pub shared port Refusals = Tally { add, restart }

pub type Tally { logged: Size = 0, unlogged: Size = 0 }
  // No more than ten get a line, and none goes without before ten have.
  claim @logged <= 10 and (@unlogged == 0 or @logged == 10)

pub fn Tally.new() -> Tally {
  claim result.logged == 0 and result.unlogged == 0

  Tally {}
}

// Counts a refusal, and returns whether it gets a line of its own.
pub fn Tally.add(edit self) -> Bool {
  // It gets a line or it's in the count, and never both.
  claim @logged == old @logged + if result { 1 } else { 0 }
  claim @unlogged == old @unlogged + if result { 0 } else { 1 }

  has_room = @logged < max_logged
  if has_room { @logged += 1 } else { @unlogged += 1 }
  has_room
}

// Starts a new ten, and returns how many refusals got no line since the last one began.
pub fn Tally.restart(edit self) -> Size {
  claim result == old @unlogged and @logged == 0 and @unlogged == 0

  @logged = 0
  replace(edit @unlogged, 0)
}
