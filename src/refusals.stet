// Counts the refusals since the last event, so that repeated ones can't drown the log.
const max_logged = 10

// There's one for the whole bench, so reconnecting gains nothing.
pub shared port Refusals = Tally { add, restart }

pub type Tally { logged: Size = 0, unlogged: Size = 0 }

pub fn Tally.new() -> Tally { Tally {} }

// Counts a refusal, and returns whether it gets a line of its own.
pub fn Tally.add(edit self) -> Bool {
  has_room = @logged < max_logged
  if has_room { @logged += 1 } else { @unlogged += 1 }
  has_room
}

// Starts a new ten, and returns how many refusals got no line since the last one began.
pub fn Tally.restart(edit self) -> Size {
  @logged = 0
  replace(edit @unlogged, 0)
}
