// The two rivals, and a count for each of them.

// `mark` stands for one of the side's plants or seeds on the screen.
pub table Side | mark: Str {
  flowers      | "*"
  creeper      | "#"
}

pub fn Side.rival(self) -> Side {
  if self is :flowers { :creeper } else { :flowers }
}

// So many seeds, plants, streets or chances for each side.
pub data Tally { flowers: Size = 0, creeper: Size = 0 }

pub fn Tally.by(count: fn(Side) -> Size) -> Tally {
  Tally { flowers: count(:flowers), creeper: count(:creeper) }
}

pub fn Tally.of(self, side: Side) -> Size {
  match side {
    :flowers => @flowers
    :creeper => @creeper
  }
}

pub fn Tally.plus(self, other: Tally) -> Tally { Tally.by(side => @of(side) + other.of(side)) }

pub fn Tally.total(self) -> Size { @flowers + @creeper }

// Returns the side that has more, or none if they're level.
pub fn Tally.leader(self) -> Side? {
  claim (result == :flowers) == (@flowers > @creeper)
  claim (result == :creeper) == (@creeper > @flowers)

  if @flowers == @creeper { return none }
  if @flowers > @creeper { :flowers } else { :creeper }
}
