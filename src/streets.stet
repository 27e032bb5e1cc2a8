// Lantern Hill, an invented quarter: nine streets in three rows, from the mountain down to the sea.
// It's the same from left and right, so that neither side starts with the better ground.
import ./sides { Side }

// `balconies` and `roofs` are how many feet of ash bring them within reach.
pub table Row | title: Str    | balconies: Size | roofs: Size {
  upper       | "upper town"  | 4               | 11
  middle      | "middle town" | 6               | 13
  lower       | "lower town"  | 8               | 15
}

pub table Street | letter: Str | title: Str        | row: Row | column: Size {
  almond         | "A"         | "Almond Rise"     | :upper   | 0
  bell           | "B"         | "Bell Lane"       | :upper   | 1
  cistern        | "C"         | "Cistern Road"    | :upper   | 2
  drummers       | "D"         | "Drummers Yard"   | :middle  | 0
  exchange       | "E"         | "Exchange Square" | :middle  | 1
  fiddlers       | "F"         | "Fiddlers Row"    | :middle  | 2
  guava          | "G"         | "Guava Alley"     | :lower   | 0
  harbour        | "H"         | "Harbour Steps"   | :lower   | 1
  indigo         | "I"         | "Indigo Wharf"    | :lower   | 2
}

pub const street_count = 9

pub table home(side: Side) -> Street {
  :flowers => :drummers
  :creeper => :fiddlers
}

pub fn Row.streets(self) -> List<Street> { Street.all.filter(street => street.row == self) }

// How many steps it takes to walk there, with none of them diagonal.
pub fn Street.distance(self, other: Street) -> Size {
  (Int(@row) - Int(other.row)).abs() + (@column - other.column).abs()
}

// A ghaut is a gully that carries rain down the hill.
pub type Ghaut = left | centre | right

// How the ghauts run in one game. `bends` has the left ghaut's column in each row. The centre one
// runs straight, and the right one mirrors the left.
pub table Layout | bends: [Size; 3] {
  straight       | [0, 0, 0]
  funnel         | [0, 0, 1]
  fan            | [1, 0, 0]
  hourglass      | [0, 1, 0]
  diamond        | [1, 0, 1]
}

pub fn Layout.runs_through(self, ghaut: Ghaut, street: Street) -> Bool {
  bend = @bends[Int(street.row)]
  street.column == match ghaut {
    :left => bend
    :centre => 1
    :right => 2 - bend
  }
}

// The streets that a ghaut runs through, from the top.
pub fn Layout.course(self, ghaut: Ghaut) -> List<Street> {
  Street.all.filter(street => @runs_through(ghaut, street))
}
