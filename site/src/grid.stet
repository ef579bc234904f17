// Places and directions on the grid that every field is laid out on.

must only panic explicitly

pub const columns = 16
pub const rows = 11
pub const area = columns * rows

pub type Column = Int where 0 <= it < columns
pub type Row = Int where 0 <= it < rows
pub type Index = Int where 0 <= it < area
pub type Offset = Int where -1 <= it <= 1

// Rows are counted down the page, so south is the positive direction.
pub table Heading | eastward: Offset | southward: Offset | degrees: Int {
  east            | 1                | 0                 | 0
  south           | 0                | 1                 | 90
  west            | -1               | 0                 | 180
  north           | 0                | -1                | 270
}

pub table Heading.right(self) -> Heading {
  :east  => :south
  :south => :west
  :west  => :north
  :north => :east
}

pub fn Heading.left(self) -> Heading {
  claim result.right() == self

  @right().right().right()
}

pub data Spot { column: Column, row: Row }

pub fn Spot.at(index: Index) -> Spot {
  claim result.index() == index

  Spot { column: index % columns, row: index / columns }
}

pub fn Spot.index(self) -> Index { @row * columns + @column }

// An inner spot has all eight of its neighbors on the grid.
pub fn Spot.is_inner(self) -> Bool { 0 < @column < columns - 1 and 0 < @row < rows - 1 }

// Whether two spots share a side or a corner.
pub fn Spot.touches(self, other: Spot) -> Bool {
  max((@column - other.column).abs(), (@row - other.row).abs()) == 1
}

pub fn Spot.step(self, heading: Heading) -> Spot {
  require @is_inner()
  claim result == @beside(heading, 1, 0)

  Spot { column: @column + heading.eastward, row: @row + heading.southward }
}

// The spot that's `ahead` and to the `right` of someone who stands here and faces `heading`.
pub fn Spot.beside(self, heading: Heading, ahead: Offset, right: Offset) -> Spot {
  require @is_inner()
  claim result.column == @column + ahead * heading.eastward + right * heading.right().eastward
  claim result.row == @row + ahead * heading.southward + right * heading.right().southward

  (across, down) = match heading {
    :east => (ahead, right)
    :south => (-right, ahead)
    :west => (-ahead, -right)
    :north => (right, -ahead)
  }

  Spot { column: @column + across, row: @row + down }
}

// The claim on what the ox can see rests on this meaning of "touches".
pub proof fn only_the_eight_neighbors_touch(one: Spot, other: Spot) {
  claim one.touches(other)
    == (one != other and -1 <= one.column - other.column <= 1 and -1 <= one.row - other.row <= 1)
}

// The table of right turns agrees with the geometry: facing (x, y), the right hand is at (-y, x).
claim every heading: Heading {
  heading.right().eastward == -heading.southward and heading.right().southward == heading.eastward
}
