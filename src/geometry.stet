// Places on the page, and the steps between them.

// Rows and columns count from 0. The margin's columns are negative.
pub data Spot { row: Int, column: Int }

// A step takes the worm one row up or down, or up to this many columns sideways.
pub const stride = 6

// The worm can go this far to the left of the text.
pub const margin = -2

pub table Direction | rows: Int | columns: Int {
  up                | -1        | 0
  down              | 1         | 0
  left              | 0         | -stride
  right             | 0         | stride
}

pub fn steps_between(from: Spot, to: Spot) -> Int {
  claim result >= 0 and result == distance(from, to)

  (to.row - from.row).abs() + (to.column - from.column).abs().ceil_div(stride)
}

// The steps between two spots, for claims. It shares nothing with the code, not even `stride`.
pub spec fn distance(from: Spot, to: Spot) -> Int {
  rows = max(to.row - from.row, from.row - to.row)
  columns = max(to.column - from.column, from.column - to.column)
  rows + (columns + 5) / 6
}

// The second spot is straight that way from the first, and at most this many steps from it.
pub spec fn is_along(from: Spot, to: Spot, direction: Direction, steps: Int) -> Bool {
  distance(from, to) <= steps and match direction {
    :up => to.column == from.column and to.row <= from.row
    :down => to.column == from.column and to.row >= from.row
    :left => to.row == from.row and to.column <= from.column
    :right => to.row == from.row and to.column >= from.column
  }
}

// No walk is shorter than the distance, if a step is one row or up to six columns.
pub proof fn no_shortcut(from: Spot, next: Spot, goal: Spot) {
  require (next.column == from.column and -1 <= next.row - from.row <= 1)
    or (next.row == from.row and -6 <= next.column - from.column <= 6)
  claim distance(from, goal) <= 1 + distance(next, goal)
  claim (distance(from, goal) == 0) == (from == goal)
}
