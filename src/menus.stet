// A list of matches with a selection, laid out down each column and then across, as ls does.

import unicode
import ./matching { Candidate }

// The number of blank cells between two columns.
pub const column_gap = 2

// The candidates are frozen because every reply carries the menu, and shouldn't copy them.
pub type Menu {
  items: Frozen<List<Candidate>>,
  // The position of the candidate that's in the line, or none until cycling starts.
  pub readonly selected: Size? = none,
  widest_label: Size,
} where (selected else 0) < items.value.size

pub type Direction = up | down | left | right

pub data Grid { columns: Int, rows: Int, column_width: Int }

// `text` is safe to print, and is padded or cut to the width of a column.
pub data Cell { text: Text, is_selected: Bool }

internal fn Menu.new(take candidates: List<Candidate>) -> Menu {
  claim result.candidates() == old candidates and result.selected is none

  var widest_label: Size = 0
  for candidate in candidates {
    widest_label = max(widest_label, unicode.display_width(label_of(candidate)))
  }

  Menu { items: Frozen.of(candidates), widest_label }
}

// Returns the matches, in the order that they were given.
pub fn Menu.candidates(self) -> [Candidate] { @items.value }

// Returns the layout with the fewest rows that fits in `width` terminal cells.
pub fn Menu.grid(self, width: Size) -> Grid {
  count = @candidates().size
  column_width = min(@widest_label, width)
  rows = count.ceil_div((width + column_gap) / (column_width + column_gap))
  Grid { columns: count.ceil_div(rows), rows, column_width }
}

// Returns the rows to draw, whose cells go `column_gap` apart. If there are more than `height`, it
// returns the page of them that has the selection.
pub fn Menu.page(self, width: Size, height: Size) -> List<List<Cell>> {
  if height == 0 { return [] }
  grid = @grid(width)
  selected_row = (@selected else 0) % grid.rows
  top = selected_row - selected_row % height
  List.filled_by(min(height, grid.rows - top), offset => @row(grid, top + offset))
}

fn Menu.row(self, grid: Grid, row: Int) -> List<Cell> {
  List.filled_by((@candidates().size - row).ceil_div(grid.rows), column => {
    index = column * grid.rows + row
    text = unicode.fit(label_of(@candidates()[index]), grid.column_width)
    Cell { text, is_selected: @selected == index }
  })
}

// Returns the candidate that's in the line, or none until cycling starts.
pub fn Menu.selection(self) -> read Candidate? { @candidates()[try @selected] }

// Selects the next or the previous candidate, wrapping around at the ends.
internal fn Menu.cycle(edit self, is_forward: Bool) {
  last = @candidates().size - 1
  @selected = if is_forward {
    if @selected is some(index) and index < last { index + 1 } else { 0 }
  } else {
    if @selected is some(index) and index > 0 { index - 1 } else { last }
  }
}

// Moving off one side enters the next row or column, so each direction reaches every candidate.
internal fn Menu.move(edit self, direction: Direction, width: Size) {
  match (direction, @selected) {
    (:right, some(index)) => @selected = right_of(index, @candidates().size, @grid(width).rows)
    (:left, some(index)) => @selected = left_of(index, @candidates().size, @grid(width).rows)
    (:down | :right, _) => @cycle(true)
    (:up | :left, _) => @cycle(false)
  }
}

fn right_of(index: Int, count: Int, rows: Int) -> Int {
  if index + rows < count { index + rows } else { (index + 1) % rows }
}

fn left_of(index: Int, count: Int, rows: Int) -> Int {
  if index >= rows { return index - rows }
  row = (index - 1).floor_mod(rows)
  row + (count - 1 - row) / rows * rows
}

// A file's name can hold a newline or a terminal's escape sequence, so those are spelled out.
fn label_of(candidate: Candidate) -> Text {
  var shown = ""
  for char in (candidate.label else candidate.text).chars {
    if char.is_unsafe_to_print() {
      shown.add("<{Int(char).hex(2)}>")
    } else {
      shown.push_char(char)
    }
  }

  shown
}
