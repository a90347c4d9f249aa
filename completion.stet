// Tab completion for a console or a path field.

pub module

import ./src/conventions
import ./src/lines
import ./src/matching
import ./src/menus
import ./src/words

pub type Line = lines.Line
pub type InvalidCaret = lines.InvalidCaret
pub type Quoting = conventions.Quoting
pub type Quote = conventions.Quote
pub type InvalidQuoting = conventions.InvalidQuoting
pub type Word = words.Word
pub type Candidate = matching.Candidate
pub type Case = matching.Case
pub type Menu = menus.Menu
pub type Grid = menus.Grid
pub type Cell = menus.Cell
pub type Direction = menus.Direction

// The number of blank cells to draw between two columns of a menu.
pub const column_gap = menus.column_gap
