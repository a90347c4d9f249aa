// Tab completion for a console or a path field. Keep a Session for each field, hand it the
// keys, and show the line and menu in each Reply.
//
//     var session = Session(Quoting.posix())
//     reply = session.tab(Line("cat 'my", 7), [Candidate { text: "my file" }])
//     expect reply.line.text() == "cat 'my file' "

pub module

import ./src/conventions
import ./src/lines
import ./src/matching
import ./src/menus
import ./src/sessions
import ./src/words

// Handles the keys of one input field.
pub type Session = sessions.Session
pub type Options = sessions.Options
pub type Case = matching.Case

// The line and menu to show after a key.
pub type Reply = sessions.Reply
pub type Outcome = sessions.Outcome

// A text with a caret in it.
pub type Line = lines.Line
pub type InvalidCaret = lines.InvalidCaret

// The word at a caret.
pub type Word = words.Word

// Something that a word may be completed to.
pub type Candidate = matching.Candidate

// What ends a word, and how characters are quoted.
pub type Quoting = conventions.Quoting
pub type Quote = conventions.Quote
pub type InvalidQuoting = conventions.InvalidQuoting

// The matches, which of them is selected, and their layout in columns.
pub type Menu = menus.Menu
pub type Grid = menus.Grid
pub type Cell = menus.Cell
pub type Direction = menus.Direction

// The number of blank cells to draw between two columns of a menu.
pub const column_gap = menus.column_gap
