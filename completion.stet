// Tab completion for a console or a path field.

pub module

import ./src/lines

pub type Line = lines.Line
pub type InvalidCaret = lines.InvalidCaret
