// Tab completion for a console or a path field.

pub module

import ./src/conventions
import ./src/lines
import ./src/matching
import ./src/words

pub type Line = lines.Line
pub type InvalidCaret = lines.InvalidCaret
pub type Quoting = conventions.Quoting
pub type Quote = conventions.Quote
pub type InvalidQuoting = conventions.InvalidQuoting
pub type Word = words.Word
pub type Candidate = matching.Candidate
pub type Case = matching.Case
