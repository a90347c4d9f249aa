// Finds the word at the caret.

import ./conventions { Quoting }
import ./lines { Line }
import ./reader { Mode, Reading }

// A line, split around one word. `raw` is the word as it was typed, and `reading` is what it means.
pub type Word {
  internal readonly lead: List<Char>,
  internal readonly raw: List<Char>,
  internal readonly rest: List<Char>,
  internal readonly reading: Reading,
}

// Returns the word that the caret is in or touches, which is empty if there isn't one.
pub fn Word.at_caret(line: Line, quoting: Quoting) -> Word {
  var reading = Reading {}, start = 0
  for index, char in line.before {
    if reading.advance(quoting, char) is :end_word { start = index + 1 }
  }

  tail = line.after[..tail_size(quoting, reading.mode, line.after)]
  for char in tail { _ = reading.advance(quoting, char) }

  Word {
    lead: line.before[..start],
    raw: line.before[start..] + tail,
    rest: line.after[tail.size..],
    reading,
  }
}

// Returns how many of the characters after the caret belong to its word.
fn tail_size(quoting: Quoting, at_caret: Mode, after: [Char]) -> Int {
  // A quote that's never closed is still being typed, and mustn't swallow the words that follow.
  if at_caret.open_quote() is some(mark) and not after.has(mark) {
    return after.find_where(char => quoting.is_break(char)) else after.size
  }

  var mode = at_caret
  for index, char in after {
    next = reader.step(quoting, mode, char)
    if next.effect is :end_word { return index }
    mode = next.mode
  }

  after.size
}

// Returns the word without its quoting. This is what candidates are matched against.
pub fn Word.text(self) -> Text { Text.from_chars(@reading.text) }

// Returns the byte offset at which the word starts, including any opening quote.
pub fn Word.start(self) -> Int { lines.utf8_size(@lead) }

// Returns the byte offset just past the word, including any closing quote.
pub fn Word.end(self) -> Int { @start() + lines.utf8_size(@raw) }
