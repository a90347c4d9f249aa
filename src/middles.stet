// Writes between the front and the back of a piece that the caret splits.

import ./conventions { Quoting }
import ./lines { Line }
import ./pieces { Piece }
import ./reader { Reading }
import ./unread
import ./writer

// Returns the piece to write `text` over. The writer quotes all that follows what it inserts, so if
// something in the back is meant to expand, the text before that is filled in first. The writer
// then takes all of it as typed.
pub fn fill(quoting: Quoting, piece: Piece, text: [Char], is_literal: Bool) -> Piece {
  proved require piece.is_sound(quoting)

  if piece.back_size == 0 or is_literal { return piece }
  start = before_expansion(quoting, piece) else return piece
  start_text = text[..text.size - (piece.reading.text.size - start.reading.text.size)]
  written = writer.extend(quoting, start, start_text, false)

  // A new quote has to go around the back too.
  if start.reading.mode is :bare and not written.after.is_empty() { return piece }
  piece.with_start(start, written.before + written.after, start_text)
}

// Returns the piece up to the first character of its back that's meant to expand. There's none if
// that's in an unread part which is going to be quoted.
fn before_expansion(quoting: Quoting, piece: Piece) -> Piece? {
  proved require piece.is_sound(quoting)

  var reading = Reading { mode: piece.start_mode }
  for index, char in piece.raw {
    is_syntax = reader.step(quoting, reading.mode, char).effect is :add
      and writer.is_exposed(quoting, reading.mode, char)
    if is_syntax and quoting.is_expanded(char) and reading.text.size >= piece.front().size {
      if unread.safe_size(quoting, piece.lead, piece.raw[..index]) < index { return none }
      return piece.cut_short(index, reading)
    }

    _ = reading.advance(quoting, char)
  }

  none
}

// Returns the line with the piece changed to `text`, and the caret ahead of its back.
pub fn extend(quoting: Quoting, piece: Piece, text: [Char], is_literal: Bool) -> Line {
  proved require piece.is_sound(quoting)

  filled = fill(quoting, piece, text, is_literal)
  Line { before, after } = writer.extend(quoting, filled, text, is_literal)
  caret = piece.lead.size
    + front_end(quoting, piece, before[piece.lead.size..], text.size - piece.back_size)
  Line { before: before[..caret], after: before[caret..] + after }
}

// Returns how many of the characters that were written for the piece spell the first `front_size`.
fn front_end(quoting: Quoting, piece: Piece, written: [Char], front_size: Int) -> Size {
  var reading = Reading { mode: piece.start_mode }
  for index, char in written {
    // After a character that its quote can't hold, the caret goes back inside.
    reopens_quote = reading.mode is :bare and quoting.is_mark(char)
    if reading.text.size >= front_size and not reopens_quote { return index }
    _ = reading.advance(quoting, char)
  }

  written.size
}
