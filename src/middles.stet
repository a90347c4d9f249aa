// Writes between the front and the back of a piece that the caret splits.

import ./conventions { Quoting }
import ./lines { Line }
import ./pieces { Piece }
import ./reader { Reading }
import ./writer

// Returns the line with the piece changed to `text`, and the caret ahead of its back.
pub fn extend(quoting: Quoting, piece: Piece, text: [Char], is_literal: Bool) -> Line {
  proved require piece.is_sound(quoting)

  Line { before, after } = writer.extend(quoting, piece, text, is_literal)
  caret = piece.lead.size
    + front_end(quoting, piece, before[piece.lead.size..], text.size - piece.back_size)
  Line { before: before[..caret], after: before[caret..] + after }
}

// Returns how many of the characters that were written for the piece spell the first `front_size`.
fn front_end(quoting: Quoting, piece: Piece, written: [Char], front_size: Int) -> Size {
  var reading = Reading { mode: piece.start_mode }
  for index, char in written {
    // After a character that its quote can't hold, the caret goes back inside.
    reopens_quote = reading.mode is :bare and quoting.is_mark(char)
    if reading.text.size >= front_size and not reopens_quote { return index }
    _ = reading.advance(quoting, char)
  }

  written.size
}
