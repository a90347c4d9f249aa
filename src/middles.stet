// Writes between the front and the back of a piece that the caret splits.

import ./conventions { Quoting }
import ./expansion_steps
import ./lines { Line }
import ./pieces { Piece }
import ./protection
import ./reader { Reading }
import ./spellings
import ./surroundings
import ./writer

// Returns the line with the piece changed to `text`, and the caret ahead of its back.
pub fn extend(quoting: Quoting, piece: Piece, text: [Char], is_literal: Bool) -> Line {
  proved require piece.is_sound(quoting)
  claim surroundings.are_kept(quoting, piece, result)
  claim spellings.spells(quoting, piece.lead, through_piece(piece, result), text)
  claim if is_literal {
    protection.exposes_nothing(quoting, piece, through_piece(piece, result))
  }

  // Apart from a closing quote, it's written as any other piece would be.
  claim {
    chars = through_piece(piece, result)
    over = expansion_steps.fill(quoting, piece, text, is_literal)
    writer.is_written_as(quoting, over, chars, text, is_literal)
      or (chars.size > 0
        and quoting.is_mark(chars[chars.size - 1])
        and writer.is_written_as(quoting, over, chars[..chars.size - 1], text, is_literal))
  }

  filled = expansion_steps.fill(quoting, piece, text, is_literal)
  Line { before, after } = writer.extend(quoting, filled, text, is_literal)
  caret = piece.lead.size
    + front_end(quoting, piece, before[piece.lead.size..], text.size - piece.back_size)
  Line { before: before[..caret], after: before[caret..] + after }
}

// Returns how many of the characters that were written for the piece spell the first `front_size`.
fn front_end(quoting: Quoting, piece: Piece, written: [Char], front_size: Int) -> Size {
  var reading = Reading { mode: piece.start_mode }
  for index, char in written {
    // After a character that its quote can't hold, the caret goes back inside.
    reopens_quote = reading.mode is :bare and quoting.is_mark(char)
    if reading.text.size >= front_size and not reopens_quote { return index }
    _ = reading.advance(quoting, char)
  }

  written.size
}

// Returns the line up to the end of its rewritten piece, wherever the caret is.
pub spec fn through_piece(piece: Piece, line: Line) -> [Char] {
  chars = line.before + line.after
  chars[..max(chars.size - piece.rest.size, 0)]
}
