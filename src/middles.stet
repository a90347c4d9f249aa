// Writes between the front and the back of a piece that the caret splits.

import ./conventions { Quoting }
import ./expansions { Expansion }
import ./lines { Line }
import ./pieces { Piece }
import ./protection
import ./reader { Reading, parse }
import ./spellings
import ./surroundings
import ./syntax
import ./unread
import ./writer

// Returns the piece to write `text` over. The writer quotes all that follows what it inserts, so if
// something in the back is meant to expand, the text before that is filled in first. The writer
// then takes all of it as typed.
pub fn fill(quoting: Quoting, piece: Piece, text: [Char], is_literal: Bool) -> Piece {
  proved require piece.is_sound(quoting)
  claim result.is_sound(quoting) and result.has_place_of(piece)
  claim if piece.back_size == 0 or is_literal { identical(result, piece) }
  claim identical(result, piece)
    or any size in 1..=piece.raw.size { is_filled(quoting, result, piece, size) }
  claim every line: Line {
    if surroundings.are_kept(quoting, result, line) { surroundings.are_kept(quoting, piece, line) }
  }

  if piece.back_size == 0 or is_literal { return piece }
  start = before_expansion(quoting, piece) else return piece
  start_text = text[..text.size - (piece.reading.text.size - start.reading.text.size)]
  written = writer.extend(quoting, start, start_text, false)

  // A new quote has to go around the back too.
  if start.reading.mode is :bare and not written.after.is_empty() { return piece }
  chars = written.before + written.after
  filled = piece.with_start(start, chars, start_text)

  spec size = piece.raw.size - start.raw.size
  prove spellings.spells(quoting, piece.lead, chars, start_text)
  prove spellings.is_inside(parse(quoting, chars).mode, start.reading.mode.open_quote())
  prove filled.lead + filled.raw[..filled.raw.size - size] == chars
  prove reader.goes_on_alike(quoting, piece.lead + start.raw, chars, [piece.raw[start.raw.size]])
  prove filled.ends_like(quoting, piece, size)
  prove protection.is_protected(quoting, start, chars, false)
    and protection.makes_no_new_syntax(quoting, start, chars)
  proof safe_for_the_whole(quoting, start, piece, chars)
  prove is_filled(quoting, filled, piece, size)
  proof pieces.sound_if_it_ends_like(quoting, filled, piece, size)
  prove every line: Line {
    if surroundings.are_kept(quoting, filled, line) { surroundings.are_kept(quoting, piece, line) }
  } by {
    if surroundings.are_kept(quoting, filled, line) {
      surroundings.kept_if_it_ends_like(quoting, filled, piece, size, line)
    }
  }

  filled
}

// Returns the piece up to the first character of its back that an expansion depends on. That skips
// an unread part which is going to be quoted.
fn before_expansion(quoting: Quoting, piece: Piece) -> Piece? {
  proved require piece.is_sound(quoting)
  claim if result is some(start) {
    start.is_sound(quoting)
      and is_start_of(start, piece)
      and expands_in_back(quoting, piece, start.raw.size)
      and parse(quoting, piece.lead + start.raw).text
        == parse(quoting, piece.lead).text + start.reading.text
  }

  if not piece.raw.any(char => quoting.is_expanded(char)) { return none }

  safe_sizes = unread.safe_sizes(quoting, piece.lead, piece.raw)
  var reading = Reading { mode: piece.start_mode }, expansion = Expansion {}
  for index, char in piece.raw {
    spec parsed = parse(quoting, piece.lead + piece.raw[..index])

    invariant reading.mode == parsed.mode and parsed.breaks == parse(quoting, piece.lead).breaks
    invariant parse(quoting, piece.lead).text + reading.text == parsed.text

    proof reader.breaks_only_grow(quoting, piece.lead, piece.raw, index + 1)
    proof reader.parse_at(quoting, piece.lead, piece.raw, index)
    if expansion.depends_on(quoting, reading.mode, char)
        and reading.text.size >= piece.front().size
        and safe_sizes[index] == index {
      return piece.cut_short(index, reading)
    }

    expansion = expansion.after(quoting, reading.mode, char)
    _ = reading.advance(quoting, char)
  }

  none
}

// Returns the line with the piece changed to `text`, and the caret ahead of its back.
pub fn extend(quoting: Quoting, piece: Piece, text: [Char], is_literal: Bool) -> Line {
  proved require piece.is_sound(quoting)
  claim surroundings.are_kept(quoting, piece, result)
  claim spellings.spells(quoting, piece.lead, through_piece(piece, result), text)
  claim if is_literal {
    protection.exposes_nothing(quoting, piece, through_piece(piece, result))
  }

  // Apart from a closing quote, it's written as any other piece would be.
  claim {
    chars = through_piece(piece, result)
    over = fill(quoting, piece, text, is_literal)
    writer.is_written_as(quoting, over, chars, text, is_literal)
      or (chars.size > 0
        and quoting.is_mark(chars[chars.size - 1])
        and writer.is_written_as(quoting, over, chars[..chars.size - 1], text, is_literal))
  }

  filled = fill(quoting, piece, text, is_literal)
  Line { before, after } = writer.extend(quoting, filled, text, is_literal)
  caret = piece.lead.size
    + front_end(quoting, piece, before[piece.lead.size..], text.size - piece.back_size)
  Line { before: before[..caret], after: before[caret..] + after }
}

// Returns how many of the characters that were written for the piece spell the first `front_size`.
fn front_end(quoting: Quoting, piece: Piece, written: [Char], front_size: Int) -> Size {
  var reading = Reading { mode: piece.start_mode }
  for index, char in written {
    // After a character that its quote can't hold, the caret goes back inside.
    reopens_quote = reading.mode is :bare and quoting.is_mark(char)
    if reading.text.size >= front_size and not reopens_quote { return index }
    _ = reading.advance(quoting, char)
  }

  written.size
}

// Returns the line up to the end of its rewritten piece, wherever the caret is.
pub spec fn through_piece(piece: Piece, line: Line) -> [Char] {
  chars = line.before + line.after
  chars[..max(chars.size - piece.rest.size, 0)]
}

// Whether `filled` ends with the piece's last `size` typed characters, which begin with one that's
// meant to expand, and Tab has left nothing exposed before them.
spec fn is_filled(quoting: Quoting, filled: Piece, piece: Piece, size: Int) -> Bool {
  opaque

  if not filled.ends_like(quoting, piece, size) { return false }
  written = filled.lead + filled.raw[..filled.raw.size - size]
  expands_in_back(quoting, piece, piece.raw.size - size)
    and protection.is_protected(quoting, piece, written, false)
    and protection.makes_no_new_syntax(quoting, piece, written)
}

spec fn expands_in_back(quoting: Quoting, piece: Piece, index: Int) -> Bool {
  char = piece.raw.get(index) else return false
  parsed = parse(quoting, piece.lead + piece.raw[..index])
  may_expand =
    syntax.is_syntax(quoting, parsed.mode, char) and (quoting.is_expanded(char) or char == '!')
  is_escape =
    reader.step(quoting, parsed.mode, char).mode is :after_escape | :after_quoted_escape(_)
  (may_expand or is_escape)
    and parsed.text.size >= parse(quoting, piece.lead).text.size + piece.front().size
}

spec fn is_start_of(start: Piece, piece: Piece) -> Bool {
  start.lead == piece.lead
    and start.raw.is_prefix_of(piece.raw)
    and start.keepable_size == piece.keepable_size
    and start.rest.size == 0
    and not start.has_tail()
}

proof fn safe_for_the_whole(quoting: Quoting, start: Piece, piece: Piece, chars: [Char]) {
  require is_start_of(start, piece)
  decreases chars.size
  claim if protection.is_protected(quoting, start, chars, false) {
    protection.is_protected(quoting, piece, chars, false)
  }

  claim if protection.makes_no_new_syntax(quoting, start, chars) {
    protection.makes_no_new_syntax(quoting, piece, chars)
  }

  if chars.size > 0 {
    earlier = chars[..chars.size - 1]
    safe_for_the_whole(quoting, start, piece, earlier)
    prove if protection.is_in_place(quoting, start, earlier, chars[chars.size - 1]) {
      protection.is_in_place(quoting, piece, earlier, chars[chars.size - 1])
    }
  }
}
