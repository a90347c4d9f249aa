// Rewrites a piece of a word to read as some other text, in the quoting style that the person
// began.
//
// Throughout, a text that `is_literal` is written as if no character were meant to expand. If the
// caret splits a piece, pass it through `expansion_steps.fill` first.

import ./conventions { Quoting }
import ./expansion_rules
import ./expansion_steps
import ./lines { Line }
import ./pieces { Piece }
import ./protection { is_protected, makes_no_new_syntax }
import ./reader { parse }
import ./spellings { is_inside, marks, spells }
import ./styles
import ./surroundings
import ./words

// Returns the line with the piece changed to `text`, and the caret after it. Its quote is closed,
// unless the tail is inside that.
pub fn finish(quoting: Quoting, piece: Piece, text: [Char], is_literal: Bool) -> Line {
  proved require piece.is_sound(quoting)
  claim is_finished_as(quoting, piece, result, text, is_literal)
  claim surroundings.are_kept(quoting, piece, result)

  draft = expansion_steps.draft(quoting, piece, text, is_literal)
  holds_tail = piece.has_tail() and piece.reading.mode.open_quote() is not none
  before = draft.chars + if holds_tail { [] } else { marks(draft.quote) }
  proof surroundings.kept_if_quote_is(quoting, piece, before)
  Line { before, after: piece.rest }
}

// Returns the line with the piece changed to `text`, ready for more to be typed. A quote that the
// person left open is theirs to close. Any other is closed just after the caret.
pub fn extend(quoting: Quoting, piece: Piece, text: [Char], is_literal: Bool) -> Line {
  proved require piece.is_sound(quoting)
  claim is_rewritten_as(quoting, piece, result, text, is_literal)
  claim surroundings.are_kept(quoting, piece, result)

  draft = expansion_steps.draft(quoting, piece, text, is_literal)
  closing = draft.closing(piece)
  proof surroundings.kept_if_quote_is(quoting, piece, draft.chars + closing)
  Line { before: draft.chars, after: closing + piece.rest }
}

// Whether `line` is the piece's line with just that piece replaced, by one that reads as `text`.
pub spec fn is_rewritten_as(
  quoting: Quoting,
  piece: Piece,
  line: Line,
  text: [Char],
  is_literal: Bool,
) -> Bool {
  is_written_as(quoting, piece, line.before, text, is_literal)
    and parse(quoting, line.before).mode is :bare | :quoted(_) | :after_quote(_)
    and if piece.has_tail() {
      keeps_tail_quoted(quoting, piece, line)
    } else {
      words.is_at_word_end(quoting, line)
    }
    and line.after == match parse(quoting, line.before).mode {
      // Only a quote that the person left open may stay open.
      :quoted(mark) if piece.reading.mode.open_quote() is none => [mark] + piece.rest
      else => piece.rest
    }
}

spec fn keeps_tail_quoted(quoting: Quoting, piece: Piece, line: Line) -> Bool {
  mark = piece.reading.mode.open_quote() else return true
  parse(quoting, line.before).mode == :quoted(mark)
}

// Whether `chars` end with the piece rewritten to read as `text`, in the person's style and with
// nothing left for a shell to expand.
pub spec fn is_written_as(
  quoting: Quoting,
  piece: Piece,
  chars: [Char],
  text: [Char],
  is_literal: Bool,
) -> Bool {
  opaque

  claim if result { spells(quoting, piece.lead, chars, text) }
  claim if result { styles.keeps_style(quoting, piece, chars, text) }
  claim if result and is_literal { protection.exposes_nothing(quoting, piece, chars) }

  spells(quoting, piece.lead, chars, text)
    and styles.keeps_style(quoting, piece, chars, text)
    and keeps_what_was_typed(quoting, piece, chars, text, is_literal)
    and is_protected(quoting, piece, chars, is_literal)
    and makes_no_new_syntax(quoting, piece, chars)
}

spec fn keeps_what_was_typed(
  quoting: Quoting,
  piece: Piece,
  chars: [Char],
  text: [Char],
  is_literal: Bool,
) -> Bool {
  opaque

  (styles.keeps_typing(quoting, piece, chars, text, is_literal)
      and (is_literal or expansion_rules.keeps_ended_names(quoting, piece, chars, text)))
    or piece.has_part_before_tail
}

// Whether it's rewritten, and has no escape left open, nor any quote but the one that its tail is
// in.
pub spec fn is_finished_as(
  quoting: Quoting,
  piece: Piece,
  line: Line,
  text: [Char],
  is_literal: Bool,
) -> Bool {
  tail_quote = if piece.has_tail() { piece.reading.mode.open_quote() } else { none }
  is_rewritten_as(quoting, piece, line, text, is_literal)
    and is_inside(parse(quoting, line.before).mode, tail_quote)
}
