// Rewrites a piece of a word to read as some other text, in the quoting style that the person
// began.
//
// Throughout, a `quote` is the mark of an open quote, or none outside quotes. A text that
// `is_literal` is written as if no character were meant to expand.

import ./conventions { Quoting }
import ./corrections
import ./expansion_rules
import ./keeping { Kept }
import ./lines { Line }
import ./pieces { Piece }
import ./protection { is_protected, makes_no_new_syntax }
import ./reader { parse }
import ./spellings { add_char, can_go_bare, is_inside, marks, spells, switch_quote }
import ./styles { adds_in }
import ./surroundings
import ./syntax { begins_expansion }
import ./unread
import ./words

// Returns the line with the piece changed to `text`, and the caret after it. Its quote is closed,
// unless the tail is inside that.
pub fn finish(quoting: Quoting, piece: Piece, text: [Char], is_literal: Bool) -> Line {
  proved require piece.is_sound(quoting)
  claim is_finished_as(quoting, piece, result, text, is_literal)
  claim surroundings.are_kept(quoting, piece, result)

  draft = Draft.of(quoting, piece, text, is_literal)
  holds_tail = piece.has_tail() and piece.reading.mode.open_quote() is not none
  before = draft.chars + if holds_tail { [] } else { marks(draft.quote) }
  proof surroundings.kept_if_quote_is(quoting, piece, before)
  Line { before, after: piece.rest }
}

// Returns the line with the piece changed to `text`, ready for more to be typed. A quote that the
// person left open is theirs to close. Any other is closed just after the caret.
pub fn extend(quoting: Quoting, piece: Piece, text: [Char], is_literal: Bool) -> Line {
  proved require piece.is_sound(quoting)
  claim is_rewritten_as(quoting, piece, result, text, is_literal)
  claim surroundings.are_kept(quoting, piece, result)

  draft = Draft.of(quoting, piece, text, is_literal)
  is_left_open = piece.reading.mode.open_quote() is not none
  closing = if is_left_open { [] } else { marks(draft.quote) }
  proof surroundings.kept_if_quote_is(quoting, piece, draft.chars + closing)
  Line { before: draft.chars, after: closing + piece.rest }
}

// The line up to the end of the rewritten piece, without a closing quote.
data Draft { chars: List<Char>, quote: Char? }

// An unread part that's kept halfway can lose its end, as "${a}" does when Tab puts a { in it. The
// tail would then be inside it, so the part is quoted after all.
fn Draft.of(quoting: Quoting, piece: Piece, text: [Char], is_literal: Bool) -> Draft {
  proved require piece.is_sound(quoting)

  corrected = if is_literal { none } else { corrections.apply(quoting, piece, text) }
  draft = respell(quoting, piece, corrected, text, is_literal)
  hides_tail = piece.has_part_before_tail and unread.ends_in_part(quoting, draft.chars)
  if hides_tail { respell(quoting, piece, none, text, true) } else { draft }
}

fn respell(
  quoting: Quoting,
  piece: Piece,
  corrected: read Piece?,
  text: [Char],
  is_literal: Bool,
) -> Draft {
  proved require piece.is_sound(quoting)
  proved require if corrected is some(source) {
    not is_literal and corrections.is_correction(quoting, piece, source, text)
  }

  claim spells(quoting, piece.lead, result.chars, text)
  claim is_inside(parse(quoting, result.chars).mode, result.quote)
  claim if piece.reading.mode.open_quote() is some(mark) { result.quote == mark }
  claim adds_in(quoting, piece, result.chars, result.quote)
  claim styles.keeps_typing(quoting, piece, result.chars, text, is_literal)
  claim is_literal or expansion_rules.keeps_ended_names(quoting, piece, result.chars, text)
  claim is_protected(quoting, piece, result.chars, is_literal)
  claim makes_no_new_syntax(quoting, piece, result.chars)
  claim result.quote == styles.ending_quote(piece.reading.mode)
    or (styles.needs_new_quote(quoting, piece, text)
      and result.quote == styles.new_quote(quoting, piece))

  var quote = style_of(piece)
  var kept = Kept.of(quoting, piece, corrected, text, quote, is_literal)
  fits_bare = text[kept.text_end()..].all(char => can_go_bare(quoting, char))
  if quote is none and (text.is_empty() or not fits_bare) {
    quote = last_quote(quoting, piece) else quoting.default_quote()
    kept = Kept.of(quoting, piece, corrected, text, quote, is_literal)
    if is_literal or not must_stay_bare(quoting, kept.raw) { kept = Kept.nothing(piece) }
  }

  var chars = piece.lead + kept.raw + kept.name
  switch_quote(quoting, edit chars, kept.quote, quote)
  for index in kept.text_end()..text.size {
    // This is why the piece reads back: after each character, it reads as that much of the text.
    invariant spells(quoting, piece.lead, chars, text[..index])
    invariant makes_no_new_syntax(quoting, piece, chars)
    invariant if begins_expansion(quoting, piece, chars) and index < text.size {
      not quoting.needs_protection(text[index])
    }

    add_char(quoting, edit chars, quote, text[index])
  }

  Draft { chars, quote }
}

// The person's style is the quote that their piece ends in, whether or not they've closed it.
fn style_of(piece: Piece) -> Char? {
  if piece.reading.mode is :after_quote(mark) { mark } else { piece.reading.mode.open_quote() }
}

// Returns the last quote that the person used anywhere in their piece.
fn last_quote(quoting: Quoting, piece: Piece) -> Char? {
  proved require piece.is_sound(quoting)
  claim result == styles.last_used(quoting, piece.lead, piece.raw)
  claim if result is some(mark) { quoting.is_mark(mark) }

  var mode = piece.start_mode, quote = piece.start_mode.open_quote()
  for index, char in piece.raw {
    invariant mode == parse(quoting, piece.lead + piece.raw[..index]).mode
    invariant quote == styles.last_used(quoting, piece.lead, piece.raw[..index])

    proof reader.parse_at(quoting, piece.lead, piece.raw, index)
    mode = reader.step(quoting, mode, char).mode
    quote = mode.open_quote() else quote
  }

  quote
}

// A new quote looks best around the whole piece, but that would stop a typed ~/ or $HOME from being
// expanded.
fn must_stay_bare(quoting: Quoting, typed: [Char]) -> Bool {
  typed.any(char => quoting.is_expanded(char))
}

// Whether `line` is the piece's line with just that piece replaced, by one that reads as `text`.
pub spec fn is_rewritten_as(
  quoting: Quoting,
  piece: Piece,
  line: Line,
  text: [Char],
  is_literal: Bool,
) -> Bool {
  is_written_as(quoting, piece, line.before, text, is_literal)
    and parse(quoting, line.before).mode is :bare | :quoted(_) | :after_quote(_)
    and if piece.has_tail() {
      keeps_tail_quoted(quoting, piece, line)
    } else {
      words.is_at_word_end(quoting, line)
    }
    and line.after == match parse(quoting, line.before).mode {
      // Only a quote that the person left open may stay open.
      :quoted(mark) if piece.reading.mode.open_quote() is none => [mark] + piece.rest
      else => piece.rest
    }
}

spec fn keeps_tail_quoted(quoting: Quoting, piece: Piece, line: Line) -> Bool {
  mark = piece.reading.mode.open_quote() else return true
  parse(quoting, line.before).mode == :quoted(mark)
}

// Whether `chars` end with the piece rewritten to read as `text`, in the person's style and with
// nothing left for a shell to expand.
pub spec fn is_written_as(
  quoting: Quoting,
  piece: Piece,
  chars: [Char],
  text: [Char],
  is_literal: Bool,
) -> Bool {
  opaque

  claim if result { spells(quoting, piece.lead, chars, text) }
  claim if result { styles.keeps_style(quoting, piece, chars, text) }
  claim if result and is_literal { protection.exposes_nothing(quoting, piece, chars) }

  spells(quoting, piece.lead, chars, text)
    and styles.keeps_style(quoting, piece, chars, text)
    and keeps_what_was_typed(quoting, piece, chars, text, is_literal)
    and is_protected(quoting, piece, chars, is_literal)
    and makes_no_new_syntax(quoting, piece, chars)
}

spec fn keeps_what_was_typed(
  quoting: Quoting,
  piece: Piece,
  chars: [Char],
  text: [Char],
  is_literal: Bool,
) -> Bool {
  opaque

  (styles.keeps_typing(quoting, piece, chars, text, is_literal)
      and (is_literal or expansion_rules.keeps_ended_names(quoting, piece, chars, text)))
    or piece.has_part_before_tail
}

// Whether it's rewritten, and has no escape left open, nor any quote but the one that its tail is
// in.
pub spec fn is_finished_as(
  quoting: Quoting,
  piece: Piece,
  line: Line,
  text: [Char],
  is_literal: Bool,
) -> Bool {
  tail_quote = if piece.has_tail() { piece.reading.mode.open_quote() } else { none }
  is_rewritten_as(quoting, piece, line, text, is_literal)
    and is_inside(parse(quoting, line.before).mode, tail_quote)
}
