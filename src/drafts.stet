// Writes a text over a piece: it keeps what it can of what was typed, chooses a quote, and spells
// the rest in that.
//
// Throughout, a `quote` is the mark of an open quote, or none outside quotes.

import ./conventions { Quoting }
import ./corrections
import ./expansion_rules
import ./keeping { Kept }
import ./pieces { Piece }
import ./protection { is_protected, makes_no_new_syntax }
import ./reader { parse }
import ./spellings { add_char, can_go_bare, is_inside, marks, spells, switch_quote }
import ./styles { adds_in }
import ./syntax { begins_expansion }

// The line up to the end of the rewritten piece, without a closing quote.
pub data Draft { chars: List<Char>, quote: Char? }

// `corrected` is what `corrections.apply` made of the piece, and a literal text has none.
pub fn Draft.of(
  quoting: Quoting,
  piece: Piece,
  corrected: read Piece?,
  text: [Char],
  is_literal: Bool,
) -> Draft {
  proved require piece.is_sound(quoting)
  proved require if corrected is some(source) {
    not is_literal and corrections.is_correction(quoting, piece, source, text)
  }

  claim spells(quoting, piece.lead, result.chars, text)
  claim is_inside(parse(quoting, result.chars).mode, result.quote)
  claim if piece.reading.mode.open_quote() is some(mark) { result.quote == mark }
  claim adds_in(quoting, piece, result.chars, result.quote)
  claim styles.keeps_typing(quoting, piece, result.chars, text, is_literal)
  claim is_literal or expansion_rules.keeps_ended_names(quoting, piece, result.chars, text)
  claim is_protected(quoting, piece, result.chars, is_literal)
  claim makes_no_new_syntax(quoting, piece, result.chars)
  claim result.quote == styles.ending_quote(piece.reading.mode)
    or (styles.needs_new_quote(quoting, piece, text)
      and result.quote == styles.new_quote(quoting, piece))

  var quote = style_of(piece)
  var kept = Kept.of(quoting, piece, corrected, text, quote, is_literal)
  fits_bare = text[kept.text_end()..].all(char => can_go_bare(quoting, char))
  if quote is none and (text.is_empty() or not fits_bare) {
    quote = last_quote(quoting, piece) else quoting.default_quote()
    kept = Kept.of(quoting, piece, corrected, text, quote, is_literal)
    if is_literal or not must_stay_bare(quoting, kept.raw) { kept = Kept.nothing(piece) }
  }

  var chars = piece.lead + kept.raw + kept.name
  prove is_protected(quoting, piece, chars, is_literal)
  prove makes_no_new_syntax(quoting, piece, chars)
  switch_quote(quoting, edit chars, kept.quote, quote)
  for index in kept.text_end()..text.size {
    // This is why the piece reads back: after each character, it reads as that much of the text.
    invariant spells(quoting, piece.lead, chars, text[..index])
    invariant is_protected(quoting, piece, chars, is_literal)
    invariant makes_no_new_syntax(quoting, piece, chars)
    invariant if begins_expansion(quoting, piece, chars) and index < text.size {
      not quoting.needs_protection(text[index])
    }

    add_char(quoting, edit chars, quote, text[index])
  }

  Draft { chars, quote }
}

// Returns the mark that closes its quote, unless the person left that open and so will close it.
pub fn Draft.closing(self, piece: Piece) -> List<Char> {
  if piece.reading.mode.open_quote() is none { marks(@quote) } else { [] }
}

// The person's style is the quote that their piece ends in, whether or not they've closed it.
fn style_of(piece: Piece) -> Char? {
  if piece.reading.mode is :after_quote(mark) { mark } else { piece.reading.mode.open_quote() }
}

// Returns the last quote that the person used anywhere in their piece.
fn last_quote(quoting: Quoting, piece: Piece) -> Char? {
  proved require piece.is_sound(quoting)
  claim result == styles.last_used(quoting, piece.lead, piece.raw)
  claim if result is some(mark) { quoting.is_mark(mark) }

  var mode = piece.start_mode, quote = piece.start_mode.open_quote()
  for index, char in piece.raw {
    invariant mode == parse(quoting, piece.lead + piece.raw[..index]).mode
    invariant quote == styles.last_used(quoting, piece.lead, piece.raw[..index])

    proof reader.parse_at(quoting, piece.lead, piece.raw, index)
    mode = reader.step(quoting, mode, char).mode
    quote = mode.open_quote() else quote
  }

  quote
}

// A new quote looks best around the whole piece, but that would stop a typed ~/ or $HOME from being
// expanded.
fn must_stay_bare(quoting: Quoting, typed: [Char]) -> Bool {
  typed.any(char => quoting.is_expanded(char))
}
