// What it means to carry on in the person's quoting style, and to leave what they typed. Only
// claims use these definitions, and they're kept apart from the writer so that one slip can't
// change both.
//
// Throughout, `chars` is a line up to the end of its rewritten piece.

import ./conventions { Quoting }
import ./expansion_rules
import ./pieces { Piece }
import ./protection
import ./reader { Mode, parse }
import ./syntax

// Tab writes in the quote that the piece ended in, or outside quotes if it ended there. Only where
// an escape won't do may it open a quote, which is then the last one that the person used, if any.
pub spec fn keeps_style(quoting: Quoting, piece: Piece, chars: [Char], text: [Char]) -> Bool {
  opaque

  is_written_in(quoting, piece, chars, ending_quote(piece.reading.mode))
    or (needs_new_quote(quoting, piece, text)
      and is_written_in(quoting, piece, chars, new_quote(quoting, piece)))
}

pub spec fn ending_quote(mode: Mode) -> Char? {
  match mode {
    :quoted(mark) | :after_quoted_escape(mark) | :after_quote(mark) => mark
    :bare | :after_escape => none
  }
}

pub spec fn needs_new_quote(quoting: Quoting, piece: Piece, text: [Char]) -> Bool {
  ending_quote(piece.reading.mode) is none
    and (text.size == 0
      or text.any(
        char => quoting.needs_protection(char)
          and (quoting.escape is none or quoting.is_joined(char))
      ))
}

pub spec fn new_quote(quoting: Quoting, piece: Piece) -> Char? {
  last_used(quoting, piece.lead, piece.raw) else quoting.default_quote()
}

pub spec fn last_used(quoting: Quoting, lead: [Char], raw: [Char]) -> Char? {
  if raw.size == 0 { return parse(quoting, lead).mode.open_quote() }
  parse(quoting, lead + raw).mode.open_quote() else last_used(quoting, lead, raw[..raw.size - 1])
}

pub spec fn is_written_in(quoting: Quoting, piece: Piece, chars: [Char], quote: Char?) -> Bool {
  mode = parse(quoting, chars).mode
  adds_in(quoting, piece, chars, quote)
    and if quote is none { mode.open_quote() is none } else { ending_quote(mode) == quote }
}

// Whether all that Tab added to `chars` is in the style of `quote`. It opens no other quote,
// and steps outside this one only for a character that it can't hold. For an expansion's sake, it
// may also correct what was typed in the person's own quotes, and finish a name in that name's.
pub spec fn adds_in(quoting: Quoting, piece: Piece, chars: [Char], quote: Char?) -> Bool {
  if chars.is_prefix_of(piece.lead + piece.raw) or is_corrected_typing(quoting, piece, chars) {
    return true
  }

  earlier = chars[..chars.size - 1]
  char = chars[chars.size - 1]
  if syntax.ends_in_name(quoting, piece, earlier) and (syntax.is_name_char(char) or char == '/') {
    return adds_in(quoting, piece, earlier, quote)
  }

  next = reader.step(quoting, parse(quoting, earlier).mode, char)
  adds_in(quoting, piece, earlier, quote) and match (next.mode.open_quote(), quote) {
    (some(open), _) => quote == open
    (none, some(mark)) => next.effect is :nothing or char == mark or quoting.excludes(mark, char)
    (none, none) => true
  }
}

// Whether `chars` have something left to expand, and stand in for what was typed as far as they go.
pub spec fn is_corrected_typing(quoting: Quoting, piece: Piece, chars: [Char]) -> Bool {
  opaque

  not protection.exposes_nothing(quoting, piece, chars)
    and protection.has_only_typed_syntax(quoting, piece, chars)
    and parse(quoting, chars).text.size <= keepable_text(quoting, piece).size
}

// What the word reads as, up to the end of what may stay ahead of what's inserted.
pub spec fn keepable_text(quoting: Quoting, piece: Piece) -> [Char] {
  parse(quoting, piece.lead + piece.raw[..min(piece.raw.size, piece.keepable_size)]).text
}

// What was typed stays as it is, apart from a closing quote or an unfinished escape at its end.
// That's so unless the piece's case is corrected, it needs a new quote, it has loose syntax, or the
// rest of the text wouldn't fit the expansion that it ends in.
pub spec fn keeps_typing(
  quoting: Quoting,
  piece: Piece,
  chars: [Char],
  text: [Char],
  is_literal: Bool,
) -> Bool {
  opaque

  if not can_stay(quoting, piece, text, is_literal)
      or needs_new_quote(quoting, piece, text)
      or not expansion_rules.fits_expansion(quoting, piece, text) {
    return true
  }

  every size in 0..=piece.raw.size {
    if parse(quoting, piece.lead + piece.raw[..size]).mode is :bare | :quoted(_) {
      (piece.lead + piece.raw[..size]).is_prefix_of(chars)
    }
  }
}

// Whether `text` continues the piece, and the only syntax that was typed in it is meant to expand
// and is directly followed by a character of the piece's text, like the ~ of ~/.
pub spec fn can_stay(quoting: Quoting, piece: Piece, text: [Char], is_literal: Bool) -> Bool {
  piece.keepable_size >= piece.raw.size
    and piece.reading.text.is_prefix_of(text)
    and every index in 0..piece.raw.size {
      mode = parse(quoting, piece.lead + piece.raw[..index]).mode
      if syntax.is_syntax(quoting, mode, piece.raw[index]) {
        not is_literal
          and quoting.is_expanded(piece.raw[index])
          and piece.raw.get(index + 1) is some(next)
          and not quoting.is_mark(next)
          and quoting.escape != next
          and not escapes_after_quote(quoting, piece.lead + piece.raw)
      }
    }
}

// Whether `chars` end with a closing quote and an unfinished escape. More text would go outside
// that quote, so "$HO"\ can't be continued as $HOME.
pub spec fn escapes_after_quote(quoting: Quoting, chars: [Char]) -> Bool {
  chars.size > 0
    and parse(quoting, chars).mode is :after_escape
    and parse(quoting, chars[..chars.size - 1]).mode is :after_quote(_)
}
