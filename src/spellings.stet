// Spells single characters and changes of quote, so that they read back as they should.
//
// Throughout, a `quote` is the mark of an open quote, or none outside quotes.

import ./conventions { Quoting }
import ./pieces { Piece }
import ./protection { is_protected, makes_no_new_syntax }
import ./reader { Mode, parse }
import ./styles { adds_in }
import ./syntax { begins_expansion }

// Returns what to type for one character, leaving the same quote open afterward.
pub fn spell(quoting: Quoting, quote: Char?, char: Char, starts_line: Bool) -> List<Char> {
  mark = quote else {
    return if quoting.needs_protection(char) { [escape_of(quoting), char] } else { [char] }
  }

  if quoting.is_joined(char) { return [char] }
  if quoting.escapes_inside(mark, char) { return [escape_of(quoting), char] }
  if char == mark and quoting.is_doubled(mark) { return [mark, mark] }
  if char == mark or quoting.excludes(mark, char) { return [mark, escape_of(quoting), char, mark] }

  // A shell takes in a line at a time, and bash acts on a ^ that starts one even inside a quote.
  is_seen_first = starts_line and quoting.is_special(char)
  if is_seen_first and not quoting.is_doubled(mark) { [mark, mark, char] } else { [char] }
}

pub fn can_go_bare(quoting: Quoting, char: Char) -> Bool {
  not quoting.needs_protection(char) or (quoting.escape is not none and not quoting.is_joined(char))
}

pub fn add_char(quoting: Quoting, edit chars: List<Char>, quote: Char?, char: Char) {
  proved require is_inside(parse(quoting, chars).mode, quote)
  proved require quote is not none or can_go_bare(quoting, char)
  claim spells(quoting, old chars, chars, [char]) and is_inside(parse(quoting, chars).mode, quote)
  claim every piece: Piece {
    if adds_in(quoting, piece, old chars, quote) { adds_in(quoting, piece, chars, quote) }
  }

  claim every piece: Piece, is_literal: Bool {
    if is_protected(quoting, piece, old chars, is_literal) {
      is_protected(quoting, piece, chars, is_literal)
    }
  }

  claim every piece: Piece {
    if makes_no_new_syntax(quoting, piece, old chars)
        and not (begins_expansion(quoting, piece, old chars) and quoting.needs_protection(char)) {
      makes_no_new_syntax(quoting, piece, chars) and not begins_expansion(quoting, piece, chars)
    }
  }

  starts_line = chars.last() is some(last) and quoting.is_joined(last)
  spelling = spell(quoting, quote, char, starts_line)
  proof reader.parse_at(quoting, chars, spelling, 0)
  proof if spelling.size > 1 { reader.parse_at(quoting, chars, spelling, 1) }
  proof if spelling.size > 2 { reader.parse_at(quoting, chars, spelling, 2) }
  proof if spelling.size > 3 { reader.parse_at(quoting, chars, spelling, 3) }
  chars += spelling
}

pub fn switch_quote(quoting: Quoting, edit chars: List<Char>, from: Char?, to: Char?) {
  proved require is_settled_in(parse(quoting, chars).mode, from)
  proved require if to is some(mark) { quoting.is_mark(mark) }
  claim spells(quoting, old chars, chars, []) and is_inside(parse(quoting, chars).mode, to)
  claim every piece: Piece {
    if adds_in(quoting, piece, old chars, to) { adds_in(quoting, piece, chars, to) }
  }

  claim every piece: Piece, is_literal: Bool {
    if is_protected(quoting, piece, old chars, is_literal) {
      is_protected(quoting, piece, chars, is_literal)
    }
  }

  claim every piece: Piece {
    if makes_no_new_syntax(quoting, piece, old chars)
        and not begins_expansion(quoting, piece, old chars) {
      makes_no_new_syntax(quoting, piece, chars) and not begins_expansion(quoting, piece, chars)
    }
  }

  if from == to { return }
  if from is some(mark) { chars.push(mark) }
  if to is some(mark) { chars.push(mark) }
}

pub fn marks(quote: Char?) -> List<Char> {
  if quote is some(mark) { [mark] } else { [] }
}

fn escape_of(quoting: Quoting) -> Char {
  quoting.escape else panic("conventions that need an escape character have one")
}

// Whether `chars` are `lead` and then more of the same word, which reads as `text`.
pub spec fn spells(quoting: Quoting, lead: [Char], chars: [Char], text: [Char]) -> Bool {
  lead.is_prefix_of(chars)
    and parse(quoting, chars).breaks == parse(quoting, lead).breaks
    and parse(quoting, chars).text == parse(quoting, lead).text + text
}

pub spec fn is_settled_in(mode: Mode, quote: Char?) -> Bool {
  mode is :bare | :quoted(_) and mode.open_quote() == quote
}

pub spec fn is_inside(mode: Mode, quote: Char?) -> Bool {
  mode is :bare | :quoted(_) | :after_quote(_) and mode.open_quote() == quote
}
