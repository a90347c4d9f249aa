// What a shell would take for syntax in a piece, and where in an expansion a line ends. Only claims
// use these definitions. They're kept apart from expansions.stet, which they check, so that one
// slip can't change both.
//
// Throughout, `chars` is a line up to some place in its piece.

import unicode
import ./conventions { Quoting }
import ./pieces { Piece }
import ./reader { Mode, parse }

// Whether `char` is part of the piece's text here, but a shell would give it some other meaning.
pub spec fn is_syntax(quoting: Quoting, mode: Mode, char: Char) -> Bool {
  reader.step(quoting, mode, char).effect is :add and match mode {
    :bare => quoting.is_special(char)
    :after_quote(mark) => char != mark and quoting.is_special(char)
    :quoted(mark) => quoting.escapes_inside(mark, char) or quoting.excludes(mark, char)
    :after_escape | :after_quoted_escape(_) => false
  }
}

// Whether the person could mean `char` to expand after `earlier`. A ! has to be inside an
// expansion.
pub spec fn may_expand(quoting: Quoting, piece: Piece, earlier: [Char], char: Char) -> Bool {
  is_inside = open_brackets(quoting, piece, earlier).closer is not none
    or (quoting.is_posix and ends_with_dollar(quoting, piece, earlier))
  quoting.is_expanded(char) or (char == '!' and is_inside)
}

// Whether `chars` end with a character that's left to expand. A shell joins lines first, so an
// escaped newline after it doesn't count.
pub spec fn begins_expansion(quoting: Quoting, piece: Piece, chars: [Char]) -> Bool {
  claim if result { parse(quoting, chars).mode is not :after_quote(_) }

  if chars.size <= piece.lead.size { return false }
  earlier = chars[..chars.size - 1]
  char = chars[chars.size - 1]
  mode = parse(quoting, earlier).mode
  if reader.step(quoting, mode, char).effect is :nothing and not quoting.is_mark(char) {
    return begins_expansion(quoting, piece, earlier)
  }

  is_syntax(quoting, mode, char) and not quoting.is_joined(char)
}

// Whether they do, and that character is a $.
pub spec fn ends_with_dollar(quoting: Quoting, piece: Piece, chars: [Char]) -> Bool {
  if chars.size <= piece.lead.size { return false }
  earlier = chars[..chars.size - 1]
  char = chars[chars.size - 1]
  mode = parse(quoting, earlier).mode
  if reader.step(quoting, mode, char).effect is :nothing and not quoting.is_mark(char) {
    return ends_with_dollar(quoting, piece, earlier)
  }

  char == '$' and is_syntax(quoting, mode, char)
}

// Whether `chars` end with a character that's left to expand, and then only what a name could hold.
pub spec fn ends_in_name(quoting: Quoting, piece: Piece, chars: [Char]) -> Bool {
  claim if begins_expansion(quoting, piece, chars) { result }

  if chars.size <= piece.lead.size { return false }
  earlier = chars[..chars.size - 1]
  char = chars[chars.size - 1]
  mode = parse(quoting, earlier).mode
  is_in_name = if reader.step(quoting, mode, char).effect is :nothing {
    not quoting.is_mark(char)
  } else {
    is_name_char(char) or char is '-' | '.' or quoting.is_special(char)
  }

  is_syntax(quoting, mode, char) or (is_in_name and ends_in_name(quoting, piece, earlier))
}

// Whether they end with such a name and a quote mark, and have no text after that.
pub spec fn ends_after_name(quoting: Quoting, piece: Piece, chars: [Char]) -> Bool {
  if chars.size <= piece.lead.size { return false }
  earlier = chars[..chars.size - 1]
  char = chars[chars.size - 1]
  reader.step(quoting, parse(quoting, earlier).mode, char).effect is :nothing
    and (ends_after_name(quoting, piece, earlier)
      or (quoting.is_mark(char) and ends_in_name(quoting, piece, earlier)))
}

pub spec fn is_name_char(char: Char) -> Bool {
  unicode.is_letter(char) or char.is_digit() or char == '_'
}

// What would close an expansion's outermost brackets, and how many times it has to come.
pub spec data OpenBrackets { closer: Char?, depth: Int }

pub spec fn open_brackets(quoting: Quoting, piece: Piece, chars: [Char]) -> OpenBrackets {
  claim result.depth >= 0 and (result.closer is none) == (result.depth == 0)

  if chars.size <= piece.lead.size { return OpenBrackets { closer: none, depth: 0 } }
  earlier = chars[..chars.size - 1]
  char = chars[chars.size - 1]
  open = open_brackets(quoting, piece, earlier)
  mode = parse(quoting, earlier).mode
  if mode is :after_escape or reader.step(quoting, mode, char).effect is not :add { return open }
  if open.closer == char {
    return OpenBrackets {
      closer: if open.depth > 1 { char } else { none },
      depth: max(open.depth - 1, 0),
    }
  }

  closer = quoting.closer_of(char)
  can_open = ends_with_dollar(quoting, piece, earlier) or (open.closer is not none and char != '{')
  if closer is not none and can_open and (open.closer is none or open.closer == closer) {
    OpenBrackets { closer, depth: open.depth + 1 }
  } else {
    open
  }
}
