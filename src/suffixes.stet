// The space or separator that follows a finished match, and the keys that take it away again.

import ./conventions { Quoting }
import ./lines { Line }
import ./matching { Candidate }
import ./pieces { Piece }
import ./reader { parse }
import ./spellings
import ./surroundings
import ./writer

// A suffix that has just been added. `without` is the line as it would have been with no suffix,
// which also closes a quote that was left open for more of a path.
pub data Suffix { char: Char, without: Line, is_before_tail: Bool }

pub data Finished { line: Line, suffix: Suffix? = none }

// Replaces the piece with the candidate and its suffix.
pub fn finish(quoting: Quoting, piece: Piece, candidate: Candidate) -> Finished {
  proved require piece.is_sound(quoting)
  claim is_finished_with(quoting, piece, result.line, candidate)
  claim surroundings.are_kept(quoting, piece, result.line)
  claim (result.suffix is not none)
    == adds_suffix(quoting, piece, candidate.text.char_list(), candidate.suffix)
  claim if result.suffix is some(suffix) {
    candidate.suffix == suffix.char
      and suffix.is_before_tail == piece.has_tail()
      and surroundings.are_kept(quoting, piece, suffix.without)
      and writer.is_finished_as(
        quoting,
        piece,
        suffix.without,
        candidate.text.char_list(),
        candidate.is_literal,
      )
  }

  text = candidate.text.char_list()
  without = writer.finish(quoting, piece, text, candidate.is_literal)
  char = candidate.suffix else return Finished { line: without }
  if not is_allowed(quoting, piece, char) { return Finished { line: without } }

  // One that's already there is the person's own, so it's stepped over and isn't removable.
  if piece.divider == char {
    return Finished { line: step_over(without, piece.divider_size()) }
  }

  if quoting.is_break(char) {
    if without.after.first() == char { return Finished { line: step_over(without, 1) } }

    return Finished {
      line: Line { before: without.before + [char], after: without.after },
      suffix: Suffix { char, without, is_before_tail: piece.has_tail() },
    }
  }

  // The root folder already ends with its separator.
  if text.last() == char {
    return Finished { line: writer.extend(quoting, piece, text, candidate.is_literal) }
  }

  Finished {
    line: writer.extend(quoting, piece, text + [char], candidate.is_literal),
    suffix: Suffix { char, without, is_before_tail: piece.has_tail() },
  }
}

fn step_over(line: Line, count: Int) -> Line {
  Line { before: line.before + line.after[..count], after: line.after[count..] }
}

// Whether `char` can be the piece's suffix. A break would cut the tail off. Where a space doesn't
// end a word, as in a path field, adding one would change the file's name.
pub fn is_allowed(quoting: Quoting, piece: Piece, char: Char) -> Bool {
  if quoting.is_break(char) { not piece.has_tail() } else { char != ' ' or piece.divider == char }
}

// Whether `typed` takes the suffix's place. Only a character that ends the piece or the word can,
// since any other would stick to the candidate. A space after a comma is just spacing, and leaves
// it there.
pub fn Suffix.gives_way_to(
  self,
  typed: Char,
  quoting: Quoting,
  removers: Str,
  dividers: Str,
) -> Bool {
  if not removers.char_list().has(typed) { return false }
  if pieces.is_divider(quoting, dividers.char_list(), typed) { return true }

  is_spacing = typed == ' ' and quoting.is_break(@char)
  quoting.is_break(typed) and not is_spacing and not @is_before_tail
}

// Whether `line` is the piece's line with just that piece replaced, by the candidate and its
// suffix.
pub spec fn is_finished_with(
  quoting: Quoting,
  piece: Piece,
  line: Line,
  candidate: Candidate,
) -> Bool {
  text = candidate.text.char_list()
  match candidate.suffix {
    some(char) if piece.divider == char => {
      size = piece.divider_size()
      if size > min(line.before.size, piece.rest.size) { return false }
      written = line.before[..line.before.size - size]
      writer.is_written_as(quoting, piece, written, text, candidate.is_literal)
        and spellings.is_inside(parse(quoting, written).mode, piece.reading.mode.open_quote())
        and line.before == written + piece.rest[..size]
        and line.after == piece.rest[size..]
    }
    some(char) if quoting.is_break(char) and piece.has_tail() => {
      writer.is_finished_as(quoting, piece, line, text, candidate.is_literal)
    }
    some(char) if quoting.is_break(char) => {
      if line.before.last() != char { return false }
      written = line.before[..line.before.size - 1]
      writer.is_written_as(quoting, piece, written, text, candidate.is_literal)
        and spellings.is_inside(parse(quoting, written).mode, none)
        and line.after == if piece.rest.first() == char { piece.rest[1..] } else { piece.rest }
    }
    none | some(' ') => writer.is_finished_as(quoting, piece, line, text, candidate.is_literal)
    some(char) => {
      writer.is_rewritten_as(
        quoting,
        piece,
        line,
        if text.last() == char { text } else { text + [char] },
        candidate.is_literal,
      )
    }
  }
}

// Whether finishing the piece as `text` adds a suffix that wasn't in the line or the candidate.
pub spec fn adds_suffix(quoting: Quoting, piece: Piece, text: [Char], suffix: Char?) -> Bool {
  char = suffix else return false
  if quoting.is_break(char) {
    not piece.has_tail() and piece.rest.first() != char
  } else {
    char != ' ' and text.last() != char and piece.divider != char
  }
}
