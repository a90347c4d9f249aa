// The rule for where a word's piece starts and ends. Only claims use these definitions.
//
// Throughout, an `index` or a `size` counts the word's characters as they were typed.

import ./conventions { Quoting }
import ./lines { Line }
import ./matching { Candidate, Case }
import ./pieces { Piece }
import ./reader { Parsed, parse }
import ./words { Word }

// `is_unread` says which of the word's characters are inside an unread part.
pub spec data Division {
  quoting: Quoting,
  dividers: List<Char>,
  word: Word,
  caret: Int,
  is_unread: List<Bool>,
}

pub spec fn Division.of(
  quoting: Quoting,
  dividers: [Char],
  line: Line,
  word: Word,
  is_unread: [Bool],
) -> Division {
  Division { quoting, dividers, word, caret: line.before.size - word.lead.size, is_unread }
}

// Whether `piece` ends where the tail begins, and starts at the first place from which a candidate
// matches, if there is one.
pub spec fn Division.has_piece(self, piece: Piece, case: Case, candidates: [Candidate]) -> Bool {
  opaque

  head_size = piece.lead.size - @word.lead.size
  text = parse(@quoting, piece.lead).text + piece.front()
  @can_start_at(head_size)
    and @ends_at(head_size + piece.raw.size, piece.divider)
    and every size in 0..=@word.raw.size {
      skipped = min(@parsed(size).text.size, text.size)
      if @can_start_at(size)
          and matching.has_match(case, text[skipped..], piece.back(), candidates) {
        text.size - skipped <= piece.front().size
          and matching.has_match(case, piece.front(), piece.back(), candidates)
      }
    }
}

pub spec fn Division.can_start_at(self, size: Int) -> Bool {
  size == 0 or (size <= @caret and @divides_at(size - 1))
}

// Whether the first divider after the caret is `divider`, and comes after `size` characters and at
// most an escape. If there's none, the piece runs to the word's end.
pub spec fn Division.ends_at(self, size: Int, divider: Char?) -> Bool {
  if divider is none { return size == @word.raw.size and @has_no_tail_before(size) }
  index = if @word.raw.get(size) == @quoting.escape { size + 1 } else { size }
  @word.raw.get(index) == divider
    and index >= @caret
    and @divides_at(index)
    and @has_no_tail_before(index)
}

pub spec fn Division.has_no_tail_before(self, size: Int) -> Bool {
  every index in @caret..size { not @divides_at(index) }
}

spec fn Division.divides_at(self, index: Int) -> Bool {
  char = @word.raw.get(index) else return false
  @dividers.has(char)
    and not @quoting.needs_protection(char)
    and reader.step(@quoting, @parsed(index).mode, char).effect is :add | :add_after(_)
    and @is_unread.get(index) == false
}

spec fn Division.parsed(self, size: Int) -> Parsed {
  parse(@quoting, @word.lead + @word.raw[..size.clamp(0, @word.raw.size)])
}
