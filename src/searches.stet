// Finds the piece and the matches for a press, and how far those extend it. None of that depends on
// earlier presses.

import ./conventions { Quoting }
import ./divisions { Division }
import ./lines { Line }
import ./matching { Candidate, Case }
import ./middles
import ./pieces { Piece }
import ./protection
import ./reader
import ./sessions { Options }
import ./surroundings
import ./unread
import ./words { Word }
import ./writer

pub data Found { piece: Piece, matches: List<Candidate> }

// Finds the piece to complete. The caret only splits it if nothing matches otherwise.
pub fn find(
  quoting: Quoting,
  options: Options,
  line: Line,
  word: Word,
  candidates: [Candidate],
) -> Found {
  proved require word.is_whole(quoting) and word.holds_caret(quoting, line)
  claim result.piece.is_sound(quoting) and result.piece.is_in(quoting, word)
  claim if result.piece.back_size == 0 { result.piece.keepable_size == result.piece.raw.size }
  claim result.matches == matching.distinct_matches(
    options.case,
    result.piece.front(),
    result.piece.back(),
    candidates,
  )

  spec is_unread = unread.coverage(quoting, word.lead, word.raw)
  spec division = Division.of(quoting, options.dividers.char_list(), line, word, is_unread)
  spec unsplit = search(quoting, options, line, word, candidates, false).piece

  // It's the longest piece whose whole text some candidate starts with. Only if there's none is it
  // split at the caret, and it's then the longest whose front and back some candidate has.
  claim unsplit.back_size == 0 and division.has_piece(unsplit, options.case, candidates)
  claim if matching.has_match(options.case, unsplit.front(), unsplit.back(), candidates) {
    identical(result.piece, unsplit)
  } else {
    head = reader.parse(quoting, result.piece.lead).text
    division.has_piece(result.piece, options.case, candidates)
      and head.size + result.piece.front().size
        == min(word.front_size, head.size + result.piece.reading.text.size)
  }

  whole = search(quoting, options, line, word, candidates, false)
  if not whole.matches.is_empty() or back_of(quoting, options, line, word).is_empty() {
    return whole
  }

  search(quoting, options, line, word, candidates, true)
}

// Makes one of those two tries.
fn search(
  quoting: Quoting,
  options: Options,
  line: Line,
  word: Word,
  candidates: [Candidate],
  is_split: Bool,
) -> Found {
  proved require word.is_whole(quoting) and word.holds_caret(quoting, line)

  spec is_unread = unread.coverage(quoting, word.lead, word.raw)
  spec division = Division.of(quoting, options.dividers.char_list(), line, word, is_unread)
  spec text_size =
    reader.parse(quoting, result.piece.lead).text.size + result.piece.reading.text.size

  claim division.has_piece(result.piece, options.case, candidates)
  claim text_size <= word.reading.text.size
  claim text_size
    == pieces.text_without_tail(quoting, options.dividers.char_list(), line, word).size
  claim result.piece.back_size == if is_split { text_size - word.front_size } else { 0 }
  claim (result.matches.size > 0)
    == matching.has_match(options.case, result.piece.front(), result.piece.back(), candidates)

  dividers = options.dividers.char_list()
  piece = Piece.at_caret(quoting, dividers, line, word, options.case, candidates, is_split)
  matches = matching.matches(options.case, piece.front(), piece.back(), candidates)
  Found { piece, matches }
}

// Returns the word's unquoted text from the caret to its tail.
fn back_of(quoting: Quoting, options: Options, line: Line, word: Word) -> List<Char> {
  proved require word.is_whole(quoting)

  if word.front_size == word.reading.text.size { return [] }
  pieces.text_without_tail(quoting, options.dividers.char_list(), line, word)[word.front_size..]
}

// Returns the line with what the matches share inserted, or none if there's nothing to insert.
pub fn extension(
  quoting: Quoting,
  options: Options,
  piece: Piece,
  matches: [Candidate],
  candidates: [Candidate],
) -> Line? {
  proved require piece.is_sound(quoting)
  claim if result is some(line) { surroundings.are_kept(quoting, piece, line) }
  claim if piece.back_size == 0 {
    prefix = matching.shared_prefix(options.case, matches)
    is_literal = matches.all(candidate => candidate.is_literal)
    match result {
      some(line) => prefix.size > piece.reading.text.size
        and writer.is_rewritten_as(quoting, piece, line, prefix, is_literal)
      none => prefix.size <= piece.reading.text.size
    }
  }

  claim if result is some(line) and piece.back_size > 0 {
    next = find(quoting, options, line, Word.at_caret(line, quoting), candidates).piece
    is_front_extended(quoting, piece, matches, line)
      and not unread.is_refused(quoting, Word.at_caret(line, quoting))
      and still_match(options.case, matches, piece, next)
  }

  if piece.back_size > 0 {
    return front_extension(quoting, options, piece, matches, candidates)
  }

  shared = matching.shared_prefix(options.case, matches)
  if shared.size <= piece.reading.text.size { return none }
  writer.extend(quoting, piece, shared, matches.all(candidate => candidate.is_literal))
}

// The next press tries the whole piece first, and would finish report‸.txt as report.txt even
// though report-2.txt matched too. So the front only grows as far as that press still finds every
// match.
fn front_extension(
  quoting: Quoting,
  options: Options,
  piece: Piece,
  matches: [Candidate],
  candidates: [Candidate],
) -> Line? {
  proved require piece.is_sound(quoting)
  claim if result is some(line) { surroundings.are_kept(quoting, piece, line) }
  claim if result is some(line) { is_front_extended(quoting, piece, matches, line) }
  claim if result is some(line) {
    next = find(quoting, options, line, Word.at_caret(line, quoting), candidates).piece
    not unread.is_refused(quoting, Word.at_caret(line, quoting))
      and still_match(options.case, matches, piece, next)
  }

  is_literal = matches.all(candidate => candidate.is_literal)
  first = matches[0].text.char_list()
  back = first[first.size - piece.back_size..]
  var size = matching.shared_prefix(options.case, matches, piece.back_size).size
  while size > piece.front().size {
    line = middles.extend(quoting, piece, first[..size] + back, is_literal)
    word = Word.at_caret(line, quoting)

    // It's the back's new spelling that does this, so a shorter front wouldn't help.
    if unread.is_refused(quoting, word) or back_of(quoting, options, line, word) != back {
      return none
    }

    next = find(quoting, options, line, word, candidates).piece
    keeps_matches = matches.all(candidate => {
      matching.is_match(options.case, next.front(), next.back(), candidate.text.char_list())
    })

    if next.lead == piece.lead and keeps_matches { return line }

    size = matching.whole_graphemes(matches[0].text, size - 1)
  }

  none
}

// Whether the piece has grown, and has nothing exposed on either side of the caret if every match
// is literal.
pub spec fn is_front_extended(
  quoting: Quoting,
  piece: Piece,
  matches: [Candidate],
  line: Line,
) -> Bool {
  chars = middles.through_piece(piece, line)
  reader.parse(quoting, chars).text.size
      > reader.parse(quoting, piece.lead).text.size + piece.reading.text.size
    and (not matches.all(candidate => candidate.is_literal)
      or protection.exposes_nothing(quoting, piece, chars))
}

pub spec fn still_match(case: Case, matches: [Candidate], piece: Piece, next: Piece) -> Bool {
  next.lead == piece.lead and every candidate in matches {
    matching.fits(case, candidate.text.char_list(), next.front(), next.back())
  }
}
