// Finds the piece of a word that Tab completes. What comes before it in the word is the head.

import ./conventions { Quoting }
import ./lines { Line }
import ./matching { Candidate, Case }
import ./reader { Mode, Reading, parse }
import ./unread
import ./words { Word }

// A line, split around one piece. `raw` is the piece as it was typed, and `reading` is what it
// means. `lead` ends with the head.
pub type Piece {
  internal readonly lead: List<Char>,
  internal readonly raw: List<Char>,
  internal readonly rest: List<Char>,
  internal readonly reading: Reading,
  // The head may have opened a quote.
  internal readonly start_mode: Mode,
}

// A place in a word: after `raw_size` typed characters, and `text_size` unquoted ones.
data Cut { raw_size: Size = 0, text_size: Size = 0, mode: Mode = :bare }

// Returns the longest piece at the caret that some candidate matches, or else the shortest.
pub fn Piece.at_caret(
  quoting: Quoting,
  dividers: [Char],
  line: Line,
  word: Word,
  case: Case,
  candidates: [Candidate],
) -> Piece {
  starts = find_starts(quoting, dividers, line, word)
  text = word.reading.text
  start = starts[matching.first_start(case, text, starts.map(cut => cut.text_size), candidates)]
  Piece {
    lead: word.lead + word.raw[..start.raw_size],
    raw: word.raw[start.raw_size..],
    rest: word.rest,
    reading: Reading { mode: word.reading.mode, text: text[start.text_size..] },
    start_mode: start.mode,
  }
}

// Returns the places where the piece may start, from left to right.
fn find_starts(quoting: Quoting, dividers: [Char], line: Line, word: Word) -> List<Cut> {
  var starts: List<Cut> = [Cut {}]
  if dividers.is_empty() { return starts }

  is_unread = unread.coverage(quoting, word.lead, word.raw)
  var reading = Reading {}
  for index, char in word.raw {
    effect = reading.advance(quoting, char)
    is_text = effect is :add | :add_after(_)
    if not is_text or not is_divider(quoting, dividers, char) or is_unread[index] { continue }
    if word.lead.size + index >= line.before.size { break }

    starts.push(Cut { raw_size: index + 1, text_size: reading.text.size, mode: reading.mode })
  }

  starts
}

// A character that has a role in the conventions doesn't divide words, even if the caller lists it.
pub fn is_divider(quoting: Quoting, dividers: [Char], char: Char) -> Bool {
  dividers.has(char) and not quoting.needs_protection(char)
}

// Whether the piece is within one word, and reads as it says.
internal spec fn Piece.is_sound(self, quoting: Quoting) -> Bool {
  head = parse(quoting, @lead)
  parsed = parse(quoting, @lead + @raw)
  head.mode == @start_mode
    and @start_mode is :bare | :quoted(_)
    and parsed.breaks == head.breaks
    and parsed.mode == @reading.mode
    and parsed.text == head.text + @reading.text
    and words.can_follow(quoting, @reading.mode, @rest)
}
