// Finds the piece of a word that Tab completes. The word's head comes before it, and its tail
// after.

import ./conventions { Quoting }
import ./lines { Line }
import ./matching { Candidate, Case }
import ./reader { Mode, Reading, parse }
import ./unread
import ./words { Word }

// A line, split around one piece. `raw` is the piece as it was typed, and `reading` is what it
// means. `lead` ends with the head, and `rest` begins with the tail.
pub type Piece {
  internal readonly lead: List<Char>,
  internal readonly raw: List<Char>,
  internal readonly rest: List<Char>,
  internal readonly reading: Reading,
  // The head may have opened a quote.
  internal readonly start_mode: Mode,
  // The divider that the tail begins with, or none if there's no tail.
  internal readonly divider: Char?,
}

pub fn Piece.has_tail(self) -> Bool { @divider is not none }

// Returns how many typed characters the tail's first divider takes up, with any escape on it.
pub fn Piece.divider_size(self) -> Int {
  if @rest.first() == @divider { 1 } else { 2 }
}

// A place in a word: after `raw_size` typed characters, and `text_size` unquoted ones.
data Cut { raw_size: Size = 0, text_size: Size = 0, mode: Mode = :bare }

// Where a piece may start, from left to right, and where it ends, before any `divider`.
data Bounds { starts: List<Cut>, end: Cut, divider: Char? = none }

// Returns the longest piece at the caret that some candidate matches, or else the shortest.
pub fn Piece.at_caret(
  quoting: Quoting,
  dividers: [Char],
  line: Line,
  word: Word,
  case: Case,
  candidates: [Candidate],
) -> Piece {
  Bounds { starts, end, divider } = Bounds.find(quoting, dividers, line, word)
  text = word.reading.text[..end.text_size]
  start = starts[matching.first_start(case, text, starts.map(cut => cut.text_size), candidates)]
  Piece {
    lead: word.lead + word.raw[..start.raw_size],
    raw: word.raw[start.raw_size..end.raw_size],
    rest: word.raw[end.raw_size..] + word.rest,
    reading: Reading { mode: end.mode, text: text[start.text_size..] },
    start_mode: start.mode,
    divider,
  }
}

// Returns what the head and the piece read as together.
pub fn text_without_tail(quoting: Quoting, dividers: [Char], line: Line, word: Word) -> List<Char> {
  word.reading.text[..Bounds.find(quoting, dividers, line, word).end.text_size]
}

fn Bounds.find(quoting: Quoting, dividers: [Char], line: Line, word: Word) -> Bounds {
  var starts: List<Cut> = [Cut {}]
  word_end = Cut.after(word.raw.size, word.reading)
  if dividers.is_empty() { return Bounds { starts, end: word_end } }

  is_unread = unread.coverage(quoting, word.lead, word.raw)
  var reading = Reading {}, here = Cut {}, previous = Cut {}
  for index, char in word.raw {
    effect = reading.advance(quoting, char)
    next = Cut.after(index + 1, reading)
    is_text = effect is :add | :add_after(_)
    if is_text and is_divider(quoting, dividers, char) and not is_unread[index] {
      if word.lead.size + index >= line.before.size {
        // An escape goes with its divider, but one that turns out to be ordinary ends the piece.
        is_escaped = effect is :add and here.mode is :after_escape | :after_quoted_escape(_)
        end = if is_escaped { previous } else { Cut { ..here, text_size: next.text_size - 1 } }
        return Bounds { starts, end, divider: char }
      }

      starts.push(next)
    }

    previous = here
    here = next
  }

  Bounds { starts, end: word_end }
}

fn Cut.after(raw_size: Size, reading: Reading) -> Cut {
  Cut { raw_size, text_size: reading.text.size, mode: reading.mode }
}

// A character that has a role in the conventions doesn't divide words, even if the caller lists it.
pub fn is_divider(quoting: Quoting, dividers: [Char], char: Char) -> Bool {
  dividers.has(char) and not quoting.needs_protection(char)
}

// Whether the piece is within one word, and reads as it says.
internal spec fn Piece.is_sound(self, quoting: Quoting) -> Bool {
  head = parse(quoting, @lead)
  parsed = parse(quoting, @lead + @raw)
  head.mode == @start_mode
    and @start_mode is :bare | :quoted(_)
    and parsed.breaks == head.breaks
    and parsed.mode == @reading.mode
    and if @divider is some(divider) {
      @is_before(quoting, divider)
    } else {
      parsed.text == head.text + @reading.text and words.can_follow(quoting, @reading.mode, @rest)
    }
}

// Whether `divider` is read right after the piece, and inside whichever quote that left open.
spec fn Piece.is_before(self, quoting: Quoting, divider: Char) -> Bool {
  size = @divider_size()
  if @rest.get(size - 1) != divider or quoting.needs_protection(divider) { return false }
  text = parse(quoting, @lead).text + @reading.text
  past = parse(quoting, @lead + @raw + @rest[..size])
  past.text == text + [divider]
    and past.mode.open_quote() == @reading.mode.open_quote()
    and (size == 1
      or (quoting.escape == @rest[0]
        and @reading.mode is :bare | :quoted(_) | :after_quote(_)
        and parse(quoting, @lead + @raw).text == text))
}
