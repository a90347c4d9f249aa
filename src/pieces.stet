// Finds the piece of a word that Tab completes.

import ./conventions { Quoting }
import ./reader { Reading, parse }
import ./words { Word }

// A line, split around one piece. `raw` is the piece as it was typed, and `reading` is what it
// means.
pub type Piece {
  internal readonly lead: List<Char>,
  internal readonly raw: List<Char>,
  internal readonly rest: List<Char>,
  internal readonly reading: Reading,
}

// Returns the piece that's all of the word.
pub fn Piece.of(word: Word) -> Piece {
  Piece { lead: word.lead, raw: word.raw, rest: word.rest, reading: word.reading }
}

// Whether the piece is within one word, and reads as it says.
internal spec fn Piece.is_sound(self, quoting: Quoting) -> Bool {
  parsed = parse(quoting, @lead + @raw)
  words.is_between_words(quoting, @lead)
    and parsed.breaks == parse(quoting, @lead).breaks
    and parsed.mode == @reading.mode
    and parsed.text == @reading.text
    and words.can_follow(quoting, @reading.mode, @rest)
}
