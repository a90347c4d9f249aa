import ./conventions { Quote, Quoting }
import ./lines { Line }
import ./matching { Candidate, Case }

// Tests write a line with ^ for its caret.
pub fn line_of(marked: Str) -> Line {
  (before, after) = marked.cut('^')
  Line.around_caret(before, after else panic("the line has no caret"))
}

pub fn marked(line: Line) -> Text {
  var text = line.text()
  text.insert(line.caret(), "^")
  text
}

// Returns the token that each drawn number stands for.
pub fn picked(tokens: [Text], picks: [u8]) -> List<Text> {
  picks.map(pick => tokens[Int(pick) % tokens.size])
}

pub fn text_of(tokens: [Text], picks: [u8]) -> Text { picked(tokens, picks).join("") }

// Returns the text as the plain models compare it. Only ASCII letters have a case there.
pub fn fold(case: Case, text: Str) -> Text {
  if case is :insensitive { text.lower_ascii() } else { text }
}

// Random text seldom has a quote in the right place, so tests draw from the awkward characters.
const alphabet = "ab A\"'\\\n$!/;,é*".char_list()

pub fn awkward(picks: [u8]) -> Text {
  Text.from_chars(picks.map(pick => alphabet[Int(pick) % alphabet.size]))
}

pub type Dialect = posix | double_quotes | verbatim | escape_only | comma_list | mixed

pub fn Dialect.quoting(self) -> Quoting {
  match self {
    :posix => Quoting.posix()
    :double_quotes => Quoting.double_quotes()
    :verbatim => Quoting.verbatim()
    :escape_only => Quoting.new(" ", escape: '\\')
    :comma_list => Quoting.new(", ", [Quote('\'', true), Quote('"', true)], special: "*")
    :mixed => Quoting.new(" ;", [Quote('"', true, "$", "!"), Quote('é', escapable: "$")], '\\')
  }
}

pub fn candidates_of(texts: [Str]) -> List<Candidate> { texts.map(text => Candidate { text }) }

pub fn Dialect.is_break(self, char: Char) -> Bool { @quoting().is_break(char) }
