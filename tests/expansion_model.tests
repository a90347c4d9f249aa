// Completes drawn words that hold expansions, with the caret at each place, and judges the result
// by what a shell would expand in it.

import completion { Candidate, Line, Options, Quoting, Session }
import /src/helpers { picked, text_of }
import /src/plain_expansions

type Picks = List<u8> where it.size <= 4

const scraps: List<Text> = [
  "a",
  "B",
  "/",
  "$",
  "$a",
  "!",
  "*",
  "`",
  "}",
  "\"",
  "'",
  "\\\n",
  `\$`,
  `"${a`,
  `"${!a}`,
  `"${B:-$a!\$}`,
  `"$(a ! B)`,
]

// What a candidate adds to the word.
const additions: List<Text> = ["a", "/", "!", "$", "}", " ", "\"", "\n"]

data Trial { is_upper_case: Bool, has_dividers: Bool }

fn Trial.session(self) -> Session {
  dividers = if @has_dividers { "/" } else { "" }
  Session(Quoting.posix("~$"), Options { case: :insensitive, dividers })
}

// Returns one name that continues the word, and one that fills it in at the caret.
fn Trial.names(self, line: Line, added: Str) -> List<Text> {
  whole = @session().text_without_tail(line)
  front = @session().word(line).text_before_caret()
  [whole + added, front + added + whole[front.size..]].map(name => {
    if @is_upper_case { name.upper_ascii() } else { name }
  })
}

// Whether a name is only found by splitting the word, since it doesn't start with all of it.
fn Trial.splits(self, line: Line, name: Str) -> Bool {
  not name.lower_ascii().starts_with(@session().text_without_tail(line).lower_ascii())
}

fn quoting_in(expansion: Str) -> List<u8> { expansion.bytes.filter(byte => byte is '\\' | '"') }

// `sides` are the word's unquoted text, on each side of where the candidate adds to it.
fn was_typed(word: Str, sides: [Text], expansion: Str) -> Bool {
  typed = plain_expansions.spelled_in(word.replace("\\\n", ""))

  // The person may have spelled one stretch and the candidate another, but Tab adds no quoting.
  if plain_expansions.has_brackets(expansion) {
    return typed.any(other => quoting_in(other).starts_with(quoting_in(expansion)))
  }

  // A name that stops short of the candidate's has to be one that they had already gone on from.
  typed.has(expansion) and sides.any(side => {
    plain_expansions.spelled_in(side)
      .any(other => other != expansion and other.starts_with(expansion))
  })
}

fn Trial.expect_all_spelled(self, word: Str, added: Str) {
  for caret in 0..=word.size {
    line = Line(word, caret)
    extent = @session().word(line)
    if extent.start() > 0 or extent.end() < word.size { continue }

    for text in @names(line, added) {
      var session = @session()
      completed = session.tab(line, [Candidate { text, suffix: none }]).line
      spelled = plain_expansions.spelled_in(session.word(completed).text())
      front = extent.text_before_caret()
      sides: List<Text> = if @splits(line, text) {
        [front, extent.text()[front.size..]]
      } else {
        [extent.text()]
      }

      // Brackets that are still open take in the closing quote.
      unspelled = plain_expansions.found_in(completed.text())
        .map(found => copy found.trim_suffix("\""))
        .filter(found => not spelled.has(found) and not was_typed(word, sides, found))
      expect unspelled.map(found => "{found} in {completed.text()}, from {word}") == []
    }
  }
}

test "every expansion in a completed word was spelled by the person or the candidate" (
  trial: Trial,
  picks: Picks,
  added: Picks,
) {
  trial.expect_all_spelled(text_of(scraps, picks), text_of(additions, added))
}

test "no short word is completed with an expansion that nobody spelled" {
  trial = Trial { is_upper_case: each(false, true), has_dividers: each(false, true) }
  added = each(additions)
  for first in scraps {
    for second in scraps { trial.expect_all_spelled(first + second, added) }
  }
}

// Each of these is complete, so that none of the exceptions in NOTES.md quotes it.
const expanding: List<Text> = [
  "$A.",
  "=~/",
  `"$A"`,
  `"$1"`,
  `"${A}"`,
  `"$(A ! B)"`,
  `"${!A:-$B\$}"`,
]

// Tab may have to correct the case of these, or quote something in them.
const ordinary: List<Text> = [
  "x",
  "/",
  "'x y'",
  `"x"`,
  `\*`,
  "*",
  "#",
  `"!"`,
  "`X`",
  "$*",
  `${X}`,
  "$'x'",
]

fn Trial.expect_all_kept(self, parts: [Text], added: Str) {
  word = parts.join("")
  wanted =
    parts.filter(part => expanding.has(part)).flat_map(part => plain_expansions.found_in(part))
  for count in 0..=parts.size {
    line = Line(word, parts[..count].join("").size)
    [continued, filled] = @names(line, added) else panic("there are two names")
    var names = List<Text>()

    // A name that the candidate goes on with is another variable.
    if not (parts.last() == `"$A"` and added.starts_with("a")) { names.push(continued) }

    // A newline takes a new quote, which goes around the whole back.
    if @splits(line, filled)
        and not (parts[..count].last() == `"$A"` and added.starts_with("a"))
        and not added.has('\n') {
      names.push(filled)
    }

    for text in names {
      var session = Session(Quoting.posix("~$"), Options { case: :insensitive })
      reply = session.tab(line, [Candidate { text, suffix: none }])
      found = plain_expansions.found_in(reply.line.text())
      expect reply.outcome is :finished
      expect found.map(each_found => "{each_found} in {reply.line.text()}")
        == wanted.map(each_wanted => "{each_wanted} in {reply.line.text()}")
    }
  }
}

test "an expansion that was typed still expands" (is_upper_case: Bool, picks: Picks, added: Picks) {
  parts = picked(expanding + ordinary, picks)
  trial = Trial { is_upper_case, has_dividers: false }
  trial.expect_all_kept(parts, text_of(additions, added))
}
