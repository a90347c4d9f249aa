// Completes drawn words that hold expansions, with the caret at each place, and judges the result
// by what a shell would expand in it.

import completion { Candidate, Line, Options, Quoting, Session }
import /src/plain_expansions

type Picks = List<u8> where it.size <= 4

fn text_of(tokens: [Text], picks: Picks) -> Text {
  picks.map(pick => tokens[Int(pick) % tokens.size]).join("")
}

const scraps: List<Text> = [
  "a",
  "B",
  "/",
  "$",
  "$a",
  "!",
  "*",
  "`",
  "}",
  "\"",
  "'",
  "\\\n",
  `\$`,
  `"${a`,
  `"${!a}`,
  `"${B:-$a!\$}`,
  `"$(a ! B)`,
]

// What a candidate adds to the word.
const additions: List<Text> = ["a", "/", "!", "$", "}", " ", "\"", "\n"]

data Trial { is_upper_case: Bool, has_dividers: Bool, added: Picks }

fn Trial.session(self) -> Session {
  dividers = if @has_dividers { "/" } else { "" }
  Session(Quoting.posix("~$"), Options { case: :insensitive, dividers })
}

// Returns one name that continues the word, and one that fills it in at the caret.
fn Trial.names(self, line: Line, added: Str) -> List<Text> {
  whole = @session().text_without_tail(line)
  front = @session().word(line).text_before_caret()
  [whole + added, front + added + whole[front.size..]].map(name => {
    if @is_upper_case { name.upper_ascii() } else { name }
  })
}

fn quoting_in(expansion: Str) -> List<u8> { expansion.bytes.filter(byte => byte is '\\' | '"') }

test "every expansion in a completed word was spelled by the person or the candidate" (
  trial: Trial,
  picks: Picks,
) {
  word = text_of(scraps, picks)
  typed = plain_expansions.spelled_in(word.replace("\\\n", ""))
  for caret in 0..=word.size {
    line = Line(word, caret)
    extent = trial.session().word(line)
    if extent.start() > 0 or extent.end() < word.size { continue }

    for text in trial.names(line, text_of(additions, trial.added)) {
      var session = trial.session()
      completed = session.tab(line, [Candidate { text, suffix: none }]).line.text()
      spelled = plain_expansions.spelled_in(text)
      for found in plain_expansions.found_in(completed) {
        if not plain_expansions.has_brackets(found) { continue }

        // Brackets that are still open take in the closing quote. Between them, the person may
        // have spelled one stretch and the candidate another, but Tab adds no quoting of its own.
        expansion = found.trim_suffix("\"")
        is_typed = typed.any(other => quoting_in(other).starts_with(quoting_in(expansion)))
        if not spelled.has(expansion) and not is_typed {
          panic("{word} became {completed}, in which nobody spelled {found}")
        }
      }
    }
  }
}
