// Has bash read words that were completed after a typed variable. Each has to stand for its
// candidate, either as it's spelled or with that same variable expanded. A literal one has to be
// as it's spelled.
import completion { Candidate, Line, Options, Quoting, Session }
import ./support/shells

const value = "/value"

const endings: List<Text> = ["/a", "/a b", "/A b", "/a\nb", "/a!$(echo no)", `/a\'; echo no; #`]

// The ways to begin a word, in which V is the variable or the start of it.
const beginnings: List<Text> = ["V", `V\`, `"V`, `"V"`, `"V"\`, "'V"]

// The same, for a word that goes on past the whole variable.
const paths: List<Text> = ["V/a", "V/'a", `V/"a`, "V'/a", `"V/a`, `"V"/a`, `"V"/'a`, `"V"'/a`]

data Trial { typed: Text, variable: Text, must_expand: Bool = false }

fn trials() -> List<Trial> {
  var all = ["$'", `$"`, "$'D", `$"D`, "$\\\n'D"].map(typed => Trial { typed, variable: "$DIR" })
  for spelling in ["$DIR", "$DIr", "$Dir", "$dir", `${DIR}`, `${Dir}`, `${dir}`] {
    variable = spelling.upper_ascii()
    for beginning in beginnings {
      for size in 1..=spelling.size {
        all.push(Trial { typed: beginning.replace("V", spelling[..size]), variable })
      }
    }

    for path in paths {
      all.push(Trial {
        typed: path.replace("V", spelling),
        variable,
        must_expand: spelling == "$DIR",
      })
    }
  }

  all
}

fn Trial.passes(self, ending: Str, is_literal: Bool) -> Bool {
  text = @variable + ending
  var session = Session(Quoting.posix("~$"), Options { case: :insensitive })
  word = session.tab(Line.around_caret(@typed), [Candidate { text, is_literal }]).line.text()

  // A syntax error is just a wrong answer, so that the other trials still run.
  printed = shells.output("bash", "DIR={value}\nprintf '<%s>' {word}\n", :allowing_errors)
  is_right = (printed == "<{value}{ending}>" and not is_literal)
    or (printed == "<{text}>" and (is_literal or not @must_expand))
  if not is_right {
    Log.line("{@typed} became {word}, which bash read as {printed}")
  }

  is_right
}

fn main() -> u8 { shells.check_with_bash(passes_every_trial) }

fn passes_every_trial() -> Bool {
  var failures = 0
  for trial in trials() {
    for ending in endings {
      if not trial.passes(ending, false) or not trial.passes(ending, true) { failures += 1 }
    }
  }

  failures == 0
}
