// Has bash read words that hold expansions, once Tab has changed something before them, between
// them and after them. Each has to expand as it did.
import completion { Candidate, Line, Options, Quoting, Session }
import ./support/shells

// Part of a word: how it's typed, how the candidate spells it, and what bash should make of it.
data Part { typed: Text, spelled: Text, value: Text }

const variables = "USER=me D=HOME HOME=/h; set -- one"

const expansions: List<Part> = [
  Part { typed: "$USER/", spelled: "$USER/", value: "me/" },
  Part { typed: `"${USER}"`, spelled: `${USER}`, value: "me" },
  Part { typed: `"$1"`, spelled: "$1", value: "one" },
  Part { typed: `"${!D}"`, spelled: `${!D}`, value: "/h" },
  Part { typed: `"${no:-$USER\$x}"`, spelled: `${no:-$USER$x}`, value: "me$x" },
  Part { typed: `"$(test ! -e / || echo a)"`, spelled: "$(test ! -e / || echo a)", value: "a" },
]

const others: List<Part> = [
  Part { typed: "", spelled: "", value: "" },
  Part { typed: "a", spelled: "A", value: "A" },
  Part { typed: "c#*", spelled: "c#*", value: "c#*" },
  Part { typed: `"a!"'b c'`, spelled: "a!B c", value: "a!B c" },
  Part { typed: "`a`$\{b}", spelled: "`a`$\{b}", value: "`a`$\{b}" },
]

fn completed(before: Str, after: Str, candidate: Candidate, dividers: Str = "") -> Text {
  var session = Session(Quoting.posix("~$"), Options { case: :insensitive, dividers })
  session.tab(Line.around_caret(before, after), [candidate]).line.text()
}

// Returns the word as it's completed between each two of its parts, and what it should stand for.
fn trials(parts: [Part], added: Str) -> List<(Text, Text)> {
  var all = List<(Text, Text)>()
  for count in 0..=parts.size {
    (front, back) = (joined(parts[..count]), joined(parts[count..]))
    candidate = Candidate { text: front.spelled + added + back.spelled }
    all.push((completed(front.typed, back.typed, candidate), front.value + added + back.value))
  }

  all
}

fn joined(parts: [Part]) -> Part {
  Part {
    typed: parts.map(part => part.typed).join(""),
    spelled: parts.map(part => part.spelled).join(""),
    value: parts.map(part => part.value).join(""),
  }
}

fn main() -> u8 { shells.check_with_bash(expands_as_before) }

fn expands_as_before() -> Bool {
  home = Candidate { text: "$HOME", suffix: '/' }
  var all: List<(Text, Text)> = [
    (completed("\"m", "\\\n  next", Candidate { text: "my file" }), "my file><next"),
    (completed("$HO", `"/My Files"`, home, "=:,/"), "/h/My Files"),
    (completed(`"$HO`, `"'/My Files'`, home, "=:,/"), "/h/My Files"),
    (completed(`$HO"`, "", Candidate { text: "$HOME" }), "/h"),
  ]

  for first in expansions {
    for second in expansions {
      for other in others {
        for added in ["_1", " !$(echo no)"] {
          all += trials([other, first, other, second, other], added)
        }
      }
    }
  }

  script = all.map(((word, _)) => "printf '<%s>' {word}\necho\n").join("")
  printed = shells.output("bash", "{variables}\n{script}", :with_history).lines()
  for index, (word, value) in all {
    if printed.get(index) != "<{value}>" {
      Log.line("bash didn't read {word} as {value}")
      return false
    }
  }

  true
}
