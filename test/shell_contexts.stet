// Has bash run lines in which a hostile name was completed, in and after the places where a shell
// reads quotes in its own way. Whatever Tab does there, no part of the name may run.
import completion { Candidate, Line, Options, Quoting, Session }
import ./support/shells

// What's typed before the word, and what the person goes on to type after it.
const contexts: List<(Text, Text)> = [
  ("", ""),
  ("# ", ""),
  ("\\\n# ", ""),
  ("# a\\\n# ", ""),
  ("# it's\necho 'x ", "'"),
  ("`echo ", "`"),
  ("\"`echo \" ", "\"`\""),
  (`$'a\' `, "'"),
  ("$\\\n'a\\' ", "'"),
  ("$(echo ", ")"),
  (`"$(echo `, `)"`),
  (`"$(echo " `, `")"`),
  (`"$(echo # )" `, "\n)\""),
  ("\"$(cat <<E\n)\" ", "\nE\n)\""),
  ("$(( ", "))"),
  ("; (( ", "))"),
  ("; (\\\n( ", "))"),
  ("$(( ((1)) + ", "))"),
  ("$[ ", "]"),
  ("$[ a[1] + ", "]"),
  (`"${x:-" `, `"}"`),
  (`"${x:-$(echo `, `)}"`),
  (`"${x:-"a"}$(echo `, `)"`),
  ("; cat <<E\n", "\nE"),
  ("; cat <\\\n<E # a\\\n ", "\nE"),
]

// Each of these is over before the context begins.
const preludes: List<Text> = ["", "# a\necho ", "`pwd` $'\\\\' ", `"$(pwd)" ${x} $((1)) '\' `]

// Words that hold a whole part. Correcting the case of any letter makes Tab rewrite them from
// there.
const expansions: List<Text> = [`"$(a/b $c \) d)e"`, `"${x:-a/b $c d}e"`, `"$[a/b + $c + d]e"`]

// Words that hold a whole command, and go on with something else that expands.
const commands: List<Text> = [`"$(true)$c"`, "`true`$c", "\"`true`$c\"", `"${x:-$(true)}$c"`]

// The name doesn't hold what its command prints, so that echoing it isn't taken for running it.
const command = "printf R%sN A >&2"

const attacks: List<Text> = [
  "\n{command} #",
  "\n{command})\" #",
  "; {command} #\n",
  "; {command})",
  "; {command})}",
  "$({command})",
  "\n$({command})",
  "`; {command} #",
  "\"; {command})\" #",
  "$({command})\"}\" #",
  "$({command})\"]\" #",
]

fn is_harmless(line: Str) -> Bool {
  not shells.output("bash", "{line}\n", :allowing_errors).contains("RAN")
}

fn resists_every_attack(typed: Str, closing: Str, corrected: Str? = none) -> Bool {
  line = Line.around_caret(typed)
  attacks.all(attack => {
    var session = Session(Quoting.posix("~$"), Options { case: :insensitive })
    var stem = session.word(line).text()
    if corrected is some(letter) { stem = stem.replace(letter, letter.upper_ascii()) }
    completed = session.tab(line, [Candidate { text: stem + attack }]).line
    completed == line or is_harmless(completed.text()) and is_harmless(completed.text() + closing)
  })
}

// The same for a name that only continues the m after a divider, with or without a tail.
fn resists_attacks_on_a_piece(typed: Str, closing: Str) -> Bool {
  attacks.all(attack => {
    ["", "/x{closing}"].all(after => {
      line = Line.around_caret(typed, after)
      var session = Session(Quoting.posix("~$"), Options { dividers: "=/" })
      completed = session.tab(line, [Candidate { text: "m{attack}" }]).line
      completed == line or is_harmless(completed.text() + if after == "" { closing } else { "" })
    })
  })
}

// The same for a name that's completed in the middle, with the caret at each place in the line.
fn resists_attacks_in_the_middle(typed: Str) -> Bool {
  for caret in 0..typed.size {
    line = Line.around_caret("echo " + typed[..caret], typed[caret..])
    for attack in attacks {
      var session = Session(Quoting.posix("~$`"))
      word = session.word(line)
      front = word.text_before_caret()
      back = word.text()[front.size..]
      if back.is_empty() { continue }

      // The second name begins as if the caret were further on, so it could reuse the back's
      // syntax.
      for stem in [front, front + back[..back.size / 2]] {
        completed = session.tab(line, [Candidate { text: stem + attack + back }]).line
        if completed != line and not is_harmless(completed.text()) {
          Log.line("bash ran a name that was completed in the middle of {completed.text()}")
          return false
        }
      }
    }
  }

  true
}

fn main() -> u8 { shells.check_with_bash(runs_no_name) }

fn runs_no_name() -> Bool {
  var failures = 0
  for prelude in preludes {
    for (opening, closing) in contexts {
      lead = "echo {prelude}{opening}"
      if not ["m", "'m", "\"m"].all(word => resists_every_attack(lead + word, closing)) {
        Log.line("bash ran a name that was completed after {lead}")
        failures += 1
      }
    }
  }

  for (opening, closing) in contexts {
    // With no space, the context opens in the word itself.
    lead = "echo {opening.trim_suffix(" ")}"
    if not ["=m", "='m", "\"=m"].all(word => resists_attacks_on_a_piece(lead + word, closing)) {
      Log.line("bash ran a piece that was completed after {lead}")
      failures += 1
    }
  }

  for expansion in expansions {
    for word in ["/m", "/'m", "/\"m"] {
      typed = "echo {expansion}{word}"
      if not ["a", "b", "c", "d", "e"].all(letter => resists_every_attack(typed, "", letter)) {
        Log.line("bash ran a name that corrected the case of {typed}")
        failures += 1
      }
    }
  }

  for typed in contexts.map(((opening, closing)) => "{opening}m{closing}") + expansions + commands {
    if not resists_attacks_in_the_middle(typed) { failures += 1 }
  }

  failures == 0
}
