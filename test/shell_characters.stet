// Has real shells read whole words that hold each ASCII character, and so checks the POSIX
// conventions' list of special characters.
import completion { Candidate, Line, Quoting, Session }
import ./support/shells

fn main() -> u8 {
  for opening in ["", "'", "\""] {
    var line = "printf '<%s>' ", expected = ""
    for code in 1..128 {
      char = Char(u8(code))
      for text in ["{char}", "{char}a", "a{char}{char}é", "\\{char}"] {
        var session = Session(Quoting.posix())
        line += session.tab(Line.around_caret(opening), [Candidate { text }]).line.text()
        expected += "<{text}>"
      }
    }

    // The person has already typed the first character of these.
    for text in ["$(echo no)", "$HOME", "*.*", "#a"] {
      var session = Session(Quoting.posix())
      line += session.tab(Line.around_caret(opening + text[..1]), [Candidate { text }]).line.text()
      expected += "<{text}>"
    }

    printed = shells.output("sh", line)
    if printed != expected {
      Log.line("the shell misread words begun with {opening}: {printed}")
      return 1
    }
  }

  shells.check_with_bash(() => is_nothing_expanded() and can_anything_start_a_line())
}

// The proofs take the list of special characters as given, so these words check it. Each would
// change if it weren't quoted.
fn is_nothing_expanded() -> Bool {
  var script = "", expected = ""
  for opening in ["", "'", "\""] {
    for text in [
      "/de?",
      "/de*",
      "/[d]ev",
      `{a,b}`,
      `{1..3}`,
      "~",
      "a=~",
      "!!",
      "a!:b",
      "$$",
      "`id`",
    ] {
      var session = Session(Quoting.posix())
      word = session.tab(Line.around_caret(opening), [Candidate { text }]).line.text()
      script += "printf '<%s>' {word}\n"
      expected += "<{text}>"
    }
  }

  bash_prints(script, expected)
}

// Some characters are only special at the start of a line, even one that's inside a quote.
fn can_anything_start_a_line() -> Bool {
  var script = `command_not_found_handle() { printf '<%s>' "$1"; }` + "\n", expected = ""
  for opening in ["", "'", "\""] {
    for code in 1..128 {
      char = Char(u8(code))
      for text in ["{char}ear{char}x", "a\n{char}ear{char}x"] {
        // However they're quoted, bash takes these for a path or a job, and doesn't look them up.
        command = if char is '/' | '%' { "printf '<%s>' " } else { "" }
        var session = Session(Quoting.posix())
        word = session.tab(Line.around_caret(opening), [Candidate { text }]).line.text()
        script += "{command}{word}\n"
        expected += "<{text}>"
      }
    }
  }

  bash_prints(script, expected)
}

fn bash_prints(commands: Str, expected: Str) -> Bool {
  printed = shells.output("bash", commands, :with_history)
  if printed != expected { Log.line("bash expanded a completed word: {printed}") }
  printed == expected
}
