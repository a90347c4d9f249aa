// Has Python's csv and shlex read words that were completed under the conventions that no shell
// has.
import completion { Quote, Quoting }
import exec
import ./support/journeys { Journey }

// Each has a reader of the same name in support/split.py.
table Dialect   | gap: Char {
  double_quotes | ' '
  comma_list    | ','
  escape_only   | ':'
  two_quotes    | ';'
}

fn Dialect.quoting(self) -> Quoting {
  match self {
    :double_quotes => Quoting.double_quotes()
    :comma_list => Quoting.new(",\r\n", [Quote('\'', is_doubled: true)])
    :escape_only => Quoting.new(":\r\n", escape: '\\')
    :two_quotes => Quoting.new(";,", [Quote('|'), Quote('"', escapable: "\"")], '%')
  }
}

// A csv reader only takes a quote that's around a whole field.
fn Dialect.openings(self) -> List<Text> {
  match self {
    :double_quotes => ["^", `"^`, `"a^"`, `"a"""^`]
    :comma_list => ["^", "'^", "'a^'", "'a'''^"]
    :escape_only => ["^", `a\:^`]
    :two_quotes => ["^", "|^", `"^`, `|a|"%"^"`]
  }
}

fn main() -> u8 {
  var failures = 0
  for dialect in Dialect.all {
    var all = journeys.Sample {}
    for opening in dialect.openings() {
      for journey in Journey.all {
        sample = journeys.sample(dialect.quoting(), dialect.gap, opening, journey)
        all.line += if all.line.is_empty() { sample.line } else { "{dialect.gap}{sample.line}" }
        all.words += sample.words
      }
    }

    command = exec.any_command(["python3", "test/support/split.py", dialect.name])
    options = exec.Start { input_permit: exec.any_input() }
    printed = exec.output(command, options, timeout: 60s, input: all.line.bytes)
    if not all.is_read_as(printed, dialect.name) { failures += 1 }
  }

  if failures == 0 { 0 } else { 1 }
}
