// The ways to arrive at a completed word, for the scripts that have another program read it.

import completion { Candidate, Line, Options, Outcome, Quoting, Reply, Session }

pub type Journey =
  | finished
  | extended_then_finished
  | selected
  | accepted
  | selected_then_typed_suffix
  | folder_then_file
  | suffix_removed
  | separator_removed
  | separator_replaced
  | before_another_word

// A line of completed words, and what another reader should split it into.
pub data Sample { line: Text = "", words: List<Text> = [] }

// Completes a word for each ASCII character in several positions. Each is begun as `opening`, in
// which ^ is the caret, and is followed by `gap`.
pub fn sample(quoting: Quoting, gap: Char, opening: Str, journey: Journey) -> Sample {
  (before, after) = opening.cut('^')
  var sample = Sample {}
  for code in 1..128 {
    char = Char(u8(code))
    for ending in ["{char}", "{char}a", "a{char}{char}é", "\\{char}"] {
      rest = if journey is :before_another_word { "{gap}next" } else { "" }
      line = Line.around_caret(before, (after else "") + rest)
      var field = Field {
        session: Session(quoting, Options { suffix_removers: "{gap}" }),
        line,
        gap,
      }

      text = field.session.word(line).text() + ending
      sample.words += field.travel(journey, text)
      sample.line += field.line.text()
    }
  }

  // Some readers take a final gap for the start of an empty word.
  sample.line += "end"
  sample.words.push("end")
  sample
}

// Compares the words that a reader printed, each followed by a NUL, and logs the first wrong one.
pub fn Sample.is_read_as(self, printed: Str, context: Str) -> Bool {
  found = printed.split('\0').list()
  for index, word in @words + [""] {
    if found.get(index) != word {
      Log.line("{context}: expected {word}, but read {found.get(index) else "nothing"}")
      return false
    }
  }

  found.size == @words.size + 1
}

type Field { session: Session, line: Line, gap: Char }

// Returns the words that the line should then hold. It always ends in a gap.
fn Field.travel(edit self, journey: Journey, text: Str) -> List<Text> {
  file = Candidate { text, suffix: @gap }
  pair = [
    Candidate { text: "{text}1", suffix: @gap },
    Candidate { text: "{text}2 '\"", suffix: @gap },
  ]
  folder = Candidate { text: "{text}d", suffix: '/' }
  match journey {
    :finished => {
      @tab([file], :finished)
      [text]
    }
    :extended_then_finished => {
      @tab(pair, :extended)
      @type_char('2', :edited)
      @tab(pair, :finished)
      [pair[1].text]
    }
    :selected => {
      @select_last(pair)
      @append_gap()
      [pair[1].text]
    }
    :accepted => {
      @select_last(pair)
      @show(@session.accept(@line), :finished)
      [pair[1].text]
    }
    :selected_then_typed_suffix => {
      @select_last([pair[0], folder])
      @type_char('/', :finished)
      @tab([Candidate { text: "{text}d/x", suffix: @gap }], :finished)
      ["{text}d/x"]
    }
    :folder_then_file => {
      @tab([folder], :finished)
      @tab([Candidate { text: "{text}d/{text}", suffix: @gap }], :finished)
      ["{text}d/{text}"]
    }
    :suffix_removed | :separator_removed => {
      candidate = if journey is :suffix_removed { file } else { folder }
      @tab([candidate], :finished)
      @show(@session.remove_suffix(@line), :edited)
      @type_char(@gap, :edited)
      [candidate.text]
    }
    :separator_replaced => {
      @tab([folder], :finished)
      @type_char(@gap, :edited)
      [folder.text]
    }
    :before_another_word => {
      @tab([file], :finished)
      @append_gap()
      [text, "next"]
    }
  }
}

// Adds a gap at the end of the line, without telling the session.
fn Field.append_gap(edit self) {
  var text = @line.text()
  text.push_char(@gap)
  @line = Line.around_caret(text)
}

fn Field.select_last(edit self, pair: [Candidate]) {
  for outcome in [Outcome.extended, :listed, :selected, :selected] { @tab(pair, outcome) }
}

fn Field.tab(edit self, candidates: [Candidate], expected: Outcome) {
  @show(@session.tab(@line, candidates), expected)
}

fn Field.type_char(edit self, char: Char, expected: Outcome) {
  @show(@session.type_char(@line, char), expected)
}

fn Field.show(edit self, take reply: Reply, expected: Outcome) {
  if reply.outcome != expected {
    panic("a key didn't have the outcome that its journey needs")
  }

  @line = reply.line
}
