// Completes a piece with the caret anywhere in a drawn line, and judges each step by the plain
// reader. model.tests has longer series of keys, but no tails.

import completion { Candidate, Case, Line, Options, Quoting, Session }
import /src/plain_pieces { Divider }
import /src/plain_reader { Drawn, Rules }
import /src/plain_unread

const tokens: List<Text> =
  "a|B|é|/|/|,| |'|\"|\"|\\|\n|$|~|*|!|#|`|`a/`|$\{a/}|$\{!a}|\"$(a/)|\\/".split('|')
    .map(token => "{token}")

type Picks = List<u8> where it.size <= 5

fn text_of(picks: Picks) -> Text { picks.map(pick => tokens[Int(pick) % tokens.size]).join("") }

table Dividers | chars: Str {
  usual        | "/,"
  awkward      | "/, \n$!\\'*"
}

table Suffix | char: Char {
  space      | ' '
  slash      | '/'
  comma      | ','
  dollar     | '$'
}

// What has to stay around a piece. `lead` is the line through the head, as it was typed.
data Frame { rules: Rules, line: Text, lead: Text, head: Text, tail: Divider? }

// Expects `line` to have `inserted` for its piece. Returns the offset of its tail's first divider.
fn Frame.expect_around(self, line: Line, inserted: Str) -> Int? {
  text = line.text()
  expect text.starts_with(@lead)
  earlier = @rules.split(@lead).earlier
  tail = @tail else {
    now = @rules.split(text[..line.caret()])
    expect now.earlier == earlier and now.last == @head + inserted
    return none
  }

  // The rest is read as it was if it's typed as it was, and is in the same quote.
  expect text.ends_with(@line[tail.at..])
  at = text.size - @line.size + tail.at
  was = @rules.split(@line[..tail.at + 1])
  now = @rules.split(text[..at + 1])
  expect now.earlier == earlier and now.last == "{@head}{inserted}{tail.char}"
  expect (now.quote, now.is_open) == (was.quote, was.is_open)
  if @line[..tail.at].ends_with("\\") and not tail.text.ends_with("\\") {
    expect text[..at].ends_with("\\")
  }

  at
}

data Trial { dividers: Dividers, case: Case, start: u8, suffix: Suffix, is_literal: Bool }

fn Trial.run(self, drawn: Drawn, quoting: Quoting, line: Line, added: Str) {
  var session = Session(quoting, Options { case: @case, dividers: @dividers.chars })
  rules = drawn.rules()
  text = line.text()
  word = session.word(line)
  found = plain_pieces.dividers(rules, drawn is :posix, @dividers.chars, text[..word.end()])
  tail = found.first_where(divider => divider.at >= line.caret())
  typed: Text = tail?.text else rules.split(text[..word.end()]).last
  expect session.text_without_tail(line) == typed

  var frames: List<Frame> = [
    Frame { rules, line: text, lead: text[..word.start()], head: "", tail },
  ]
  for divider in found.filter(divider => divider.at < line.caret()) {
    frames.push(Frame {
      rules,
      line: text,
      lead: text[..divider.at + 1],
      head: divider.head(),
      tail,
    })
  }

  // The candidates continue one of the pieces, but a longer one may match them too.
  stem = @fold(typed[frames[Int(@start) % frames.size].head.size..] + added + "z")
  frame = frames.first_where(each_frame => stem.starts_with(@fold(typed[each_frame.head.size..])))
    else panic("the stem continues a piece")
  pair = ["{stem}1", "{stem}2"].map(name => Candidate {
    text: name,
    suffix: @suffix.char,
    is_literal: @is_literal,
  })

  extended = session.tab(line, pair)
  if drawn is :posix and plain_unread.refuses(text, word.start(), word.end()) {
    expect extended.outcome is :refused and extended.line == line
    return
  }

  expect extended.outcome is :extended
  _ = frame.expect_around(extended.line, stem)
  expect session.text_without_tail(extended.line) == frame.head + stem

  listed = session.tab(extended.line, pair)
  longer = session.word(extended.line)
  if drawn is :posix and plain_unread.refuses(extended.line.text(), longer.start(), longer.end()) {
    expect listed.outcome is :refused
    return
  }

  expect listed.menu is some(menu) and menu.candidates() == pair
  selected = session.tab(listed.line, []).line
  _ = frame.expect_around(selected, pair[0].text)

  var canceling = copy session
  expect canceling.cancel(selected).line == extended.line

  divider = tail else return
  accepted = session.accept(selected).line
  if divider.char == @suffix.char {
    expect frame.expect_around(accepted, pair[0].text) == accepted.caret() - 1
    expect session.remove_suffix(accepted).line == accepted
  } else if @suffix.char == ' ' or rules.breaks.char_list().has(@suffix.char) {
    expect accepted == selected and session.remove_suffix(accepted).line == selected
  } else {
    _ = frame.expect_around(accepted, "{pair[0].text}{@suffix.char}")
    expect session.remove_suffix(accepted).line == selected
  }
}

fn Trial.fold(self, text: Str) -> Text {
  if @case is :insensitive { text.upper_ascii() } else { text }
}

test "a piece is completed between its head and tail" (
  trial: Trial,
  drawn: Drawn,
  before: Picks,
  after: Picks,
  added: Picks,
) {
  line = Line.around_caret(text_of(before), text_of(after))
  trial.run(drawn, drawn.quoting(), line, text_of(added))
}

test "that holds in a shell, whatever is meant to expand" (
  trial: Trial,
  before: Picks,
  after: Picks,
  added: Picks,
) {
  line = Line.around_caret(text_of(before), text_of(after))
  for expanded in ["~", "~$", "~$`#\{}!"] {
    trial.run(:posix, Quoting.posix(expanded), line, text_of(added))
  }
}
