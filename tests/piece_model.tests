// Completes a piece with the caret anywhere in a drawn line, and judges each step by the plain
// reader. model.tests has longer series of keys, but no tails.

import completion { Candidate, Case, Line, Options, Quoting, Session, Word }
import /src/helpers { text_of }
import /src/plain_middles { Typed }
import /src/plain_pieces { Divider }
import /src/plain_reader { Drawn, Rules }
import /src/plain_unread

const tokens: List<Text> =
  "a|B|é|/|/|,| |'|\"|\"|\\|\n|$|~|*|!|#|`|`a/`|$\{a/}|$\{!a}|\"$(a/)|\\/".split('|')
    .map(token => "{token}")

type Picks = List<u8> where it.size <= 5

table Dividers | chars: Str {
  usual        | "/,"
  awkward      | "/, \n$!\\'*"
}

table Suffix | char: Char {
  space      | ' '
  slash      | '/'
  comma      | ','
  dollar     | '$'
}

// What has to stay around a piece. `lead` is the line through the head, as it was typed.
data Frame { rules: Rules, line: Text, lead: Text, head: Text, tail: Divider? }

// Expects `line` to have `inserted` for its piece. Returns the offset of its tail's first divider.
fn Frame.expect_around(self, line: Line, inserted: Str) -> Int? {
  text = line.text()
  expect text.starts_with(@lead)
  earlier = @rules.split(@lead).earlier
  tail = @tail else {
    now = @rules.split(text[..line.caret()])
    expect now.earlier == earlier and now.last == @head + inserted
    return none
  }

  // The rest is read as it was if it's typed as it was, and is in the same quote.
  expect text.ends_with(@line[tail.at..])
  at = text.size - @line.size + tail.at
  was = @rules.split(@line[..tail.at + 1])
  now = @rules.split(text[..at + 1])
  expect now.earlier == earlier and now.last == "{@head}{inserted}{tail.char}"
  expect (now.quote, now.is_open) == (was.quote, was.is_open)
  if @line[..tail.at].ends_with("\\") and not tail.text.ends_with("\\") {
    expect text[..at].ends_with("\\")
  }

  at
}

data Trial { dividers: Dividers, case: Case, start: u8, suffix: Suffix, is_literal: Bool }

// Returns a frame for each place where the piece may start, in order.
fn Trial.frames(self, drawn: Drawn, line: Line, word: Word) -> List<Frame> {
  rules = drawn.rules()
  text = line.text()
  found = plain_pieces.dividers(rules, drawn is :posix, @dividers.chars, text[..word.end()])
  tail = found.first_where(divider => divider.at >= line.caret())
  var frames: List<Frame> = [
    Frame { rules, line: text, lead: text[..word.start()], head: "", tail },
  ]
  for divider in found.filter(divider => divider.at < line.caret()) {
    frames.push(Frame {
      rules,
      line: text,
      lead: text[..divider.at + 1],
      head: divider.head(),
      tail,
    })
  }

  frames
}

fn Trial.run(self, drawn: Drawn, quoting: Quoting, line: Line, added: Str) {
  var session = Session(quoting, Options { case: @case, dividers: @dividers.chars })
  rules = drawn.rules()
  text = line.text()
  word = session.word(line)
  frames = @frames(drawn, line, word)
  tail = frames[0].tail
  typed: Text = tail?.text else rules.split(text[..word.end()]).last
  expect session.text_without_tail(line) == typed

  // The candidates continue one of the pieces, but a longer one may match them too.
  stem = @as_offered(typed[frames[Int(@start) % frames.size].head.size..] + added + "z")
  frame = frames.first_where(
    each_frame => stem.starts_with(@as_offered(typed[each_frame.head.size..]))
  ) else panic("the stem continues a piece")
  pair = ["{stem}1", "{stem}2"].map(name => Candidate {
    text: name,
    suffix: @suffix.char,
    is_literal: @is_literal,
  })

  extended = session.tab(line, pair)
  if drawn is :posix and plain_unread.refuses(text, word.start(), word.end()) {
    expect extended.outcome is :refused and extended.line == line
    return
  }

  expect extended.outcome is :extended
  _ = frame.expect_around(extended.line, stem)
  expect session.text_without_tail(extended.line) == frame.head + stem

  listed = session.tab(extended.line, pair)
  longer = session.word(extended.line)
  if drawn is :posix and plain_unread.refuses(extended.line.text(), longer.start(), longer.end()) {
    expect listed.outcome is :refused
    return
  }

  expect listed.menu is some(menu) and menu.candidates() == pair
  selected = session.tab(listed.line, []).line
  _ = frame.expect_around(selected, pair[0].text)

  var canceling = copy session
  expect canceling.cancel(selected).line == extended.line

  divider = tail else return
  accepted = session.accept(selected).line
  if divider.char == @suffix.char {
    expect frame.expect_around(accepted, pair[0].text) == accepted.caret() - 1
    expect session.remove_suffix(accepted).line == accepted
  } else if @suffix.char == ' ' or rules.breaks.char_list().has(@suffix.char) {
    expect accepted == selected and session.remove_suffix(accepted).line == selected
  } else {
    _ = frame.expect_around(accepted, "{pair[0].text}{@suffix.char}")
    expect session.remove_suffix(accepted).line == selected
  }
}

// Where case is ignored, the candidates are in upper case, so that Tab has something to correct.
fn Trial.as_offered(self, text: Str) -> Text {
  if @case is :insensitive { text.upper_ascii() } else { text }
}

test "a piece is completed between its head and tail" (
  trial: Trial,
  drawn: Drawn,
  before: Picks,
  after: Picks,
  added: Picks,
) {
  line = Line.around_caret(text_of(tokens, before), text_of(tokens, after))
  trial.run(drawn, drawn.quoting(), line, text_of(tokens, added))
}

test "a shell's piece is completed between its head and tail, whatever is meant to expand" (
  trial: Trial,
  before: Picks,
  after: Picks,
  added: Picks,
) {
  line = Line.around_caret(text_of(tokens, before), text_of(tokens, after))
  for expanded in ["~", "~$", "~$`#\{}!"] {
    trial.run(:posix, Quoting.posix(expanded), line, text_of(tokens, added))
  }
}

// What the candidates have after the text that they share, and before the back.
table Middles     | first: Str | second: Str {
  distinct        | "1"        | "2"
  one_empty       | ""         | "2"
  like_some_backs | "a"        | "aaB"
}

fn Trial.run_split(self, drawn: Drawn, expanded: Str, line: Line, added: Str, middles: Middles) {
  quoting = if drawn is :posix { Quoting.posix(expanded) } else { drawn.quoting() }
  var session = Session(quoting, Options { case: @case, dividers: @dividers.chars })
  rules = drawn.rules()
  text = line.text()
  word = session.word(line)
  front = plain_middles.text_before(rules, text[..word.end()], line.caret())
  expect word.text_before_caret() == front

  frames = @frames(drawn, line, word)
  whole: Text = frames[0].tail?.text else rules.split(text[..word.end()]).last
  heads = frames.map(frame => frame.head)
  typed = Typed { case: @case, heads, front, back: whole[front.size..] }
  stem = front[heads[Int(@start) % heads.size].size..] + added + "z"
  names = ["{stem}{middles.first}{typed.back}", "{stem}{middles.second}{typed.back}", "{stem}3"]
  candidates =
    names.map(name => Candidate { text: @as_offered(name), suffix: none, is_literal: @is_literal })

  first = session.tab(line, candidates)
  if drawn is :posix and plain_unread.refuses(text, word.start(), word.end()) {
    expect first.outcome is :refused and first.line == line
    return
  }

  // `run` covers a piece that isn't split.
  found = typed.find(candidates)
  if not found.is_split { return }

  frame = frames[heads.find(found.head) else panic("the head is one of those given")]
  longer = typed.longer_front(rules, @dividers.chars, candidates)
  has_part = drawn is :posix and text.bytes.any(byte => byte is '$' | '`' | '#')
  if first.outcome is :extended {
    grown = session.word(first.line).text_before_caret()
    expect grown.size > front.size and first.line.text().starts_with(frame.lead)
    expect session.text_without_tail(first.line) == grown + @as_offered(typed.back)
    expect longer == grown[found.head.size..] or (has_part and expanded != "~")
  } else {
    // Only an unread part or an open quote can move the end of the back.
    expect first.outcome is :ambiguous and first.line == line
    expect longer is none or has_part or rules.split(text[..word.end()]).is_open
  }

  // The same press has to find them all in a session that doesn't remember the first.
  var fresh = Session(quoting, Options { case: @case, dividers: @dividers.chars })
  var listed = fresh.tab(first.line, candidates)
  listed = fresh.tab(listed.line, candidates)
  menu = listed.menu else panic("two presses open the menu")
  expect found.matches.all(candidate => menu.candidates().has(candidate))

  selected = fresh.tab(listed.line, []).line
  _ = frame.expect_around(selected, menu.candidates()[0].text)
  expect fresh.cancel(selected).line == listed.line

  finished = fresh.tab(line, found.matches[..1])
  expect finished.outcome is :finished
  _ = frame.expect_around(finished.line, found.matches[0].text)
}

test "a piece is completed in its middle" (
  trial: Trial,
  drawn: Drawn,
  before: Picks,
  after: Picks,
  added: Picks,
  middles: Middles,
) {
  line = Line.around_caret(text_of(tokens, before), text_of(tokens, after))
  trial.run_split(drawn, "~", line, text_of(tokens, added), middles)
  for expanded in ["~", "~$", "~$`#\{}!"] {
    trial.run_split(:posix, expanded, line, text_of(tokens, added), middles)
  }
}
