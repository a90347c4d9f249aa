// Plays drawn keys through a session and through a plain model, which only knows what a line means
// and reads it with the plain reader. Its words have heads, and piece_model.tests covers tails.

import completion { Candidate, Case, Line, Options, Outcome, Reply, Session }
import /src/helpers { awkward, fold }
import /src/plain_middles { Found, Typed }
import /src/plain_pieces
import /src/plain_reader { Drawn, Rules, Split }
import /src/plain_unread

type Picks = List<u8> where it.size <= 3
type Offers = List<Offer> where it.size <= 4
type Presses = Int where 1 <= it <= 5
type Keys = List<Key> where it.size <= 12

table Suffix | char: Char? {
  space      | ' '
  slash      | '/'
  comma      | ','
  backslash  | '\\'
  nothing    | none
}

// A candidate is made from the word at the caret, so that most of them match.
data Offer { ending: Picks, suffix: Suffix, twist: Twist, is_literal: Bool }
type Twist = plain | also_plain | last_piece | upper_case | unrelated

type Key =
  | tabs(Presses, Picks, Offers)
  | back_tab
  | accept
  | cancel
  | reset
  | remove_suffix
  | typed(u8)
  | typed_suffix(Suffix)

type Phase = idle | pressed_once | choosing(Choice) | suffixed(Char, Split)
data Choice { origin: Line, matches: List<Candidate>, selected: Int? = none }

type Model {
  rules: Rules,
  is_posix: Bool,
  case: Case,
  dividers: Text,
  session: Session,
  line: Line,
  phase: Phase = :idle,
  // The unquoted head that the last press found.
  head: Text = "",
}

fn Model.split(self, line: Line) -> Split { @rules.split(line.text()) }

fn Model.is_break(self, char: Char) -> Bool { @rules.breaks.char_list().has(char) }

// Returns each head that the word could have, shortest first.
fn Model.heads(self) -> List<Text> {
  var heads: List<Text> = [""]
  for divider in plain_pieces.dividers(@rules, @is_posix, @dividers, @line.text()) {
    heads.push(divider.head())
  }

  heads
}

fn Model.candidates(self, shared: Picks, offers: Offers) -> List<Candidate> {
  stem = @split(@line).last + awkward(shared)
  heads = @heads()
  offers.map(offer => {
    text = match offer.twist {
      :plain | :also_plain => stem + awkward(offer.ending)
      :last_piece => stem[heads[heads.size - 1].size..] + awkward(offer.ending)
      :upper_case => stem.upper_ascii() + awkward(offer.ending)
      :unrelated => awkward(offer.ending)
    }

    Candidate { text, suffix: offer.suffix.char, is_literal: offer.is_literal }
  })
}

// Takes the session's reply, which has to have this outcome and the model's menu.
fn Model.receive(edit self, reply: Reply, outcome: Outcome) {
  expect reply.outcome == outcome
  if @phase is :choosing(choice) {
    expect reply.menu is some(menu)
      and menu.candidates() == choice.matches
      and menu.selected == choice.selected
  } else {
    expect reply.menu is none
  }

  @line = reply.line
}

fn Model.expect_line(edit self, reply: Reply, outcome: Outcome, line: Line) {
  expect reply.line == line
  @receive(reply, outcome)
}

// Expects `line` to be `was` with what follows the head changed to `text`, in the same style.
fn Model.expect_word(self, was: Split, line: Str, text: Str, is_open: Bool) {
  now = @rules.split(line)
  expect (now.earlier, now.last, now.is_open) == (was.earlier, @head + text, is_open)

  can_escape = @rules.escape is not none and not (@rules.joins_lines and text.has('\n'))
  is_simple = text.bytes.all(byte => byte.is_letter() or byte == '/')
  if was.quote is not none {
    expect now.quote == was.quote
  } else if not text.is_empty() and (can_escape or is_simple) and @head + text != was.last {
    expect now.quote is none
  }
}

fn Model.finish(edit self, reply: Reply, was: Split, candidate: Candidate, is_removable: Bool) {
  var line = reply.line.text()
  @phase = :idle
  match candidate.suffix {
    some(char) if @is_break(char) => {
      expect line.pop() == char
      @expect_word(was, line, candidate.text, false)
      if is_removable {
        @phase = :suffixed(char, Split { ..was, last: @head + candidate.text })
      }
    }
    none | some(' ') => @expect_word(was, line, candidate.text, false)
    some(char) if candidate.text.ends_with("{char}") =>
      @expect_word(was, line, candidate.text, was.is_open)
    some(char) => {
      @expect_word(was, line, "{candidate.text}{char}", was.is_open)
      if is_removable {
        @phase = :suffixed(char, Split { ..was, last: @head + candidate.text })
      }
    }
  }

  @receive(reply, :finished)
}

fn Model.press(edit self, candidates: [Candidate], is_forward: Bool) {
  reply = if is_forward {
    @session.tab(@line, candidates)
  } else {
    @session.back_tab(@line, candidates)
  }

  if @phase is :choosing(choice) {
    moved = if is_forward { (choice.selected else -1) + 1 } else { (choice.selected else 0) - 1 }
    selected = moved.floor_mod(choice.matches.size)
    @expect_word(@split(choice.origin), reply.line.text(), choice.matches[selected].text, false)
    @phase = :choosing(Choice { ..choice, selected })
    return @receive(reply, :selected)
  }

  was = @split(@line)
  if @is_posix and plain_unread.refuses(@line.text(), was.start, @line.text().size) {
    @phase = :idle
    return @expect_line(reply, :refused, @line)
  }

  front = plain_middles.text_before(@rules, @line.text(), @line.caret())
  typed = Typed { case: @case, heads: @heads(), front, back: was.last[front.size..] }
  Found { head, matches, is_split } = typed.find(candidates)
  @head = head
  if matches.is_empty() {
    @phase = :idle
    return @expect_line(reply, :no_match, @line)
  }

  if matches.size == 1 { return @finish(reply, was, matches[0], true) }

  var shared = copy matches[0].text
  while not matches.all(other => fold(@case, other.text).starts_with(fold(@case, shared))) {
    _ = shared.pop()
  }

  if is_split {
    first = matches[0].text
    shared = (typed.longer_front(@rules, @dividers, candidates) else "")
      + first[first.size - typed.back.size..]
  }

  if @head.size + shared.size > was.last.size {
    @expect_word(was, reply.line.text(), shared, was.is_open)
    @phase = :pressed_once
    @receive(reply, :extended)
  } else if @phase is :pressed_once {
    @phase = :choosing(Choice { origin: @line, matches })
    @expect_line(reply, :listed, @line)
  } else {
    @phase = :pressed_once
    @expect_line(reply, :ambiguous, @line)
  }
}

fn Model.close_menu(edit self, is_accepting: Bool) {
  reply = if is_accepting { @session.accept(@line) } else { @session.cancel(@line) }
  :choosing(choice) = @phase else return @expect_line(reply, :unchanged, @line)
  if is_accepting and choice.selected is some(index) {
    return @finish(reply, @split(choice.origin), choice.matches[index], true)
  }

  origin = copy choice.origin
  @phase = :idle
  @expect_line(reply, :canceled, origin)
}

fn Model.remove_suffix(edit self) {
  reply = @session.remove_suffix(@line)
  :suffixed(_, word) =
    replace(edit @phase, :idle) else return @expect_line(reply, :unchanged, @line)
  @expect_word(word, reply.line.text(), word.last[@head.size..], false)
  @receive(reply, :edited)
}

fn Model.type_char(edit self, char: Char) {
  reply = @session.type_char(@line, char)
  match replace(edit @phase, :idle) {
    :choosing(choice) => if choice.selected is some(index)
        and choice.matches[index].suffix == char
        and (char != ' ' or @is_break(' ')) {
      return @finish(reply, @split(choice.origin), choice.matches[index], false)
    }
    :suffixed(suffix, word) => {
      if char == suffix { return @expect_line(reply, :edited, @line) }
      ends_word = @is_break(char) and not (char == ' ' and @is_break(suffix))
      if " \n;,".char_list().has(char)
          and (ends_word or plain_pieces.is_divider(@rules, @dividers, char)) {
        var line = reply.line.text()
        expect line.pop() == char
        @expect_word(word, line, word.last[@head.size..], false)
        return @receive(reply, :edited)
      }
    }
    :idle | :pressed_once => {}
  }

  text = @line.text()
  caret = @line.caret()
  @expect_line(reply, :edited, Line.around_caret("{text[..caret]}{char}", text[caret..]))
}

test "a session agrees with a plain model" (drawn: Drawn, case: Case, start: Picks, keys: Keys) {
  play(drawn, case, "", start, keys)
}

test "a session with dividers agrees with a plain model" (
  drawn: Drawn,
  case: Case,
  start: Picks,
  keys: Keys,
) {
  for dividers in ["/,", "/, \n$!\\'*"] { play(drawn, case, dividers, start, keys) }
}

fn play(drawn: Drawn, case: Case, dividers: Str, start: Picks, keys: Keys) {
  var model = Model {
    rules: drawn.rules(),
    is_posix: drawn is :posix,
    case,
    dividers,
    session: Session(drawn.quoting(), Options { case, dividers }),
    line: Line.around_caret(awkward(start)),
  }

  for key in keys {
    match key {
      :tabs(presses, shared, offers) => {
        candidates = model.candidates(shared, offers)
        for _ in 0..presses { model.press(candidates, true) }
      }
      :back_tab => model.press([], false)
      :accept => model.close_menu(true)
      :cancel => model.close_menu(false)
      :reset => {
        model.phase = :idle
        reply = model.session.reset(model.line)
        model.expect_line(reply, :unchanged, model.line)
      }
      :remove_suffix => model.remove_suffix()
      :typed(pick) => model.type_char(awkward([pick]).char_list()[0])
      :typed_suffix(suffix) => model.type_char(suffix.char else ';')
    }
  }
}
