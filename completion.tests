// Examples of what each key does. Those on other subjects are in tests/.

import ./src/helpers { Dialect, awkward, candidates_of, fold, line_of, marked }
import ./tests/fields { Field, Key, any_case }

fn files() -> List<Candidate> { candidates_of(["my file", "my film", "my fig's", "notes"]) }

test "presses extend the word, open the menu, and then cycle" {
  var field = Field("cat 'm^", files())
  expect field.press(:tab) == (:extended, "cat 'my fi^")
  expect field.reply.menu is none
  expect field.press(:tab) == (:listed, "cat 'my fi^")
  expect field.reply.menu is some(menu)
    and menu.candidates() == files()[..3]
    and menu.selected is none
  expect field.press(:tab) == (:selected, "cat 'my file'^")
  expect field.press(:tab) == (:selected, "cat 'my film'^")
  expect field.press(:tab) == (:selected, `cat 'my fig'\''s'^`)
  expect field.press(:tab) == (:selected, "cat 'my file'^")
  expect field.press(:back_tab) == (:selected, `cat 'my fig'\''s'^`)
  expect field.press(:arrow(:left)) == (:selected, "cat 'my film'^")
  expect field.press(:cancel) == (:canceled, "cat 'my fi^")
  expect field.reply.menu is none
}

test "canceling puts the caret back inside the word" {
  var field = Field(`cat m^y\ fi | wc`, files())
  expect field.press(:tab) == (:ambiguous, `cat m^y\ fi | wc`)
  expect field.press(:tab).0 == :listed
  expect field.press(:tab) == (:selected, `cat my\ file^ | wc`)
  expect field.press(:cancel) == (:canceled, `cat m^y\ fi | wc`)
}

test "with no match, or no menu, the line is left alone" {
  var field = Field("cat z^z", each(files(), []))
  expect field.press(:tab) == (:no_match, "cat z^z")
  expect field.press(:tab) == (:no_match, "cat z^z")
  expect field.press(each(Key.accept, Key.cancel, Key.arrow(:up))) == (:unchanged, "cat z^z")
}

test "accepting with nothing selected just closes the menu" {
  var field = Field("^", files())
  for _ in 0..2 { _ = field.press(:tab) }
  expect field.press(:accept) == (:canceled, "^")
}

test "a match that ignores case corrects what was typed" {
  var field = Field(`"MY^`, files(), options: any_case)
  expect field.press(:tab) == (:extended, `"my fi^`)
}

test "one candidate's quotes don't carry over to the next" {
  var field = Field("a^", candidates_of(["a b", "ac"]), Quoting.double_quotes())
  for _ in 0..2 { _ = field.press(:tab) }
  expect field.press(:tab).1 == `"a b"^`
  expect field.press(:tab).1 == "ac^"
}

test "typing doesn't step over a closing quote that Tab added" {
  var field = Field("cd m^", candidates_of(["my file", "my film"]), Quoting.double_quotes())
  expect field.press(:tab) == (:extended, `cd "my fil^"`)
  _ = field.press(:typed('e'))
  expect field.press(:typed('"')) == (:edited, `cd "my file"^"`)
}

test "the second press uses the candidates that it's given" {
  var field = Field("m^", files())
  _ = field.press(:tab)
  field.candidates = candidates_of(["my fish 1", "my fish 2"])
  expect field.press(:tab) == (:extended, `my\ fish\ ^`)
}

test "an edit that the session didn't see closes the menu, and isn't undone" {
  var field = Field("m^", files())
  for _ in 0..3 { _ = field.press(:tab) }
  edited = each(`my\ fil^`, `my\ fil^e`)
  field.reply.line = line_of(edited)
  expect field.press(each(Key.cancel, Key.accept, Key.arrow(:down))).1 == edited
  expect field.reply.menu is none and field.reply.outcome == :unchanged
}

test "a reset forgets the earlier presses" {
  var field = Field("m^", files())
  for _ in 0..each(1, 2) { _ = field.press(:tab) }
  _ = field.press(:reset)
  expect field.press(:tab).0 == :ambiguous
}

fn folders() -> List<Candidate> {
  ["my dir", "other", "/"].map(text => Candidate { text, suffix: '/' })
}

test "a lone match gets its closing quote and a removable space" {
  var field = Field(`cat "n^`, files() + files())
  expect field.press(:tab) == (:finished, `cat "notes" ^`)
  expect field.press(:remove_suffix) == (:edited, `cat "notes"^`)
  expect field.press(:remove_suffix) == (:unchanged, `cat "notes"^`)
}

test "the next character decides whether a suffix stays" {
  (line, typed, expected) = each(
    ("n^", " ", "notes ^"),
    ("n^", ";", "notes;^"),
    ("n^", "x", "notes x^"),
    ("n^", ",", "notes ,^"),
    ("n^", ">", "notes >^"),
    ("n^", " ;", "notes ;^"),
    ("'my d^", "/", "'my dir/^"),
    ("'my d^", "x", "'my dir/x^"),
    ("'my d^", " ", "'my dir' ^"),
    ("'my d'^", "x", "'my dir/x^'"),
    ("'my d'^", " ", "'my dir' ^"),
    ("o^", "/ ", "other/ ^"),
    ("/^", " ", "/ ^"),
  )

  var field = Field(line, files() + folders())
  _ = field.press(:tab)
  for char in typed.chars { _ = field.press(:typed(char)) }
  expect marked(field.reply.line) == expected
}

test "the caller chooses which characters remove a suffix" {
  (char, expected) = each(('>', "cat notes>^"), ('|', "cat notes |^"))
  var field = Field("cat n^", files(), options: Options { suffix_removers: ";>" })
  expect field.press(:tab) == (:finished, "cat notes ^")
  expect field.press(:typed(char)) == (:edited, expected)
}

test "a space that was already there is stepped over, and never removed" {
  var field = Field("cp n^ backup", files())
  expect field.press(:tab) == (:finished, "cp notes ^backup")
  expect field.press(:remove_suffix) == (:unchanged, "cp notes ^backup")
}

test "a candidate that ends in its separator leaves an open quote open" {
  var field = Field("cd '/^; ls", folders())
  expect field.press(:tab) == (:finished, "cd '/^; ls")
  expect field.session.word(field.reply.line).text() == "/"
}

test "a suffix isn't removed after another edit" {
  var field = Field("n^", files())
  _ = field.press(:tab)
  field.reply.line = line_of("notes x ^")
  expect field.press(:typed(';')).1 == "notes x ;^"
}

test "Enter doesn't leave a menu open" {
  var field = Field("m^", files())
  for _ in 0..3 { _ = field.press(:tab) }
  expect field.press(:remove_suffix) == (:unchanged, `my\ file^`)
  expect field.reply.menu is none
}

test "a path field gets separators but no spaces" {
  (line, expected) = each(("my d^", "my dir/^"), ("my fig^", "my fig's^"))
  var field = Field(line, files() + folders(), Quoting.verbatim())
  expect field.press(:tab) == (:finished, expected)
}

test "a space that's typed after a selection in a path field isn't lost" {
  var field = Field("my^", candidates_of(["my", "my file"]), Quoting.verbatim())
  for _ in 0..3 { _ = field.press(:tab) }
  expect field.press(:typed(' ')) == (:edited, "my ^")
}

test "a list's comma goes outside the quotes, and survives a space" {
  var field =
    Field("bo,a^", [Candidate { text: "a, b", suffix: ',' }], Dialect.comma_list.quoting())
  expect field.press(:tab).1 == "bo,'a, b',^"
  expect field.press(:typed(' ')).1 == "bo,'a, b', ^"
}

test "a selection is kept by accepting it or by typing on" {
  (key, expected) = each(
    (Key.accept, "cd 'my dir/^"),
    (Key.typed('/'), "cd 'my dir/^"),
    (Key.typed(';'), "cd 'my dir';^"),
  )

  var field = Field("cd '^", folders())
  for _ in 0..3 { _ = field.press(:tab) }
  expect field.press(key).1 == expected
  expect field.reply.menu is none
}

test "the menu shows a candidate's label, and the line gets its text" {
  labeled =
    ["my dir", "my docs"].map(label => Candidate { text: "src/{label}", suffix: '/', label })
  var field = Field("cd src/m^", labeled)
  expect field.press(:tab) == (:extended, `cd src/my\ d^`)
  expect field.press(:tab) == (:listed, `cd src/my\ d^`)
  expect field.reply.menu is some(menu)
    and menu.page(80, 10).map(row => row.map(cell => cell.text)) == [["my dir ", "my docs"]]
  expect field.press(:back_tab) == (:selected, `cd src/my\ docs^`)
  expect field.press(:accept) == (:finished, `cd src/my\ docs/^`)
  expect field.press(:typed(' ')) == (:edited, `cd src/my\ docs ^`)
}

test "a suffix that was typed to accept a selection is never removed" {
  (key, expected) = each(
    (Key.remove_suffix, "cp other/^"),
    (Key.typed(' '), "cp other/ ^"),
    (Key.typed('/'), "cp other//^"),
  )

  var field = Field("cp ^", folders())
  for _ in 0..4 { _ = field.press(:tab) }
  expect field.press(:typed('/')) == (:finished, "cp other/^")
  expect field.press(key).1 == expected
}

test "any keys keep the matches, read back as a candidate, and cancel to the same line" (
  dialect: Dialect,
  case: Case,
  before: List<u8>,
  after: List<u8>,
  shared: List<u8>,
  endings: List<List<u8>>,
  suffix_pick: u8,
  keys: List<Key>,
) {
  var field = Field("{awkward(before)}^{awkward(after)}", [], dialect.quoting(), Options { case })
  stem = field.session.word(field.reply.line).text() + awkward(shared)
  suffix = " /,\\".char_list().get(Int(suffix_pick) % 5)
  field.candidates = endings.map(ending => Candidate { text: stem + awkward(ending), suffix })

  var origin = field.reply.line
  for key in List.filled(2, Key.tab) + keys {
    was = field.reply.line
    (outcome, _) = field.press(key)
    Reply { line, menu, .. } = field.reply
    word = field.session.word(line).text()
    typed = field.session.word(was).text()
    matched = field.candidates.filter(candidate => starts_with(case, candidate.text, typed))
    match outcome {
      :extended => expect matched.all(candidate => starts_with(case, candidate.text, word))
      :finished => {
        var session = copy field.session

        // The caret may have stepped over a space, so then the word is found by where it starts.
        var bare = session.remove_suffix(line).line
        if suffix is some(char) and dialect.is_break(char) {
          bare = Line(bare.text(), session.word(was).start())
        }

        read_back = session.word(bare).text()

        // A separator that the person typed can't be removed, so it's still in the word.
        stays = if key is :typed(char) and not dialect.is_break(char) { "{char}" } else { "" }
        expect field.candidates.any(
          candidate => candidate.text.trim_suffix(stays) + stays == read_back
        )
      }
      :edited => if key is :typed(char) { expect line.text()[..line.caret()].ends_with("{char}") }
      :selected => expect menu is some(open) and open.selection()?.text == word
      :canceled => expect line == origin
      else => expect line == was
    }

    if outcome is :listed { origin = was }
    expect (menu is not none) == (outcome is :listed | :selected)
  }
}

fn starts_with(case: Case, text: Str, prefix: Str) -> Bool {
  fold(case, text).starts_with(fold(case, prefix))
}
