test "the tour ends with a quoted file and no space before the semicolon" {
  var session = new_session()
  var shown = session.reset(Line.around_caret(""))
  for key in tour { shown = handle(edit session, shown, key) }
  expect shown.line.text() == `open 'Summer photos/Bo'\''s boat.jpg';`
}

test "a path is completed after an option, and before more of itself" {
  (before, after, expected) = each(
    ("open --in=notes.txt,Su", "/beach.jpg", `open --in=notes.txt,Summer\ photos/beach.jpg`),
    (`open --in=Summer\ photos/be`, "", `open --in=Summer\ photos/beach.jpg `),
  )

  var session = new_session()
  shown = session.reset(Line.around_caret(before, after))
  expect handle(edit session, shown, "TAB").line.text() == expected
}

test "a name is completed in its middle" {
  var session = new_session()
  var shown = session.reset(Line.around_caret("open 'Summer photos/d.jpg'"))
  for key in List.filled(5, "LEFT") + ["TAB"] { shown = handle(edit session, shown, key) }
  expect shown.line == Line.around_caret("open 'Summer photos/dunes (", ".jpg'")

  for key in ["2", "TAB"] { shown = handle(edit session, shown, key) }
  expect shown.line == Line.around_caret("open 'Summer photos/dunes (2).jpg' ")
}

test "the caret moves by whole characters, and stops at the line's ends" {
  line = each(Line.around_caret("é"), Line.around_caret("", "é"))
  expect with_caret_moved(line, false).caret() == 0
  expect with_caret_moved(line, true).caret() == 2
}
