test "the tour ends with a quoted file and no space before the semicolon" {
  var session = new_session()
  var shown = session.reset(Line.around_caret(""))
  for key in tour { shown = handle(edit session, shown, key) }
  expect shown.line.text() == `open 'Summer photos/Bo'\''s boat.jpg';`
}

test "a path is completed after an option, and before more of itself" {
  (before, after, expected) = each(
    ("open --in=notes.txt,Su", "/beach.jpg", `open --in=notes.txt,Summer\ photos/beach.jpg`),
    (`open --in=Summer\ photos/be`, "", `open --in=Summer\ photos/beach.jpg `),
  )

  var session = new_session()
  shown = session.reset(Line.around_caret(before, after))
  expect handle(edit session, shown, "TAB").line.text() == expected
}
