test "the tour ends with a quoted file and no space before the semicolon" {
  var session = Session(Quoting.posix())
  var shown = session.reset(Line.around_caret(""))
  for key in tour { shown = handle(edit session, shown, key) }
  expect shown.line.text() == `open 'Summer photos/Bo'\''s boat.jpg';`
}
