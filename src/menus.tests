import ./helpers { candidates_of }

fn animals() -> Menu {
  Menu(candidates_of(["ant", "bee", "cat", "dog", "eel", "fox", "gnu"]))
}

fn drawn(menu: Menu, width: Size, height: Size = 99) -> List<Text> {
  menu.page(width, height).map(row => {
    row.map(cell => if cell.is_selected { cell.text.upper_ascii() } else { cell.text }).join("  ")
  })
}

test "candidates run down as many columns as fit" {
  expect drawn(animals(), 13) == ["ant  dog  gnu", "bee  eel", "cat  fox"]
  expect drawn(animals(), 12) == ["ant  eel", "bee  fox", "cat  gnu", "dog"]
  expect animals().grid(1000) == Grid { columns: 7, rows: 1, column_width: 3 }
}

test "wide characters line up, and long labels are cut" {
  expect drawn(Menu(candidates_of(["日本", "a"])), 10) == ["日本  a   "]
  expect drawn(Menu(candidates_of(["elephant", "ox"])), 4) == ["ele…", "ox  "]
}

test "a label replaces the text, and neither can control the terminal" {
  menu = Menu([Candidate { text: "a\u{1b}[2J" }, Candidate { text: "dir/b\n", label: "b\n" }])
  expect drawn(menu, 80) == ["a<1b>[2J  b<0a>   "]
}

test "a tall menu shows the page with the selection" {
  var menu = animals()
  expect drawn(menu, 13, 2) == ["ant  dog  gnu", "bee  eel"]
  for _ in 0..6 { menu.cycle(true) }
  expect drawn(menu, 13, 2) == ["cat  FOX"]
  expect drawn(menu, 13, 0).is_empty()
}

test "the arrows follow the grid, and wrap around" {
  (direction, expected) = each(
    (Direction.down, "ant bee cat dog eel fox gnu ant"),
    (Direction.up, "gnu fox eel dog cat bee ant gnu"),
    (Direction.right, "ant dog gnu bee eel cat fox ant"),
    (Direction.left, "gnu dog ant fox cat eel bee gnu"),
  )

  var menu = animals(), visited = List<Text>()
  for _ in 0..8 {
    menu.move(direction, 13)
    visited.push(menu.selection()?.text else "nothing")
  }

  expect visited.join(" ") == expected
}

test "every small menu fits its width, and each arrow reaches all of it" {
  for count in 1..14 {
    for width in 0..30 {
      var menu = Menu(List.filled_by(count, index => Candidate { text: "n{index}" }))
      expect drawn(menu, width).all(row => unicode.display_width(row) <= width)
      expect menu.page(width, 99).sum(row => row.size) == count
      for direction in Direction.all {
        var visited = Set<Int>()
        for _ in 0..count {
          menu.move(direction, width)
          if menu.selected is some(index) { visited.add(index) }
        }

        expect visited.size == count
      }
    }
  }
}
