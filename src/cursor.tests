import random
import ./desk { Desk }
import ./diary { Diary }
import ./keyboard { down, end, home, left, up }
import ./page
import ./user { User, monday }

test "the arrows, Home and End move through wrapped rows" {
  var user = User.new((20, 10))
  user.press("eins zwei drei vier fünf{up}{home}1{down}{end}!{left}5")
  expect user.screen().contains("1eins zwei drei") and user.screen().contains("vier fünf5!")
}

test "Up and Down always reach another row, until the page ends" (seed: u64) {
  var rng = random.new(seed), text = "", diary = Diary.new()
  for _ in 0..8 {
    words = "Wort ".repeat(1 + rng.below(6))
    text.add([words, "[{words}]", "\n"][rng.below(3)])
  }

  diary.write(monday, page.parse(text))
  var desk = Desk.open(edit diary, monday, monday)
  columns = 1 + rng.below(20)
  layout = desk.layout(columns)
  for start in 0..=desk.editor.cells.size {
    for (key, step) in [(tui.Key.up, -1), (:down, 1), (:page_up, -1), (:page_down, 1)] {
      desk.editor.move_to(start)
      _ = desk.handle(:key(key, :plain), columns, edit diary, monday)
      rows_moved = layout.place_of(desk.editor.cursor).1 - layout.place_of(start).1
      page_end = if step < 0 { 0 } else { desk.editor.cells.size }
      expect rows_moved.sign() == step or desk.editor.cursor == page_end
    }
  }
}

test "Up gets past a borrowed sentence that fills a whole row" {
  var user = User.new((40, 12))
  user.press("eins\r[I wanted to say that the weather was much better than we had expected] zwei")
  user.press("{up.repeat(4)}!")
  expect user.screen().contains("!eins")
}
