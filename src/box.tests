// What becomes of the text that she types in the box.
import ./page
import ./user { User, escape, monday }

fn User.written(self) -> Text { page.as_written(@app.diary.page(monday)) }

type Exit = esc | tab | quit | day_turns | crash

// What's in the diary after any key is what a crash would leave.
fn User.exit_by(edit self, exit: Exit) {
  match exit {
    :esc => @press(escape)
    :tab => @press("\t")
    :quit => @restart()
    :day_turns => @next_day()
    :crash => {}
  }
}

test "a sentence that's left in the box follows its open gap, and isn't judged" {
  sentence = "Ich habe einen [dog]Hund und er ist sehr lieb."
  var user = User.who_has([("dog", "Hund", 2)])
  user.press(sentence)
  user.exit_by(each(Exit.all))
  expect user.written() == sentence and user.app.diary.open_gaps().size == 1
  user.restart()
  expect user.written() == sentence and user.app.diary.dates() == [monday]
  progress = user.app.diary.words[0].progress
  expect progress.good_days.size == 2 and progress.missed_days.is_empty()
  expect progress.unaided_days.is_empty()
}
