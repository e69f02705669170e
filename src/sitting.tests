// The day's turn in the whole program, with its clock and restarts.
import time
import server/scenarios { move_clock, read_file, wait }
import ./keyboard { backspace, ctrl_q, shift_tab }
import ./machine { on_machine, open_diary, press, screen }

// Moves the clock on to this long after the next midnight but one.
fn move_clock_to(time_of_day: Duration) {
  now = Clock.now()
  move_clock(time.date(now).start_of_day() + 48h + time_of_day - now)
}

test "a diary that's left open turns to the new day's page" with scenarios {
  on_machine(() => {
    diary = open_diary()
    press(diary, "gestern", "gestern")
    move_clock(each(24h, 0h - 24h))

    // Either a timer or her first key turns it.
    if each(true, false) {
      wait(2s)
      expect not screen(diary).contains("gestern")
    }

    press(diary, "heute", "heute")
    expect not screen(diary).contains("gestern")
  })
}

test "starting the program again doesn't make it forget today's hints" with scenarios {
  on_machine(() => {
    first = open_diary()

    // She erases the filled gap, too.
    first.type_text("[garden]\tGarten\r{shift_tab}{backspace}{ctrl_q}")
    expect first.wait_for_exit(5s) == 0
    (time_away, summary) = each((1h, "0 words unaided"), (24h, "1 word unaided"))
    move_clock(time_away)
    press(open_diary(), "Garten \t\t\t", summary)
  })
}

test "a hint from after midnight still counts when the program is started again" with scenarios {
  on_machine(() => {
    first = open_diary()
    press(first, "[garden]\tGarten\r", "is in your dictionary")
    move_clock_to(-10m)
    press(first, " ", "Stuck?")
    wait(2s)
    move_clock(20m)
    press(first, "[garden]", "Hint: Garten")
    first.type_text(ctrl_q)
    expect first.wait_for_exit(5s) == 0
    press(open_diary(), "Garten \t\t\t", "0 words unaided")
  })
}

// An unaided word, a hint, a success and a miss.
const evening_keys: List<Text> = [
  " Garten ",
  " [garden] ",
  " [garden]Garten\r",
  " [garden]x\r{backspace} ",
]

test "a diary that's closed for a pause ends up the same as one that's left open" with scenarios {
  on_machine(() => {
    copies = [open_diary("open"), open_diary("closed")]
    for diary in copies { press(diary, "[garden]\tGarten\r", "is in your dictionary") }
    (start, pause) = each((-2m, 4m), (-2m, 58m), (-2m, 62m), (-40m, 30m), (-2m, -24h))
    keys = each(evening_keys)
    move_clock_to(start)
    for diary in copies { press(diary, keys, "Stuck?") }
    wait(2s)
    copies[1].signal(each(:term, :kill))
    expect copies[1].wait_for_exit(5s) is not none
    move_clock(pause)
    for diary in [copies[0], open_diary("closed")] {
      diary.type_text(" Garten [garden]Garten\r{ctrl_q}")
      expect diary.wait_for_exit(5s) == 0
    }

    expect read_file("open/diary.json") is some(saved) and read_file("closed/diary.json") == saved
  })
}
