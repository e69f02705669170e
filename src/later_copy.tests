// A copy of her diary that only goes further is left in diary.json's place.
import json
import server/scenarios { move_clock, read_file, wait, write_file }
import ./diary { Diary }
import ./keyboard { ctrl_f, ctrl_q }
import ./machine {
  close_window, diary_with_hund, laptop_diary, on_machine, open_diary, other_folders, press,
  saved_bytes,
}
import ./user { User }

// Her diary after she has typed these keys on another computer, from a copy of this one.
fn continued_elsewhere(keys: Str) -> Text {
  write_file("laptop/diary.json", saved_bytes())
  laptop = open_diary("laptop")
  laptop.type_text("{keys}{ctrl_q}")
  expect laptop.wait_for_exit(5s) == 0
  read_file("laptop/diary.json") else panic("it was saved")
}

// Whether closing her idle diary leaves this file in its place. If not, both have to be kept.
fn is_left_in_place(own: Str, replacement: Str) -> Bool {
  write_file("mine/diary.json", own)
  diary = open_diary()
  write_file("mine/diary.json", replacement)
  close_window(diary)
  if other_folders().is_empty() {
    expect read_file("mine/diary.json") == replacement
    return true
  }

  expect read_file("mine/other-1/diary.json") == replacement
  expect json.decode_saved<Diary>(saved_bytes()) == json.decode_saved<Diary>(own)
  false
}

// An idle window.

test "just reading doesn't displace a newer diary that has all of hers in it" with scenarios {
  on_machine(() => {
    diary = open_diary()
    press(diary, "Hallo.", "Hallo.")
    wait(2s)
    newer = laptop_diary("Hallo.")
    write_file("mine/diary.json", newer)
    diary.type_text(ctrl_q)
    expect diary.wait_for_exit(5s) == 0
    expect read_file("mine/diary.json") == newer and other_folders().is_empty()
  })
}

test "closing an idle window leaves a copy in which she went on" with scenarios {
  on_machine(() => {
    write_file("mine/diary.json", diary_with_hund())
    diary = open_diary()

    // Closing would count a last word as unaided, and close a bracket, but she changed nothing.
    written = each("Heute.", "Heute ein Hund", "Heute [ho", "Heute [dog]Hu")
    diary.type_text(written)
    wait(2s)
    newer = continued_elsewhere(" Mein Hund war im Park.")
    write_file("mine/diary.json", newer)
    if each(true, false) {
      close_window(diary)
    } else {
      diary.type_text(ctrl_q)
      expect diary.wait_for_exit(5s) == 0
    }

    expect read_file("mine/diary.json") == newer and other_folders().is_empty()
    press(open_diary(), "", "{written} Mein Hund war im Park.")
  })
}

test "going round the screens is no change, so a copy in which she went on stays" with scenarios {
  on_machine(() => {
    write_file("mine/diary.json", diary_with_hund())
    diary = open_diary()
    press(diary, "Heute.", "Heute.")
    wait(2s)
    newer = continued_elsewhere(" Mein Hund war im Park.")
    write_file("mine/diary.json", newer)
    diary.type_text("\t".repeat(5) + ctrl_q)
    expect diary.wait_for_exit(5s) == 0
    expect read_file("mine/diary.json") == newer and other_folders().is_empty()
  })
}

test "a diary with nothing in it isn't saved on closing, even if its file is missing or damaged"
    with scenarios {
  on_machine(() => {
    diary = open_diary()
    put: Text? = if each(false, true) { "not json" } else { none }
    if put is some(contents) { write_file("mine/diary.json", contents) }
    close_window(diary)
    expect read_file("mine/diary.json") == put and other_folders().is_empty()
  })
}

// The day's turn.

test "a copy in which she went on stays through the night, until she writes" with scenarios {
  on_machine(() => {
    write_file("mine/diary.json", diary_with_hund())
    diary = open_diary()
    diary.type_text(each("Heute.", "Heute ein Hund", "Heute [ho", "Heute [dog]Hu [ho"))
    wait(2s)
    newer = continued_elsewhere(" Mein Hund war im Park.")
    write_file("mine/diary.json", newer)
    move_clock(24h)
    wait(each(0s, 3s))
    keys = each("", "\t", "Morgen")
    diary.type_text("{keys}{ctrl_q}")
    expect diary.wait_for_exit(5s) == 0
    if keys == "Morgen" {
      expect saved_bytes().contains("Morgen") and read_file("mine/other-1/diary.json") == newer
    } else {
      expect read_file("mine/diary.json") == newer and other_folders().is_empty()
    }
  })
}

test "what the day's turn finishes is saved, unless a copy that goes further is there"
    with scenarios {
  on_machine(() => {
    diary = open_diary()
    press(diary, "Heute [ho", "[ho")
    wait(2s)
    own = saved_bytes()
    is_replaced = each(false, true)
    if is_replaced { write_file("mine/diary.json", laptop_diary("Heute [ho!")) }
    move_clock(24h)
    wait(3s)
    if is_replaced {
      write_file("mine/diary.json", own)
      close_window(diary)
    }

    expect saved_bytes().contains(`"borrowed":"ho"`) and other_folders().is_empty()
  })
}

// Which copies only go further.

// Things that she does on any computer, none of which takes anything out of her diary.
table Activity | keys: Str {
  next_day     | ""
  write        | " Heute"
  type_out     | " Hund "
  borrow       | " [cat] "
  see_hint     | " [dog] "
  get_right    | " [dog]Hund\r"
  get_wrong    | " [dog]x\r"
  try_form     | " [dog]Hunds bellen{ctrl_f}"
  fill_gap     | "\tKatze\r"
  teach_form   | "\tHunde = der Hund\r"
  look_up      | "\t\t\r"
  add_form     | "\t\tdog\r{ctrl_f}Hunden\r"
}

type Activities = List<Activity> where it.size <= 6

fn User.diary_after(edit self, activities: [Activity]) -> Text {
  for activity in activities {
    if activity is :next_day { @next_day() } else { @press(activity.keys) }
    @restart()
  }

  json.encode(@app.diary)
}

fn compare_copies(days: Int, first: [Activity], then: [Activity]) {
  var user = User.who_has([("dog", "Hund", days)])
  earlier = user.diary_after(first)
  later = user.diary_after(then)
  on_machine(() => if each(true, false) {
    expect is_left_in_place(earlier, later)
  } else {
    expect is_left_in_place(later, earlier) == (later == earlier)
  })
}

test "closing leaves any later copy of her diary in place, and sets any earlier one aside" (
  days: u8,
  first: Activities,
  then: Activities,
) with scenarios {
  compare_copies(days % 5, first, then)
}

test "it does so whichever one thing she has done since a miss and a try" with scenarios {
  compare_copies(4, [:get_wrong, :try_form], [each(Activity.all)])
}

test "a copy that has more in it is still set aside if anything of hers is changed" with scenarios {
  own = `{"pages":{"2020-01-01":[{"prose":"Ein "},{"gap":{"borrowed":"dog","answer":"Hund"}},`
    + `{"gap":{"borrowed":"cat","tried":"Katz"}},{"gap":{"borrowed":"cow"}},{"prose":" Ende."}]},`
    + `"words":[{"borrowed":"dog","answer":"Hund","other_forms":["Hunde"],"progress":{`
    + `"good_days":["2020-01-05","2020-01-06"],"missed_days":["2020-01-01"],`
    + `"hinted_days":["2020-01-02"],"looked_up_days":["2020-01-03"],"unaided_days":["2020-01-04"]}}]}`
  further = own.replace(`"pages":{`, `"pages":{"2020-02-02":[{"prose":"Mehr"}],`)
  (was, now) = each(
    ("Mehr", "Mehr"),
    ("Ein ", "Ein guter "),
    ("Ende.", "Ende"),
    (" Ende.", " Kein Ende."),
    (`,{"prose":" Ende."}`, ""),
    (`,"answer":"Hund"}`, "}"),
    (`"Hund"}`, `"Hunde"}`),
    (`,"tried":"Katz"`, ""),
    ("Katz", "Katze"),
    ("cow", "cows"),
    (`{"gap":{"borrowed":"cow"}}`, `{"prose":"[cow]"}`),
    (`[{"borrowed":"dog"`, `[{"borrowed":"hound"`),
    (`["Hunde"]`, "[]"),
    (`,"2020-01-06"`, ""),
    ("2020-01-06", "2020-01-07"),
    (`["2020-01-01"]`, "[]"),
    (`["2020-01-02"]`, "[]"),
    (`["2020-01-03"]`, "[]"),
    (`["2020-01-04"]`, "[]"),
  )
  on_machine(() => {
    expect is_left_in_place(own, further.replace(was, now)) == (was == now)
  })
}
