// These tests run the real main on a simulated machine. Time is simulated too, so waiting takes no
// time.
import io
import json
import time
import extra/tui
import server/scenarios {
  HostProcess, becomes_true, main_host, move_clock, read_file_bytes, remove_file, power_loss,
  read_file, run_command, set_disk_fault, start_command, wait, write_file,
}
import ./keyboard { backspace, ctrl_c, ctrl_f, ctrl_q, shift_tab }
import ./user { User }

fn on_machine(story: fn()) {
  scenarios.run(main, autostart: false, settings: ["TZ=UTC", "HOME=home"], story)
}

fn screen(diary: HostProcess) -> Text {
  var pane = tui.Pane.new(80, 24, 0)
  _ = pane.push(diary.terminal_output().bytes)
  pane.frame(0).text()
}

// Types the keys, and waits for the screen to show the text.
fn press(diary: HostProcess, keys: Str, expected: Str) {
  diary.type_text(keys)
  expect becomes_true(2s, () => screen(diary).contains(expected))
}

fn open_diary(folder: Str = "mine") -> HostProcess {
  diary = start_command(folder, has_terminal: true)
  press(diary, "", "quit")
  diary
}

test "what she writes is there next time, however she leaves" with scenarios {
  on_machine(() => {
    folder = each("mine", "")
    diary = open_diary(folder)
    press(diary, "im [garden] und [ho", "[ho")
    match each("Ctrl-Q", "Ctrl-C", "SIGTERM", "SIGHUP") {
      "Ctrl-Q" => {
        diary.type_text(ctrl_q)
        expect diary.wait_for_exit(5s) == 0
      }
      "Ctrl-C" => {
        diary.type_text(ctrl_c)
        expect diary.wait_for_exit(5s) == 130
      }
      signal => {
        diary.signal(if signal == "SIGTERM" { :term } else { :hup })
        expect diary.wait_for_exit(5s) is not none
      }
    }

    press(open_diary(folder), "", "im [garden] und [ho]")
  })
}

// A diary in which "dog" has "Hund", with two days of success.
fn diary_with_hund(pages: Str = "") -> Text {
  word = `{"borrowed":"dog","answer":"Hund","progress":{"good_days":["2026-12-01","2026-12-02"]}}`
  `{"pages":{` + pages + `},"words":[` + word + "]}"
}

test "what she types in the box is there next time, however the program ends" with scenarios {
  on_machine(() => {
    write_file("mine/diary.json", diary_with_hund())
    diary = open_diary()
    sentence = "Ich habe einen [dog]Hund und er ist sehr lieb."
    press(diary, sentence, "lieb.")
    match each("Ctrl-Q", "Ctrl-C", "SIGHUP", "SIGKILL") {
      "Ctrl-Q" => diary.type_text(ctrl_q)
      "Ctrl-C" => diary.type_text(ctrl_c)
      "SIGHUP" => diary.signal(:hup)
      else => {
        wait(5s)
        diary.signal(:kill)
      }
    }

    expect diary.wait_for_exit(5s) is not none
    next = open_diary()
    expect screen(next).lines()[2].replace("│", "").trim() == sentence
    press(next, "\t", "Answer:")
  })
}

test "a power cut loses only the last moment's writing" with scenarios {
  on_machine(() => {
    diary = open_diary()
    press(diary, "eins", "eins")
    wait(2s)
    press(diary, " zwei", "zwei")
    wait(100ms * each(0..12))
    power_loss()
    press(open_diary(), "", "eins")
  })
}

test "a diary that's left open turns to the new day's page" with scenarios {
  on_machine(() => {
    diary = open_diary()
    press(diary, "gestern", "gestern")
    move_clock(each(24h, 0h - 24h))

    // Either a timer or her first key turns it.
    if each(true, false) {
      wait(2s)
      expect not screen(diary).contains("gestern")
    }

    press(diary, "heute", "heute")
    expect not screen(diary).contains("gestern")
  })
}

test "only one of two copies that start together gets the diary" with scenarios {
  on_machine(() => {
    copies = [start_command("mine", has_terminal: true), start_command("mine", has_terminal: true)]
    wait(1s)
    [refused] = copies.filter(diary => diary.exit_code() == 1) else panic("one is refused")
    [running] = copies.filter(diary => diary.exit_code() is none) else panic("one runs")
    expect (refused.stderr() + refused.terminal_output()).contains("already open")
    press(running, "Hallo", "Hallo")
  })
}

test "a full disk is reported, and the writing is saved once there's room" with scenarios {
  on_machine(() => {
    diary = open_diary()
    set_disk_fault(:full)
    press(diary, "Hallo", "Not saved")
    set_disk_fault(:ok)
    wait(2s)
    expect not screen(diary).contains("Not saved")
    expect read_file("mine/diary.json") is some(saved) and saved.contains("Hallo")
  })
}

test "a try is there next time, or is printed if it can't be saved" with scenarios {
  on_machine(() => {
    diary = open_diary()
    press(diary, "[dog]\tHund\r", "is in your dictionary")
    is_full = each(false, true)
    if is_full { set_disk_fault(:full) }
    diary.type_text("{shift_tab}[dog]Hunde{ctrl_f}{ctrl_q}")
    if is_full {
      expect diary.wait_for_exit(5s) == 1 and screen(diary).contains("dog, your try: Hunde")
    } else {
      expect diary.wait_for_exit(5s) == 0
      press(open_diary(), "\t", "Your try: Hunde")
    }
  })
}

test "writing that can't be saved is printed at the end" with scenarios {
  on_machine(() => {
    diary = open_diary()
    set_disk_fault(:full)
    diary.type_text("im [garden]{ctrl_q}")
    expect diary.wait_for_exit(5s) == 1 and screen(diary).contains("im [garden]")
  })
}

test "a file that can't be understood is left alone" with scenarios {
  on_machine(() => {
    contents = each("", `{"pages":{"2027-01-04":[`, `{"pages":{},"from_a_newer_version":1}`)
    write_file("mine/diary.json", contents)
    expect run_command("mine", has_terminal: true).exit_code == 1
    expect read_file("mine/diary.json") == contents
  })
}

test "it says so if there's no terminal" with scenarios {
  on_machine(() => {
    result = run_command("mine")
    expect result.exit_code == 1 and result.stderr.contains("can't use the terminal")
  })
}

test "a save that fails at any point is made good, even if she undoes the change" with scenarios {
  on_machine(() => {
    diary = open_diary()
    press(diary, "Hallo", "Hallo")
    wait(2s)
    set_disk_fault(:error_after(each(0, 1)))
    press(diary, backspace.repeat(5), "Not saved")
    press(diary, "Hallo", "Hallo")
    set_disk_fault(:ok)
    diary.type_text(ctrl_q)
    expect diary.wait_for_exit(5s) == 0
    press(open_diary(), "", "Hallo")
  })
}

test "she needn't pause for her writing to be saved" with scenarios {
  on_machine(() => {
    diary = open_diary()
    keys = each(25..35)
    for _ in 0..keys {
      diary.type_text("z")
      wait(100ms)
    }

    power_loss()
    press(open_diary(), "", "z".repeat(keys - 11))
  })
}

test "whatever goes wrong during a save, the page is the old one or the new one" with scenarios {
  on_machine(() => {
    diary = open_diary()
    press(diary, "eins", "eins")
    wait(2s)
    simulate(() => {
      diary.type_text(" zwei")
      wait(2s)
    })

    power_loss()
    first_row = copy screen(open_diary()).lines()[2]
    expect first_row.replace("│", "").trim() is "eins" | "eins zwei"
  })
}

test "a second copy is still refused after the first has saved, and let in once it has quit"
    with scenarios {
  on_machine(() => {
    first = open_diary()
    press(first, "Hallo", "Hallo")
    wait(2s)
    expect start_command("mine", has_terminal: true).wait_for_exit(5s) == 1
    first.type_text(ctrl_q)
    expect first.wait_for_exit(5s) == 0
    press(open_diary(), "", "Hallo")
  })
}

test "starting the program again doesn't make it forget today's hints" with scenarios {
  on_machine(() => {
    first = open_diary()

    // She erases the filled gap, too.
    first.type_text("[garden]\tGarten\r{shift_tab}{backspace}{ctrl_q}")
    expect first.wait_for_exit(5s) == 0
    (time_away, summary) = each((1h, "0 words unaided"), (24h, "1 word unaided"))
    move_clock(time_away)
    press(open_diary(), "Garten \t\t\t", summary)
  })
}

test "XDG_DATA_HOME, or else LOCALAPPDATA, moves the usual folder" with scenarios {
  (setting, folder) = each(("XDG_DATA_HOME=xdg", "xdg"), ("OTHER=other", "local"))
  scenarios.run(
    main,
    autostart: false,
    settings: ["TZ=UTC", "HOME=home", "LOCALAPPDATA=local", setting],
    () => {
      press(open_diary(""), "Hallo", "Hallo")
      wait(2s)
      expect read_file("{folder}/borrowed-words/diary.json") is some(saved)
        and saved.contains("Hallo")
    },
  )
}

test "answers that can't be saved are printed too, and a page that's saved isn't" with scenarios {
  on_machine(() => {
    diary = open_diary()
    press(diary, "gestern [house]\tHaus\r", "is in your dictionary")
    move_clock(24h)
    wait(2s)
    set_disk_fault(:full)
    diary.type_text("im [garden]\tGarten\r{ctrl_q}")
    expect diary.wait_for_exit(5s) == 1
    expect screen(diary).contains("im [garden]") and screen(diary).contains("garden → Garten")
    expect not screen(diary).contains("gestern") and not screen(diary).contains("Haus")
  })
}

// Moves the clock on to this long after the next midnight but one.
fn move_clock_to(time_of_day: Duration) {
  now = Clock.now()
  move_clock(time.date(now).start_of_day() + 48h + time_of_day - now)
}

test "a hint from after midnight still counts when the program is started again" with scenarios {
  on_machine(() => {
    first = open_diary()
    press(first, "[garden]\tGarten\r", "is in your dictionary")
    move_clock_to(-10m)
    press(first, " ", "Stuck?")
    wait(2s)
    move_clock(20m)
    press(first, "[garden]", "Hint: Garten")
    first.type_text(ctrl_q)
    expect first.wait_for_exit(5s) == 0
    press(open_diary(), "Garten \t\t\t", "0 words unaided")
  })
}

// An unaided word, a hint, a success and a miss.
const evening_keys: List<Text> = [
  " Garten ",
  " [garden] ",
  " [garden]Garten\r",
  " [garden]x\r{backspace} ",
]

test "a diary that's closed for a pause ends up the same as one that's left open" with scenarios {
  on_machine(() => {
    copies = [open_diary("open"), open_diary("closed")]
    for diary in copies { press(diary, "[garden]\tGarten\r", "is in your dictionary") }
    (start, pause) = each((-2m, 4m), (-2m, 58m), (-2m, 62m), (-40m, 30m), (-2m, -24h))
    keys = each(evening_keys)
    move_clock_to(start)
    for diary in copies { press(diary, keys, "Stuck?") }
    wait(2s)
    copies[1].signal(each(:term, :kill))
    expect copies[1].wait_for_exit(5s) is not none
    move_clock(pause)
    for diary in [copies[0], open_diary("closed")] {
      diary.type_text(" Garten [garden]Garten\r{ctrl_q}")
      expect diary.wait_for_exit(5s) == 0
    }

    expect read_file("open/diary.json") is some(saved) and read_file("closed/diary.json") == saved
  })
}

test "just reading doesn't rewrite the diary, and a damaged sitting doesn't stop it"
    with scenarios {
  on_machine(() => {
    contents = `{ "pages": { "2020-01-01": [{ "prose": "Hallo" }] } }`
    write_file("mine/diary.json", contents)
    write_file("mine/sitting.json", each("", `{"day":"2020-01-01"`))
    diary = open_diary()
    press(diary, shift_tab, "Hallo")
    diary.type_text(ctrl_q)
    expect diary.wait_for_exit(5s) == 0 and read_file("mine/diary.json") == contents
  })
}

// A diary with this on today's page, and a page from her laptop for yesterday.
fn laptop_diary(today: Str) -> Text {
  now = Clock.now()
  pages = [(time.date(now - 24h), "Vom Laptop."), (time.date(now), today)].map(
    ((date, text)) => "\"{date}\": [\{ \"prose\": \"{text}\" }]"
  )
  "\{ \"pages\": \{ {pages.join(", ")} } }"
}

test "a diary that's put in the place of the open one is kept, and can be opened" with scenarios {
  on_machine(() => {
    diary = open_diary()
    press(diary, "Hallo.", "Hallo.")
    wait(2s)
    replacement = laptop_diary("Hallo.")
    write_file("mine/diary.json", replacement)
    diary.type_text(" Mehr.")
    wait(2s)
    expect read_file("mine/other-1/diary.json") == replacement
    expect read_file("mine/diary.json") is some(saved)
      and saved.contains("Hallo. Mehr.")
      and not saved.contains("Laptop")
    diary.type_text(" Noch mehr.")
    wait(2s)
    for _ in 0..5 {
      expect screen(diary).contains("other-1") and not screen(diary).contains("other-2")
      diary.type_text("\t")
      wait(1s)
    }

    expect read_file("mine/other-2/diary.json") is none
    press(open_diary("mine/other-1"), shift_tab, "Vom Laptop.")
  })
}

test "a damaged file is kept under the first free number, and named on quitting" with scenarios {
  on_machine(() => {
    write_file("mine/other-1/diary.json", "earlier")
    write_file("mine/other-3/diary.json", "later")
    diary = open_diary()
    press(diary, "Hallo", "Hallo")
    wait(2s)
    write_file("mine/diary.json", "not json")
    diary.type_text("!{ctrl_q}")
    expect diary.wait_for_exit(5s) == 0
    expect read_file("mine/other-2/diary.json") == "not json"
    expect read_file("mine/other-1/diary.json") == "earlier"
    expect read_file("mine/diary.json") is some(saved) and saved.contains("Hallo!")
    expect screen(diary).contains("mine/other-2/diary.json")
  })
}

// What something else does to diary.json.
type Meddling = leave | remove | rewrite | change_a_letter | restore_first | replace(List<u8>)

// A `full` or `failing` disk works again after a few tries at saving.
type DiskState = working | full | failing(syncs: u8)
type Rounds = List<(Meddling, DiskState)> where it.size <= 4

fn saved_bytes() -> List<u8> {
  read_file_bytes("mine/diary.json") else panic("it was saved")
}

fn other_folders() -> List<Text> {
  main_host().run_function(() => io.list_names("mine")).filter(name => name.starts_with("other"))
}

test "whatever is put in the diary's place is kept once, and nothing else is" (rounds: Rounds)
    with scenarios {
  on_machine(() => {
    diary = open_diary()
    press(diary, "Hallo", "Hallo")
    wait(2s)
    first = saved_bytes()
    var kept = List<List<u8>>()
    for index, (meddling, disk) in rounds {
      own = saved_bytes()
      put: List<u8>? = match meddling {
        :leave | :remove => none
        :rewrite => own
        :change_a_letter => own.replace("Hallo", "Hello")
        :restore_first => first
        :replace(contents) => contents
      }

      if meddling is :remove { remove_file("mine/diary.json") }
      if put is some(contents) {
        write_file("mine/diary.json", contents)
        if contents != own { kept.push(contents) }
      }

      match disk {
        :working => {}
        :full => set_disk_fault(:full)
        :failing(syncs) => set_disk_fault(:error_after(syncs % 8), optional: true)
      }

      diary.type_text("!")
      wait(3s)
      set_disk_fault(:ok)
      wait(2s)
      expect saved_bytes().contains("Hallo{"!".repeat(index + 1)}")
      expect other_folders().size == kept.size
      for at, contents in kept {
        expect read_file_bytes("mine/other-{at + 1}/diary.json") == contents
        expect screen(diary).contains("other-{at + 1}")
      }
    }
  })
}

test "a file that can't be kept is left as it is, and the save has failed" with scenarios {
  on_machine(() => {
    diary = open_diary()
    write_file("mine/diary.json", "x".repeat(100_000))

    // There's room for her diary, but not for a copy of that file.
    main_host().edit_disk(disk => disk.free_bytes = 50_000)
    press(diary, "Hallo", "Not saved")
    diary.type_text(ctrl_q)
    expect diary.wait_for_exit(5s) == 1 and screen(diary).contains("Hallo")
    expect read_file("mine/diary.json") == "x".repeat(100_000) and other_folders().is_empty()
  })
}

test "a file that's kept is named on quitting, even if her own diary can't be saved"
    with scenarios {
  on_machine(() => {
    diary = open_diary()
    write_file("mine/diary.json", "x")
    main_host().edit_disk(disk => disk.free_bytes = 10)
    diary.type_text("Hallo{ctrl_q}")
    expect diary.wait_for_exit(5s) == 1 and screen(diary).contains("mine/other-1/diary.json")
    expect read_file("mine/other-1/diary.json") == "x"
  })
}

test "whatever goes wrong during a save, a file that was put there isn't lost" with scenarios {
  on_machine(() => {
    diary = open_diary()
    main_host().run_function(() => io.save("mine/diary.json", "not json"))
    simulate(() => {
      diary.type_text("Hallo")
      wait(2s)
    })

    power_loss()
    expect read_file("mine/diary.json") == "not json"
      or other_folders().any(name => read_file("mine/{name}/diary.json") == "not json")
  })
}

test "her diary outlasts a file that's put in its place after her last key" with scenarios {
  on_machine(() => {
    diary = open_diary()
    press(diary, "Hallo", "Hallo")
    wait(2s)
    write_file("mine/diary.json", "not json")
    diary.type_text(ctrl_q)
    expect diary.wait_for_exit(5s) == 0 and read_file("mine/other-1/diary.json") == "not json"
    press(open_diary(), "", "Hallo")
  })
}

test "when she quits, every page and pair is in diary.json, or else her pages are printed"
    with scenarios {
  page = `"2020-01-01": [{ "prose": "Hallo" }]`
  words = `"words": [{ "borrowed": "garden", "answer": "Garten", "progress": {} }]`
  own = "\{ \"pages\": \{ {page} }, {words} }"
  without_pair = own.replace("Garten", "Hof")
  replacements: List<Text?> = [
    none,
    "",
    `{"pages":{}}`,
    own.replace("Hallo", "Hello"),
    without_pair,
  ]
  on_machine(() => {
    write_file("mine/diary.json", own)
    diary = open_diary()
    put = each(replacements)
    if put is some(contents) {
      write_file("mine/diary.json", contents)
    } else {
      remove_file("mine/diary.json")
    }

    is_full = each(false, true)
    if is_full { set_disk_fault(:full) }
    diary.type_text(ctrl_q)
    expect diary.wait_for_exit(5s) == if is_full { 1 } else { 0 }
    if is_full {
      expect read_file("mine/diary.json") == put
      expect screen(diary).contains("Hallo") == (put != without_pair)
    } else {
      expect saved_bytes().contains("Hallo") and saved_bytes().contains("Garten")
      expect read_file("mine/other-1/diary.json") == put
    }
  })
}

test "just reading doesn't displace a newer diary that has all of hers in it" with scenarios {
  on_machine(() => {
    diary = open_diary()
    press(diary, "Hallo.", "Hallo.")
    wait(2s)
    newer = laptop_diary("Hallo.")
    write_file("mine/diary.json", newer)
    diary.type_text(ctrl_q)
    expect diary.wait_for_exit(5s) == 0
    expect read_file("mine/diary.json") == newer and other_folders().is_empty()
  })
}

fn close_window(diary: HostProcess) {
  diary.signal(:hup)
  expect diary.wait_for_exit(5s) is not none
}

// Her diary after she has typed these keys on another computer, from a copy of this one.
fn continued_elsewhere(keys: Str) -> Text {
  write_file("laptop/diary.json", saved_bytes())
  laptop = open_diary("laptop")
  laptop.type_text("{keys}{ctrl_q}")
  expect laptop.wait_for_exit(5s) == 0
  read_file("laptop/diary.json") else panic("it was saved")
}

test "closing an idle window leaves a copy in which she went on" with scenarios {
  on_machine(() => {
    write_file("mine/diary.json", diary_with_hund())
    diary = open_diary()

    // Closing would count a last word as unaided, and close a bracket, but she changed nothing.
    written = each("Heute.", "Heute ein Hund", "Heute [ho", "Heute [dog]Hu")
    diary.type_text(written)
    wait(2s)
    newer = continued_elsewhere(" Mein Hund war im Park.")
    write_file("mine/diary.json", newer)
    if each(true, false) {
      close_window(diary)
    } else {
      diary.type_text(ctrl_q)
      expect diary.wait_for_exit(5s) == 0
    }

    expect read_file("mine/diary.json") == newer and other_folders().is_empty()
    press(open_diary(), "", "{written} Mein Hund war im Park.")
  })
}

// Things that she does on any computer, none of which takes anything out of her diary.
table Activity | keys: Str {
  next_day     | ""
  write        | " Heute"
  type_out     | " Hund "
  borrow       | " [cat] "
  see_hint     | " [dog] "
  get_right    | " [dog]Hund\r"
  get_wrong    | " [dog]x\r"
  try_form     | " [dog]Hunds bellen{ctrl_f}"
  fill_gap     | "\tKatze\r"
  teach_form   | "\tHunde = der Hund\r"
  look_up      | "\t\t\r"
  add_form     | "\t\tdog\r{ctrl_f}Hunden\r"
}

type Activities = List<Activity> where it.size <= 6

fn User.diary_after(edit self, activities: [Activity]) -> Text {
  for activity in activities {
    if activity is :next_day { @next_day() } else { @press(activity.keys) }
    @restart()
  }

  json.encode(@app.diary)
}

// Whether closing her idle diary leaves this file in its place. If not, both have to be kept.
fn is_left_in_place(own: Str, replacement: Str) -> Bool {
  write_file("mine/diary.json", own)
  diary = open_diary()
  write_file("mine/diary.json", replacement)
  close_window(diary)
  if other_folders().is_empty() {
    expect read_file("mine/diary.json") == replacement
    return true
  }

  expect read_file("mine/other-1/diary.json") == replacement
  expect json.decode_saved<Diary>(saved_bytes()) == json.decode_saved<Diary>(own)
  false
}

fn compare_copies(days: Int, first: [Activity], then: [Activity]) {
  var user = User.who_has([("dog", "Hund", days)])
  earlier = user.diary_after(first)
  later = user.diary_after(then)
  on_machine(() => if each(true, false) {
    expect is_left_in_place(earlier, later)
  } else {
    expect is_left_in_place(later, earlier) == (later == earlier)
  })
}

test "closing leaves any later copy of her diary in place, and sets any earlier one aside" (
  days: u8,
  first: Activities,
  then: Activities,
) with scenarios {
  compare_copies(days % 5, first, then)
}

test "it does so whichever one thing she has done since a miss and a try" with scenarios {
  compare_copies(4, [:get_wrong, :try_form], [each(Activity.all)])
}

test "a copy that has more in it is still set aside if anything of hers is changed" with scenarios {
  own = `{"pages":{"2020-01-01":[{"prose":"Ein "},{"gap":{"borrowed":"dog","answer":"Hund"}},`
    + `{"gap":{"borrowed":"cat","tried":"Katz"}},{"gap":{"borrowed":"cow"}},{"prose":" Ende."}]},`
    + `"words":[{"borrowed":"dog","answer":"Hund","other_forms":["Hunde"],"progress":{`
    + `"good_days":["2020-01-05","2020-01-06"],"missed_days":["2020-01-01"],`
    + `"hinted_days":["2020-01-02"],"looked_up_days":["2020-01-03"],"unaided_days":["2020-01-04"]}}]}`
  further = own.replace(`"pages":{`, `"pages":{"2020-02-02":[{"prose":"Mehr"}],`)
  (was, now) = each(
    ("Mehr", "Mehr"),
    ("Ein ", "Ein guter "),
    ("Ende.", "Ende"),
    (" Ende.", " Kein Ende."),
    (`,{"prose":" Ende."}`, ""),
    (`,"answer":"Hund"}`, "}"),
    (`"Hund"}`, `"Hunde"}`),
    (`,"tried":"Katz"`, ""),
    ("Katz", "Katze"),
    ("cow", "cows"),
    (`{"gap":{"borrowed":"cow"}}`, `{"prose":"[cow]"}`),
    (`[{"borrowed":"dog"`, `[{"borrowed":"hound"`),
    (`["Hunde"]`, "[]"),
    (`,"2020-01-06"`, ""),
    ("2020-01-06", "2020-01-07"),
    (`["2020-01-01"]`, "[]"),
    (`["2020-01-02"]`, "[]"),
    (`["2020-01-03"]`, "[]"),
    (`["2020-01-04"]`, "[]"),
  )
  on_machine(() => {
    expect is_left_in_place(own, further.replace(was, now)) == (was == now)
  })
}

test "a copy in which she went on stays through the night, until she writes" with scenarios {
  on_machine(() => {
    write_file("mine/diary.json", diary_with_hund())
    diary = open_diary()
    diary.type_text(each("Heute.", "Heute ein Hund", "Heute [ho", "Heute [dog]Hu [ho"))
    wait(2s)
    newer = continued_elsewhere(" Mein Hund war im Park.")
    write_file("mine/diary.json", newer)
    move_clock(24h)
    wait(each(0s, 3s))
    keys = each("", "\t", "Morgen")
    diary.type_text("{keys}{ctrl_q}")
    expect diary.wait_for_exit(5s) == 0
    if keys == "Morgen" {
      expect saved_bytes().contains("Morgen") and read_file("mine/other-1/diary.json") == newer
    } else {
      expect read_file("mine/diary.json") == newer and other_folders().is_empty()
    }
  })
}

test "what the day's turn finishes is saved, unless a copy that goes further is there"
    with scenarios {
  on_machine(() => {
    diary = open_diary()
    press(diary, "Heute [ho", "[ho")
    wait(2s)
    own = saved_bytes()
    is_replaced = each(false, true)
    if is_replaced { write_file("mine/diary.json", laptop_diary("Heute [ho!")) }
    move_clock(24h)
    wait(3s)
    if is_replaced {
      write_file("mine/diary.json", own)
      close_window(diary)
    }

    expect saved_bytes().contains(`"borrowed":"ho"`) and other_folders().is_empty()
  })
}

// Her diary is open and saved, with yesterday's page, and an older copy has been put in its place.
fn open_and_replaced() -> HostProcess {
  write_file("mine/diary.json", laptop_diary("Hallo."))
  diary = open_diary()
  main_host().run_function(() => io.save("mine/diary.json", `{"pages":{}}`))
  diary
}

test "a file that's set aside as the program ends is named at the next start, once" with scenarios {
  on_machine(() => {
    close_window(open_and_replaced())
    expect saved_bytes().contains("Vom Laptop.")
    expect read_file("mine/other-1/diary.json") == `{"pages":{}}`

    // A start that shows her nothing doesn't count.
    if each(false, true) { expect run_command("mine").exit_code == 1 }
    next = open_diary()
    expect screen(next).contains("other-1")
    if each(false, true) {
      close_window(next)
    } else {
      wait(2s)
      expect screen(next).contains("other-1")
      power_loss()
    }

    expect not screen(open_diary()).contains("other-1")
  })
}

// The next start names just the folders that have a diary in them. A power cut can bring back a
// copy from a save that failed, but that file was never set aside: it's still diary.json.
fn expect_told_at_next_start() {
  shown = screen(open_diary())
  for name in other_folders() {
    kept = read_file("mine/{name}/diary.json")
    if kept is not none and kept == read_file("mine/diary.json") { continue }
    expect shown.contains(name) == (kept is not none)
  }
}

test "however and whenever the program ends, she's told of a file that she hasn't seen named"
    with scenarios {
  on_machine(() => {
    diary = open_and_replaced()
    diary.type_text(each("", "x"))
    wait(250ms * each(0..=10))
    if each(true, false) { power_loss() } else { diary.signal(each(:hup, :term, :kill)) }
    expect diary.wait_for_exit(5s) is not none
    expect_told_at_next_start()
  })
}

test "whatever goes wrong while a file is set aside, she's told of it" with scenarios {
  on_machine(() => {
    diary = open_and_replaced()
    simulate(() => {
      diary.signal(:hup)
      wait(6s)
    })

    power_loss()
    expect_told_at_next_start()
  })
}

test "a file that was named while she was at the keys isn't named again" with scenarios {
  on_machine(() => {
    diary = open_and_replaced()
    press(diary, "x", "other-1")
    write_file("mine/diary.json", "not json")
    diary.type_text(ctrl_q)
    expect diary.wait_for_exit(5s) == 0
    shown = screen(open_diary())
    expect shown.contains("other-2") and not shown.contains("other-1")
  })
}

test "going round the screens is no change, so a copy in which she went on stays" with scenarios {
  on_machine(() => {
    write_file("mine/diary.json", diary_with_hund())
    diary = open_diary()
    press(diary, "Heute.", "Heute.")
    wait(2s)
    newer = continued_elsewhere(" Mein Hund war im Park.")
    write_file("mine/diary.json", newer)
    diary.type_text("\t".repeat(5) + ctrl_q)
    expect diary.wait_for_exit(5s) == 0
    expect read_file("mine/diary.json") == newer and other_folders().is_empty()
  })
}

test "the screen names an earlier run's folder too, but quitting names only this run's"
    with scenarios {
  on_machine(() => {
    write_file("mine/diary.json", diary_with_hund())
    first = open_diary()
    write_file("mine/diary.json", "eins")
    close_window(first)
    second = open_diary()
    expect screen(second).contains("other-1")
    write_file("mine/diary.json", "zwei")
    press(second, "x", "other-2")
    expect screen(second).words().list().join(" ").ends_with("in other-1, other-2.")
    second.type_text(ctrl_q)
    expect second.wait_for_exit(5s) == 0
    expect screen(second).contains("mine/other-2/") and not screen(second).contains("other-1")
    expect not screen(open_diary()).contains("other-")
    expect read_file("mine/other-1/diary.json") == "eins"
    expect read_file("mine/other-2/diary.json") == "zwei"
  })
}

test "a diary with nothing in it isn't saved on closing, even if its file is missing or damaged"
    with scenarios {
  on_machine(() => {
    diary = open_diary()
    put: Text? = if each(false, true) { "not json" } else { none }
    if put is some(contents) { write_file("mine/diary.json", contents) }
    close_window(diary)
    expect read_file("mine/diary.json") == put and other_folders().is_empty()
  })
}

test "diary.json keeps its format, byte for byte" with scenarios {
  pages = `{"pages":{"2020-01-01":[{"prose":"Zwei "},`
    + `{"gap":{"borrowed":"dog","answer":"Hunde"}},`
    + `{"gap":{"borrowed":"dog","tried":"Hunds"}}]`
  words = `},"words":[{"borrowed":"dog","answer":"Hund","other_forms":["Hunde"],"progress":{`
    + `"good_days":["2020-01-05","2020-01-06"],"missed_days":["2020-01-01"],`
    + `"hinted_days":["2020-01-01","2020-01-03"],"looked_up_days":["2020-01-03"],`
    + `"unaided_days":["2020-01-05"]}}]}`
  on_machine(() => {
    write_file("mine/diary.json", pages + words)
    diary = open_diary()
    press(diary, "x\t", "Your try: Hunds")
    diary.type_text(ctrl_q)
    expect diary.wait_for_exit(5s) == 0
    today = ",\"{time.date(Clock.now())}\":" + `[{"prose":"x"}]`
    expect read_file("mine/diary.json") == pages + today + words
  })
}
