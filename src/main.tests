// Starting and ending the whole program.
import server/scenarios {
  move_clock, read_file, remove_file, run_command, set_disk_fault, start_command, wait, write_file,
}
import ./keyboard { ctrl_c, ctrl_f, ctrl_q, shift_tab }
import ./machine { diary_with_hund, on_machine, open_diary, press, saved_bytes, screen }

test "the example in README.md runs as shown" with scenarios {
  on_machine(() => {
    diary = open_diary()
    press(diary, "Ich war im [garden].\tGarten\r", "garden → Garten is in your dictionary.")
    press(diary, shift_tab, "Ich war im Garten[garden].")
    press(diary, "\rDer [garden]", "Hint: Garten")
    press(diary, "Garten ist schön.\r", "Der Garten[garden] ist schön.")
    diary.type_text(ctrl_q)
    expect diary.wait_for_exit(5s) == 0
  })
}

// Starting.

test "it says so if there's no terminal" with scenarios {
  on_machine(() => {
    result = run_command("mine")
    expect result.exit_code == 1 and result.stderr.contains("can't use the terminal")
  })
}

test "XDG_DATA_HOME, or else LOCALAPPDATA, moves the usual folder" with scenarios {
  (setting, folder) = each(("XDG_DATA_HOME=xdg", "xdg"), ("OTHER=other", "local"))
  scenarios.run(
    main,
    autostart: false,
    settings: ["TZ=UTC", "HOME=home", "LOCALAPPDATA=local", setting],
    () => {
      press(open_diary(""), "Hallo", "Hallo")
      wait(2s)
      expect read_file("{folder}/borrowed-words/diary.json") is some(saved)
        and saved.contains("Hallo")
    },
  )
}

test "a file that can't be understood is left alone" with scenarios {
  on_machine(() => {
    contents = each("", `{"pages":{"2027-01-04":[`, `{"pages":{},"from_a_newer_version":1}`)
    write_file("mine/diary.json", contents)
    expect run_command("mine", has_terminal: true).exit_code == 1
    expect read_file("mine/diary.json") == contents
  })
}

test "only one of two copies that start together gets the diary" with scenarios {
  on_machine(() => {
    copies = [start_command("mine", has_terminal: true), start_command("mine", has_terminal: true)]
    wait(1s)
    [refused] = copies.filter(diary => diary.exit_code() == 1) else panic("one is refused")
    [running] = copies.filter(diary => diary.exit_code() is none) else panic("one runs")
    expect (refused.stderr() + refused.terminal_output()).contains("already open")
    press(running, "Hallo", "Hallo")
  })
}

test "a second copy is still refused after the first has saved, and let in once it has quit"
    with scenarios {
  on_machine(() => {
    first = open_diary()
    press(first, "Hallo", "Hallo")
    wait(2s)
    expect start_command("mine", has_terminal: true).wait_for_exit(5s) == 1
    first.type_text(ctrl_q)
    expect first.wait_for_exit(5s) == 0
    press(open_diary(), "", "Hallo")
  })
}

// Ending.

test "what she writes is there next time, however she leaves" with scenarios {
  on_machine(() => {
    folder = each("mine", "")
    diary = open_diary(folder)
    press(diary, "im [garden] und [ho", "[ho")
    match each("Ctrl-Q", "Ctrl-C", "SIGTERM", "SIGHUP") {
      "Ctrl-Q" => {
        diary.type_text(ctrl_q)
        expect diary.wait_for_exit(5s) == 0
      }
      "Ctrl-C" => {
        diary.type_text(ctrl_c)
        expect diary.wait_for_exit(5s) == 130
      }
      signal => {
        diary.signal(if signal == "SIGTERM" { :term } else { :hup })
        expect diary.wait_for_exit(5s) is not none
      }
    }

    press(open_diary(folder), "", "im [garden] und [ho]")
  })
}

test "what she types in the box is there next time, however the program ends" with scenarios {
  on_machine(() => {
    write_file("mine/diary.json", diary_with_hund())
    diary = open_diary()
    sentence = "Ich habe einen [dog]Hund und er ist sehr lieb."
    press(diary, sentence, "lieb.")
    match each("Ctrl-Q", "Ctrl-C", "SIGHUP", "SIGKILL") {
      "Ctrl-Q" => diary.type_text(ctrl_q)
      "Ctrl-C" => diary.type_text(ctrl_c)
      "SIGHUP" => diary.signal(:hup)
      else => {
        wait(5s)
        diary.signal(:kill)
      }
    }

    expect diary.wait_for_exit(5s) is not none
    next = open_diary()
    expect screen(next).lines()[2].replace("│", "").trim() == sentence
    press(next, "\t", "Answer:")
  })
}

test "a try is there next time, or is printed if it can't be saved" with scenarios {
  on_machine(() => {
    diary = open_diary()
    press(diary, "[dog]\tHund\r", "is in your dictionary")
    is_full = each(false, true)
    if is_full { set_disk_fault(:full) }
    diary.type_text("{shift_tab}[dog]Hunde{ctrl_f}{ctrl_q}")
    if is_full {
      expect diary.wait_for_exit(5s) == 1 and screen(diary).contains("dog, your try: Hunde")
    } else {
      expect diary.wait_for_exit(5s) == 0
      press(open_diary(), "\t", "Your try: Hunde")
    }
  })
}

test "writing that can't be saved is printed at the end" with scenarios {
  on_machine(() => {
    diary = open_diary()
    set_disk_fault(:full)
    diary.type_text("im [garden]{ctrl_q}")
    expect diary.wait_for_exit(5s) == 1 and screen(diary).contains("im [garden]")
  })
}

test "answers that can't be saved are printed too, and a page that's saved isn't" with scenarios {
  on_machine(() => {
    diary = open_diary()
    press(diary, "gestern [house]\tHaus\r", "is in your dictionary")
    move_clock(24h)
    wait(2s)
    set_disk_fault(:full)
    diary.type_text("im [garden]\tGarten\r{ctrl_q}")
    expect diary.wait_for_exit(5s) == 1
    expect screen(diary).contains("im [garden]") and screen(diary).contains("garden → Garten")
    expect not screen(diary).contains("gestern") and not screen(diary).contains("Haus")
  })
}

test "when she quits, every page and pair is in diary.json, or else her pages are printed"
    with scenarios {
  page = `"2020-01-01": [{ "prose": "Hallo" }]`
  words = `"words": [{ "borrowed": "garden", "answer": "Garten", "progress": {} }]`
  own = "\{ \"pages\": \{ {page} }, {words} }"
  without_pair = own.replace("Garten", "Hof")
  replacements: List<Text?> = [
    none,
    "",
    `{"pages":{}}`,
    own.replace("Hallo", "Hello"),
    without_pair,
  ]
  on_machine(() => {
    write_file("mine/diary.json", own)
    diary = open_diary()
    put = each(replacements)
    if put is some(contents) {
      write_file("mine/diary.json", contents)
    } else {
      remove_file("mine/diary.json")
    }

    is_full = each(false, true)
    if is_full { set_disk_fault(:full) }
    diary.type_text(ctrl_q)
    expect diary.wait_for_exit(5s) == if is_full { 1 } else { 0 }
    if is_full {
      expect read_file("mine/diary.json") == put
      expect screen(diary).contains("Hallo") == (put != without_pair)
    } else {
      expect saved_bytes().contains("Hallo") and saved_bytes().contains("Garten")
      expect read_file("mine/other-1/diary.json") == put
    }
  })
}
