// A file that's found in diary.json's place is set aside, and she's told where.
import io
import server/scenarios {
  HostProcess, main_host, power_loss, read_file, read_file_bytes, remove_file, run_command,
  set_disk_fault, wait, write_file,
}
import ./keyboard { ctrl_q, shift_tab }
import ./machine {
  close_window, diary_with_hund, laptop_diary, on_machine, open_diary, other_folders, press,
  saved_bytes, screen,
}

// Her diary is open and saved, with yesterday's page, and an older copy has been put in its place.
fn open_and_replaced() -> HostProcess {
  write_file("mine/diary.json", laptop_diary("Hallo."))
  diary = open_diary()
  main_host().run_function(() => io.save("mine/diary.json", `{"pages":{}}`))
  diary
}

// The next start names just the folders that have a diary in them. A power cut can bring back a
// copy from a save that failed, but that file was never set aside: it's still diary.json.
fn expect_told_at_next_start() {
  shown = screen(open_diary())
  for name in other_folders() {
    kept = read_file("mine/{name}/diary.json")
    if kept is not none and kept == read_file("mine/diary.json") { continue }
    expect shown.contains(name) == (kept is not none)
  }
}

// Keeping the file.

test "a diary that's put in the place of the open one is kept, and can be opened" with scenarios {
  on_machine(() => {
    diary = open_diary()
    press(diary, "Hallo.", "Hallo.")
    wait(2s)
    replacement = laptop_diary("Hallo.")
    write_file("mine/diary.json", replacement)
    diary.type_text(" Mehr.")
    wait(2s)
    expect read_file("mine/other-1/diary.json") == replacement
    expect read_file("mine/diary.json") is some(saved)
      and saved.contains("Hallo. Mehr.")
      and not saved.contains("Laptop")
    diary.type_text(" Noch mehr.")
    wait(2s)
    for _ in 0..5 {
      expect screen(diary).contains("other-1") and not screen(diary).contains("other-2")
      diary.type_text("\t")
      wait(1s)
    }

    expect read_file("mine/other-2/diary.json") is none
    press(open_diary("mine/other-1"), shift_tab, "Vom Laptop.")
  })
}

test "a damaged file is kept under the first free number, and named on quitting" with scenarios {
  on_machine(() => {
    write_file("mine/other-1/diary.json", "earlier")
    write_file("mine/other-3/diary.json", "later")
    diary = open_diary()
    press(diary, "Hallo", "Hallo")
    wait(2s)
    write_file("mine/diary.json", "not json")
    diary.type_text("!{ctrl_q}")
    expect diary.wait_for_exit(5s) == 0
    expect read_file("mine/other-2/diary.json") == "not json"
    expect read_file("mine/other-1/diary.json") == "earlier"
    expect read_file("mine/diary.json") is some(saved) and saved.contains("Hallo!")
    expect screen(diary).contains("mine/other-2/diary.json")
  })
}

test "her diary outlasts a file that's put in its place after her last key" with scenarios {
  on_machine(() => {
    diary = open_diary()
    press(diary, "Hallo", "Hallo")
    wait(2s)
    write_file("mine/diary.json", "not json")
    diary.type_text(ctrl_q)
    expect diary.wait_for_exit(5s) == 0 and read_file("mine/other-1/diary.json") == "not json"
    press(open_diary(), "", "Hallo")
  })
}

test "a file that can't be kept is left as it is, and the save has failed" with scenarios {
  on_machine(() => {
    diary = open_diary()
    write_file("mine/diary.json", "x".repeat(100_000))

    // There's room for her diary, but not for a copy of that file.
    main_host().edit_disk(disk => disk.free_bytes = 50_000)
    press(diary, "Hallo", "Not saved")
    diary.type_text(ctrl_q)
    expect diary.wait_for_exit(5s) == 1 and screen(diary).contains("Hallo")
    expect read_file("mine/diary.json") == "x".repeat(100_000) and other_folders().is_empty()
  })
}

// What something else does to diary.json.
type Meddling = leave | remove | rewrite | change_a_letter | restore_first | replace(List<u8>)

// A `full` or `failing` disk works again after a few tries at saving.
type DiskState = working | full | failing(syncs: u8)
type Rounds = List<(Meddling, DiskState)> where it.size <= 4

test "whatever is put in the diary's place is kept once, and nothing else is" (rounds: Rounds)
    with scenarios {
  on_machine(() => {
    diary = open_diary()
    press(diary, "Hallo", "Hallo")
    wait(2s)
    first = saved_bytes()
    var kept = List<List<u8>>()
    for index, (meddling, disk) in rounds {
      own = saved_bytes()
      put: List<u8>? = match meddling {
        :leave | :remove => none
        :rewrite => own
        :change_a_letter => own.replace("Hallo", "Hello")
        :restore_first => first
        :replace(contents) => contents
      }

      if meddling is :remove { remove_file("mine/diary.json") }
      if put is some(contents) {
        write_file("mine/diary.json", contents)
        if contents != own { kept.push(contents) }
      }

      match disk {
        :working => {}
        :full => set_disk_fault(:full)
        :failing(syncs) => set_disk_fault(:error_after(syncs % 8), optional: true)
      }

      diary.type_text("!")
      wait(3s)
      set_disk_fault(:ok)
      wait(2s)
      expect saved_bytes().contains("Hallo{"!".repeat(index + 1)}")
      expect other_folders().size == kept.size
      for at, contents in kept {
        expect read_file_bytes("mine/other-{at + 1}/diary.json") == contents
        expect screen(diary).contains("other-{at + 1}")
      }
    }
  })
}

test "whatever goes wrong during a save, a file that was put there isn't lost" with scenarios {
  on_machine(() => {
    diary = open_diary()
    main_host().run_function(() => io.save("mine/diary.json", "not json"))
    simulate(() => {
      diary.type_text("Hallo")
      wait(2s)
    })

    power_loss()
    expect read_file("mine/diary.json") == "not json"
      or other_folders().any(name => read_file("mine/{name}/diary.json") == "not json")
  })
}

// Telling her where it is.

test "a file that's kept is named on quitting, even if her own diary can't be saved"
    with scenarios {
  on_machine(() => {
    diary = open_diary()
    write_file("mine/diary.json", "x")
    main_host().edit_disk(disk => disk.free_bytes = 10)
    diary.type_text("Hallo{ctrl_q}")
    expect diary.wait_for_exit(5s) == 1 and screen(diary).contains("mine/other-1/diary.json")
    expect read_file("mine/other-1/diary.json") == "x"
  })
}

test "a file that's set aside as the program ends is named at the next start, once" with scenarios {
  on_machine(() => {
    close_window(open_and_replaced())
    expect saved_bytes().contains("Vom Laptop.")
    expect read_file("mine/other-1/diary.json") == `{"pages":{}}`

    // A start that shows her nothing doesn't count.
    if each(false, true) { expect run_command("mine").exit_code == 1 }
    next = open_diary()
    expect screen(next).contains("other-1")
    if each(false, true) {
      close_window(next)
    } else {
      wait(2s)
      expect screen(next).contains("other-1")
      power_loss()
    }

    expect not screen(open_diary()).contains("other-1")
  })
}

test "a file that was named while she was at the keys isn't named again" with scenarios {
  on_machine(() => {
    diary = open_and_replaced()
    press(diary, "x", "other-1")
    write_file("mine/diary.json", "not json")
    diary.type_text(ctrl_q)
    expect diary.wait_for_exit(5s) == 0
    shown = screen(open_diary())
    expect shown.contains("other-2") and not shown.contains("other-1")
  })
}

test "the screen names an earlier run's folder too, but quitting names only this run's"
    with scenarios {
  on_machine(() => {
    write_file("mine/diary.json", diary_with_hund())
    first = open_diary()
    write_file("mine/diary.json", "eins")
    close_window(first)
    second = open_diary()
    expect screen(second).contains("other-1")
    write_file("mine/diary.json", "zwei")
    press(second, "x", "other-2")
    expect screen(second).words().list().join(" ").ends_with("in other-1, other-2.")
    second.type_text(ctrl_q)
    expect second.wait_for_exit(5s) == 0
    expect screen(second).contains("mine/other-2/") and not screen(second).contains("other-1")
    expect not screen(open_diary()).contains("other-")
    expect read_file("mine/other-1/diary.json") == "eins"
    expect read_file("mine/other-2/diary.json") == "zwei"
  })
}

test "however and whenever the program ends, she's told of a file that she hasn't seen named"
    with scenarios {
  on_machine(() => {
    diary = open_and_replaced()
    diary.type_text(each("", "x"))
    wait(250ms * each(0..=10))
    if each(true, false) { power_loss() } else { diary.signal(each(:hup, :term, :kill)) }
    expect diary.wait_for_exit(5s) is not none
    expect_told_at_next_start()
  })
}

test "whatever goes wrong while a file is set aside, she's told of it" with scenarios {
  on_machine(() => {
    diary = open_and_replaced()
    simulate(() => {
      diary.signal(:hup)
      wait(6s)
    })

    power_loss()
    expect_told_at_next_start()
  })
}

test "a folder is marked as told once, and only after a key, unless it was there at the start" {
  var kept = KeptFolders.new(["other-1"])
  kept.add("other-2")
  expect kept.take_seen() == ["other-1"]
  kept.notice_key()
  kept.add("other-3")
  expect kept.take_seen() == ["other-2"]
  expect kept.take_seen().is_empty()
  expect kept.names() == ["other-1", "other-2", "other-3"]
  expect kept.names_from_this_run() == ["other-2", "other-3"]
}
