// Saving while she writes, through power cuts and failing disks.
import time
import server/scenarios { power_loss, read_file, set_disk_fault, wait, write_file }
import ./keyboard { backspace, ctrl_q, shift_tab }
import ./machine { on_machine, open_diary, press, screen }

test "diary.json keeps its format, byte for byte" with scenarios {
  pages = `{"pages":{"2020-01-01":[{"prose":"Zwei "},`
    + `{"gap":{"borrowed":"dog","answer":"Hunde"}},`
    + `{"gap":{"borrowed":"dog","tried":"Hunds"}}]`
  words = `},"words":[{"borrowed":"dog","answer":"Hund","other_forms":["Hunde"],"progress":{`
    + `"good_days":["2020-01-05","2020-01-06"],"missed_days":["2020-01-01"],`
    + `"hinted_days":["2020-01-01","2020-01-03"],"looked_up_days":["2020-01-03"],`
    + `"unaided_days":["2020-01-05"]}}]}`
  on_machine(() => {
    write_file("mine/diary.json", pages + words)
    diary = open_diary()
    press(diary, "x\t", "Your try: Hunds")
    diary.type_text(ctrl_q)
    expect diary.wait_for_exit(5s) == 0
    today = ",\"{time.date(Clock.now())}\":" + `[{"prose":"x"}]`
    expect read_file("mine/diary.json") == pages + today + words
  })
}

test "just reading doesn't rewrite the diary, and a damaged sitting doesn't stop it"
    with scenarios {
  on_machine(() => {
    contents = `{ "pages": { "2020-01-01": [{ "prose": "Hallo" }] } }`
    write_file("mine/diary.json", contents)
    write_file("mine/sitting.json", each("", `{"day":"2020-01-01"`))
    diary = open_diary()
    press(diary, shift_tab, "Hallo")
    diary.type_text(ctrl_q)
    expect diary.wait_for_exit(5s) == 0 and read_file("mine/diary.json") == contents
  })
}

test "she needn't pause for her writing to be saved" with scenarios {
  on_machine(() => {
    diary = open_diary()
    keys = each(25..35)
    for _ in 0..keys {
      diary.type_text("z")
      wait(100ms)
    }

    power_loss()
    press(open_diary(), "", "z".repeat(keys - 11))
  })
}

test "a power cut loses only the last moment's writing" with scenarios {
  on_machine(() => {
    diary = open_diary()
    press(diary, "eins", "eins")
    wait(2s)
    press(diary, " zwei", "zwei")
    wait(100ms * each(0..12))
    power_loss()
    press(open_diary(), "", "eins")
  })
}

test "a full disk is reported, and the writing is saved once there's room" with scenarios {
  on_machine(() => {
    diary = open_diary()
    set_disk_fault(:full)
    press(diary, "Hallo", "Not saved")
    set_disk_fault(:ok)
    wait(2s)
    expect not screen(diary).contains("Not saved")
    expect read_file("mine/diary.json") is some(saved) and saved.contains("Hallo")
  })
}

test "a save that fails at any point is made good, even if she undoes the change" with scenarios {
  on_machine(() => {
    diary = open_diary()
    press(diary, "Hallo", "Hallo")
    wait(2s)
    set_disk_fault(:error_after(each(0, 1)))
    press(diary, backspace.repeat(5), "Not saved")
    press(diary, "Hallo", "Hallo")
    set_disk_fault(:ok)
    diary.type_text(ctrl_q)
    expect diary.wait_for_exit(5s) == 0
    press(open_diary(), "", "Hallo")
  })
}

test "whatever goes wrong during a save, the page is the old one or the new one" with scenarios {
  on_machine(() => {
    diary = open_diary()
    press(diary, "eins", "eins")
    wait(2s)
    simulate(() => {
      diary.type_text(" zwei")
      wait(2s)
    })

    power_loss()
    first_row = copy screen(open_diary()).lines()[2]
    expect first_row.replace("│", "").trim() is "eins" | "eins zwei"
  })
}
