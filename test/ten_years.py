#!/usr/bin/env python3
"""Types into the built program, $PROGRAM, with ten years of pages and 5,000 words of four forms."""
import contextlib
import datetime
import fcntl
import json
import os
import pathlib
import pty
import signal
import struct
import subprocess
import termios
import time

PAGES, WORDS = 3650, 5000
DATES = [str(datetime.date(2010, 1, 1) + datetime.timedelta(day)) for day in range(PAGES)]
PROSE = "Heute war ich im Park, und es war schön. " * 50
LEFT_IN_THE_BOX = "犬が好きです。" * 20 + "@"
DIARY_FILE = pathlib.Path("mine/diary.json")

BACKSPACE, CTRL_F, CTRL_Q, CTRL_R = "\x7f", "\x06", "\x11", "\x12"


class Window:
    """The program, running on a terminal of its own."""

    def __init__(self):
        self.keyboard, terminal = pty.openpty()
        fcntl.ioctl(terminal, termios.TIOCSWINSZ, struct.pack("4H", 24, 80, 0, 0))
        command = [os.environ["PROGRAM"], "mine"]
        self.program = subprocess.Popen(command, stdin=terminal, stdout=terminal)
        os.close(terminal)

    def press(self, keys, expected=""):
        unsent = keys.encode()
        while unsent:
            unsent = unsent[os.write(self.keyboard, unsent) :]
        output = b""
        while expected.encode() not in output:
            output += os.read(self.keyboard, 65536)

    def wait_for_exit(self):
        try:
            while os.read(self.keyboard, 65536):
                pass
        except OSError:
            pass  # On Linux, this is how a read says that the program has closed the terminal.

        return self.program.wait()


def pasted(text):
    return f"\x1b[200~{text}\x1b[201~"


@contextlib.contextmanager
def keeping_up():
    """This allows several times what the keys should take."""
    start = time.monotonic()
    yield
    assert time.monotonic() - start < 10


def sync(diary):
    """Puts this diary in diary.json's place, and returns its bytes."""
    contents = json.dumps(diary).encode()
    pathlib.Path("synced.json").write_bytes(contents)
    os.replace("synced.json", DIARY_FILE)
    return contents


def ten_year_diary():
    pages = {
        date: [{"prose": PROSE}, {"gap": {"borrowed": f"old{day}"}}]
        for day, date in enumerate(DATES)
    }
    words = [
        {
            "borrowed": f"old{n}",
            "answer": f"Neu{n}",
            "other_forms": [f"Neu{n}{ending}" for ending in ["e", "en", "ä"]],
            "progress": {"good_days": DATES[:4]},
        }
        for n in range(WORDS)
    ]
    return {"pages": pages, "words": words}


def answer_hints(window):
    window.press(f"Neu1 {pasted('Neu2')} [old3]", "____ (4 letters)")
    window.press("falsch\r", "Ne__ (4 letters)")
    window.press(BACKSPACE * len("falsch") + "Neu3\r Neu3 ", "Stuck?")
    window.press("[old4]", "(4 letters)")
    window.press("Neu4en, dann Neu5 und Neu6ä.\r", "Stuck?")
    window.press("[old7]", "(4 letters)")
    window.press(f"Neu7s{CTRL_F}", "Stuck?")


def type_many_words(window):
    # Each space has every form looked for.
    with keeping_up():
        window.press(" ja" * 100 + " @", "@")


def type_in_the_box_on_a_long_page(window):
    window.press(pasted(PROSE * 50 + "ENDE"), "ENDE")

    # Each key in the box has this long page written again, with the box's text in it.
    with keeping_up():
        window.press(f" [old8]{LEFT_IN_THE_BOX}", "@")
        window.press("\r", "isn't")


def fill_two_gaps(window):
    window.press("\t", "with a friend")
    window.press("A", "Neu0 · Neu0e · Neu0en · Neu0ä")

    # Each key has the list looked up again.
    with keeping_up():
        window.press(f"x{BACKSPACE}" * 50 + "@", "@")

    window.press(f"{BACKSPACE}nders\r", "is in your dictionary")
    window.press("Andere = Neu1\r", "Andere,")


def add_and_remove_a_form(window):
    window.press("\t", "(covered)")
    window.press("old4999\r", "Neu4999en")
    window.press(CTRL_F, "Add a form")
    window.press(f"Extra\r{CTRL_R}", "Remove the form")
    window.press("y")


def read_week_and_pages(window):
    window.press("\t", "3 words unaided")
    window.press("\t", "Your pages")


def quit_on_an_older_diary(window):
    # The removal of that form was her last change.
    while b'["Neu4999en"' not in DIARY_FILE.read_bytes():
        time.sleep(0.1)

    older = sync(ten_year_diary())
    window.press(CTRL_Q)
    assert window.wait_for_exit() == 0
    assert pathlib.Path("mine/other-1/diary.json").read_bytes() == older
    for path in [DIARY_FILE, "mine/other-1", "mine/other-1/diary.json"]:
        assert os.stat(path).st_mode & 0o077 == 0


def check_words(saved):
    words = saved["words"]
    assert len(words) == WORDS + 1
    unaided = [word["answer"] for word in words if word["progress"]["unaided_days"]]
    assert unaided == ["Neu1", "Neu5", "Neu6"]
    assert words[0]["progress"]["looked_up_days"] == [max(saved["pages"])]
    assert words[1]["other_forms"] == ["Neu1e", "Neu1en", "Neu1ä", "Andere"]
    assert words[4999]["other_forms"] == ["Neu4999en", "Neu4999ä", "Extra"]


def check_pages(saved):
    pages = saved["pages"]
    assert len(pages) == PAGES + 1
    today = pages[max(pages)]
    assert {"gap": {"borrowed": "old7", "tried": "Neu7s"}} in today
    assert today[-1] == {"prose": LEFT_IN_THE_BOX}

    earlier = ten_year_diary()["pages"]
    earlier[DATES[0]][1]["gap"]["answer"] = "Anders"
    earlier[DATES[1]][1]["gap"]["answer"] = "Andere"
    assert all(pages[date] == pieces for date, pieces in earlier.items())


def close_an_idle_window_on_a_later_diary(window):
    diary = json.loads(DIARY_FILE.read_bytes())
    for pieces in diary["pages"].values():
        pieces.append({"gap": {"borrowed": "more"}})
    for word in diary["words"]:
        word["progress"]["hinted_days"].append("2099-01-01")

    later = sync(diary)
    window.program.send_signal(signal.SIGHUP)
    assert window.wait_for_exit() == -signal.SIGHUP
    assert DIARY_FILE.read_bytes() == later
    assert not os.path.exists("mine/other-2") and os.listdir("mine/other-1") == ["diary.json"]


def main():
    signal.alarm(120)  # Give up if the program hangs.
    os.mkdir("mine")
    DIARY_FILE.write_text(json.dumps(ten_year_diary()))

    window = Window()
    window.press("", "quit")
    answer_hints(window)
    type_many_words(window)
    type_in_the_box_on_a_long_page(window)
    fill_two_gaps(window)
    add_and_remove_a_form(window)
    read_week_and_pages(window)
    quit_on_an_older_diary(window)

    saved = json.loads(DIARY_FILE.read_bytes())
    check_words(saved)
    check_pages(saved)

    # The next start names the folder that the older diary went to.
    window = Window()
    window.press("", "other-1")
    close_an_idle_window_on_a_later_diary(window)


main()
