#!/usr/bin/env python3
"""Types into the built program, $PROGRAM, with ten years of pages and 5,000 words of four forms."""
import datetime
import fcntl
import json
import os
import pathlib
import pty
import signal
import struct
import subprocess
import termios
import time

signal.alarm(120)  # Give up if the program hangs.

PAGES, WORDS = 3650, 5000
dates = [str(datetime.date(2010, 1, 1) + datetime.timedelta(day)) for day in range(PAGES)]
prose = "Heute war ich im Park, und es war schön. " * 50
pages = {
    date: [{"prose": prose}, {"gap": {"borrowed": f"old{day}"}}] for day, date in enumerate(dates)
}
words = [
    {
        "borrowed": f"old{n}",
        "answer": f"Neu{n}",
        "other_forms": [f"Neu{n}{ending}" for ending in ["e", "en", "ä"]],
        "progress": {"good_days": dates[:4]},
    }
    for n in range(WORDS)
]
os.mkdir("mine")
with open("mine/diary.json", "w") as file:
    json.dump({"pages": pages, "words": words}, file)


def start_program():
    keyboard, terminal = pty.openpty()
    fcntl.ioctl(terminal, termios.TIOCSWINSZ, struct.pack("4H", 24, 80, 0, 0))
    program = subprocess.Popen([os.environ["PROGRAM"], "mine"], stdin=terminal, stdout=terminal)
    os.close(terminal)
    return program, keyboard


def press(keys, expected):
    unsent = keys.encode()
    while unsent:
        unsent = unsent[os.write(keyboard, unsent) :]
    output = b""
    while expected.encode() not in output:
        output += os.read(keyboard, 65536)


def pasted(text):
    return f"\x1b[200~{text}\x1b[201~"


def sync(diary):
    contents = json.dumps(diary).encode()
    pathlib.Path("synced.json").write_bytes(contents)
    os.replace("synced.json", "mine/diary.json")
    return contents


def wait_for_exit():
    try:
        while os.read(keyboard, 65536):
            pass
    except OSError:
        pass  # On Linux, this is how a read says that the program has closed the terminal.

    return program.wait()


program, keyboard = start_program()
press("", "quit")
press(f"Neu1 {pasted('Neu2')} [old3]", "____ (4 letters)")
press("falsch\r", "Ne__ (4 letters)")
press("\x7f" * len("falsch") + "Neu3\r Neu3 ", "Stuck?")
press("[old4]", "(4 letters)")
press("Neu4en, dann Neu5 und Neu6ä.\r", "Stuck?")
press("[old7]", "(4 letters)")
press("Neu7s\x06", "Stuck?")

# Each space has every form looked for. This allows several times what it should take.
start = time.monotonic()
press(" ja" * 100 + " @", "@")
assert time.monotonic() - start < 10

press(pasted(prose * 50 + "ENDE"), "ENDE")

# Each key in the box has this long page written again, with the box's text in it.
start = time.monotonic()
press(" [old8]" + "犬が好きです。" * 20 + "@", "@")
press("\r", "isn't")
assert time.monotonic() - start < 10

press("\t", "with a friend")
press("A", "Neu0 · Neu0e · Neu0en · Neu0ä")

# Each key has the list looked up again.
start = time.monotonic()
press("x\x7f" * 50 + "@", "@")
assert time.monotonic() - start < 10

press("\x7fnders\r", "is in your dictionary")
press("Andere = Neu1\r", "Andere,")
press("\t", "(covered)")
press("old4999\r", "Neu4999en")
press("\x06", "Add a form")
press("Extra\r\x12", "Remove the form")
press("y", "")
press("\t", "3 words unaided")
press("\t", "Your pages")

# Once the last change is saved, a sync puts an older diary in this one's place.
while b'["Neu4999en"' not in pathlib.Path("mine/diary.json").read_bytes():
    time.sleep(0.1)
older = sync({"pages": pages, "words": words})
os.write(keyboard, b"\x11")
assert wait_for_exit() == 0
with open("mine/diary.json") as file:
    saved = json.load(file)

unaided = [word["answer"] for word in saved["words"] if word["progress"]["unaided_days"]]
assert unaided == ["Neu1", "Neu5", "Neu6"]
assert saved["words"][0]["progress"]["looked_up_days"] == [max(saved["pages"])]
assert len(saved["words"]) == WORDS + 1 and len(saved["pages"]) == PAGES + 1
pages[dates[0]][1]["gap"]["answer"] = "Anders"
pages[dates[1]][1]["gap"]["answer"] = "Andere"
assert saved["words"][1]["other_forms"] == ["Neu1e", "Neu1en", "Neu1ä", "Andere"]
assert saved["words"][4999]["other_forms"] == ["Neu4999en", "Neu4999ä", "Extra"]
assert {"gap": {"borrowed": "old7", "tried": "Neu7s"}} in saved["pages"][max(saved["pages"])]
assert saved["pages"][max(saved["pages"])][-1] == {"prose": "犬が好きです。" * 20 + "@"}
assert all(saved["pages"][date] == pieces for date, pieces in pages.items())
assert pathlib.Path("mine/other-1/diary.json").read_bytes() == older
for path in ["mine/diary.json", "mine/other-1", "mine/other-1/diary.json"]:
    assert os.stat(path).st_mode & 0o077 == 0

# The next start names that folder. It's left idle, and closed after a sync brings a later diary.
program, keyboard = start_program()
press("", "other-1")
for pieces in saved["pages"].values():
    pieces.append({"gap": {"borrowed": "more"}})
for word in saved["words"]:
    word["progress"]["hinted_days"].append("2099-01-01")
later = sync(saved)
program.send_signal(signal.SIGHUP)
assert wait_for_exit() == -signal.SIGHUP
assert pathlib.Path("mine/diary.json").read_bytes() == later
assert not os.path.exists("mine/other-2") and os.listdir("mine/other-1") == ["diary.json"]
