#!/usr/bin/env python3
"""Types into the built program, on a terminal of its own, with a copy of the example."""
import concurrent.futures
import fcntl
import os
import pathlib
import pty
import select
import shutil
import struct
import subprocess
import termios

COMMAND = [os.environ["PROGRAM"], "baby", "--today", "2027-01-07"]


def wait_for(terminal, text):
    seen = b""
    while text.encode() not in seen:
        ready, _, _ = select.select([terminal], [], [], 20)
        assert ready, f"it didn't show {text!r}, but {seen!r}"
        seen += os.read(terminal, 65536)


def play(steps, once_started=lambda: None):
    """Each step is the keys to type, and the text that they should bring up."""
    terminal, theirs = pty.openpty()
    fcntl.ioctl(terminal, termios.TIOCSWINSZ, struct.pack("HHHH", 24, 80, 0, 0))
    mode = termios.tcgetattr(theirs)
    env = {**os.environ, "TERM": "xterm"}
    child = subprocess.Popen(COMMAND, stdin=theirs, stdout=theirs, stderr=theirs, env=env)
    try:
        for step, (keys, text) in enumerate(steps):
            os.write(terminal, keys.encode())
            wait_for(terminal, text)
            if step == 0:
                once_started()
        assert child.wait(20) == 0
    finally:
        child.kill()
    assert termios.tcgetattr(theirs) == mode, "the terminal wasn't put back"


example = pathlib.Path(__file__).resolve().parent.parent / "example"
sheets = [example / f"{name}.csv" for name in ["garments", "sizes", "growth", "seasons", "wanted"]]
os.mkdir("baby")
for sheet in sheets:
    shutil.copy(sheet, "baby")

# README.md shows the example's plan as it's printed.
readme = (example.parent / "README.md").read_bytes()
assert b"```\n" + subprocess.check_output([*COMMAND, "--print"]) + b"```" in readme

play([("", "Still needed"), ("p", "Priya  needed now")])
play([("", "Still needed"), ("m", "What suits"), ("k", "Suitable"), ("bo", "Opened."), ("q", "")])

# The next run remembers the bag that was opened.
assert "Tom and Ana  needed now" in subprocess.check_output([*COMMAND, "--print"]).decode()

# It remembers what was ticked off, too.
play([("", "Still needed"), ("s", "To buy"), ("\x1b[B" * 6 + "x", "Bought 3 × romper"), ("q", "")])
assert "× romper, Nordvik" not in subprocess.check_output([*COMMAND, "--print"]).decode()

# Eight copies tick the first line at once, and every tick is kept.
with concurrent.futures.ThreadPoolExecutor(8) as pool:
    list(pool.map(play, [[("", "Still needed"), ("sx", "Bought "), ("q", "")]] * 8))
assert len(pathlib.Path("baby/bought.csv").read_text().splitlines()) == 2 + 8

# Nothing was written but opened.txt and bought.csv.
assert sorted(os.listdir("baby")) == sorted(["opened.txt", "bought.csv", *(s.name for s in sheets)])
for sheet in sheets:
    assert pathlib.Path("baby", sheet.name).read_bytes() == sheet.read_bytes(), sheet.name

# Nothing is saved through a link to a file that isn't there, whether it's the other or outside.
for name in ["opened.txt", "bought.csv"]:
    os.remove(f"baby/{name}")
for name, other in [("opened.txt", "bought.csv"), ("bought.csv", "opened.txt")]:
    for target in [other, os.path.realpath(f"baby/{other}"), "../outside"]:
        for keys in ["bo", "sx"]:
            steps = [("", "Still needed"), (keys, "remove the link"), ("q", "")]
            play(steps, once_started=lambda: os.symlink(target, f"baby/{name}"))
            os.remove(f"baby/{name}")
            assert len(os.listdir("baby")) == len(sheets) and not os.path.exists("outside")

# No file is read through a link that leaves the folder.
for name in ["opened.txt", "bought.csv"]:
    pathlib.Path("outside").write_text("kind,count,maker,label,season\n")
    os.symlink("../outside", f"baby/{name}")
    refused = subprocess.run([*COMMAND, "--print"], capture_output=True, text=True)
    assert refused.returncode == 1 and name in refused.stderr and not refused.stdout, refused
    os.remove(f"baby/{name}")
