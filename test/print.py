#!/usr/bin/env python3
# Prints poems with the built program, PROGRAM, into a pipe and onto a narrow terminal.
#
# It isn't in Stet, whose exec won't pass an option to a program that a variable names.
import errno, fcntl, os, pathlib, pty, struct, subprocess, termios, tty

program = os.environ["PROGRAM"]
os.environ["XDG_DATA_HOME"] = os.path.abspath("data")


def into_pipe(*arguments):
    return subprocess.check_output([program, *arguments], stdin=subprocess.DEVNULL, timeout=60)


def onto_terminal(*arguments):
    ours, theirs = pty.openpty()
    tty.setraw(theirs)  # Or the terminal itself would put a CR before each LF.
    fcntl.ioctl(theirs, termios.TIOCSWINSZ, struct.pack("4H", 24, 40, 0, 0))
    child = subprocess.Popen([program, *arguments], stdin=theirs, stdout=theirs)
    os.close(theirs)
    shown = b""
    try:
        while output := os.read(ours, 4096):
            shown += output
    except OSError as error:
        assert error.errno == errno.EIO  # That's how Linux says that the other end has closed.
    assert child.wait() == 0
    return shown


assert b"--print" in into_pipe("--help")

line = " ".join(["the cold gray sea"] * 30)
pathlib.Path("long.txt").write_text(line + "\n")
printed = into_pipe("--print", "long.txt")
top, marks, verse = printed.decode().splitlines()
assert top == "free verse · 1 line", top
assert marks.replace(" ", "") == "│" + "˘///" * 30, marks
assert verse == "  120      A    │ " + line, verse
assert onto_terminal("--print", "long.txt") == printed

# This is as long as Paradise Lost.
epic = "# form: blank verse\n" + "Of man's first disobedience, and the fruit\n" * 10_564
pathlib.Path("epic.txt").write_text(epic)
rows = into_pipe("--print", "epic.txt").decode().splitlines()
assert rows[0].startswith("blank verse · 10,564 lines · 10,564 fit"), rows[0]
assert rows[1:] == rows[1:4] * 10_564
assert rows[3].index("~" * len("disobedience")) == rows[2].index("disobedience"), rows[3]

refused = subprocess.run([program, "--print", "missing.txt"], capture_output=True, timeout=60)
assert refused.returncode == 1 and refused.stderr and not refused.stdout, refused

made = [name for name in ["data", "missing.txt"] if os.path.exists(name)]
assert not made, made
