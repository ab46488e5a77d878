#!/usr/bin/env python3
# Changes things around a wall while a real `restore` holds the turn at it.
import contextlib
import glob
import os
import pathlib
import signal
import subprocess
import time

program = os.environ["PROGRAM"]
os.umask(0o022)


def start(*arguments):
    return subprocess.Popen([program, *arguments], stdout=subprocess.DEVNULL)


def run(*arguments):
    assert start(*arguments).wait() == 0, arguments


def contents(name):
    return pathlib.Path(name).read_bytes()


def move_link(name, target):
    os.symlink(target, "moving")
    os.replace("moving", name)


def mode(name):
    return os.stat(name).st_mode & 0o7777


# The turn is a lock on a hidden file, which is private until it's been locked.
def has_turn(name):
    return any(mode(hidden) != 0o600 for hidden in glob.glob(f".{name}.*.saving~"))


# Holds a restoration still during its passes, while it has the turn at this file.
@contextlib.contextmanager
def restoring(name, *arguments):
    child = start("restore", *arguments, "--lines", "5", "--seed", "1")
    while not has_turn(name):
        assert child.poll() is None
        time.sleep(0.001)
    time.sleep(0.01)
    child.send_signal(signal.SIGSTOP)
    try:
        yield child
    finally:
        child.send_signal(signal.SIGCONT)
        child.wait()


run("build", "a", "Carpe diem")
run("build", "b", "Other text")
run("scratch", "a", "--seed", "1", "--output", "a-scratched")
run("scratch", "b", "--seed", "1", "--output", "b-scratched")
a, b = contents("a"), contents("b")

# FILE is a link, which is moved while a vandal waits for its turn. NAME is the same link, or else
# the wall that it led to when the vandal started.
in_place = [(contents("a-scratched"), b), (a, contents("b-scratched"))]
for name in ["cur", "a"]:
    pathlib.Path("a").write_bytes(a)
    pathlib.Path("b").write_bytes(b)
    move_link("cur", "a")
    with restoring("a", "a"):
        vandal = start("scratch", "cur", "--seed", "1", "--output", name)
        time.sleep(1)
        move_link("cur", "b")
    assert vandal.wait() == 0, name
    assert (contents("a"), contents("b")) in in_place, f"a wall was lost with --output {name}"

# The mode of the wall that's to be saved is changed during the passes. The root user may write to a
# write-protected file, so then it's saved as usual.
for new_mode, arguments in [
    (0o444, ["a"]),
    (0o600, ["a"]),
    (0o600, ["a-scratched", "--output", "cur"]),
]:
    os.chmod("a", 0o644)
    pathlib.Path("a").write_bytes(contents("a-scratched"))
    move_link("cur", "a")
    with restoring("a", *arguments) as restorer:
        os.chmod("a", new_mode)
        move_link("cur", "b")
    assert mode("a") == new_mode, oct(mode("a"))
    expected = (0, a) if os.access("a", os.W_OK) else (2, contents("a-scratched"))
    assert (restorer.returncode, contents("a")) == expected
    assert (mode("b"), contents("b")) == (0o644, b)
