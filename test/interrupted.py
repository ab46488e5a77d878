#!/usr/bin/env python3
# Kills a restoration of several passes at various times. The file has to be the old one or the
# finished one, and running it again has to finish the work.
#
# A simulation would make a pass for each fault, which takes too long in a test's build. The save
# itself is the vandals', which src/scenes/failing_disk.tests does put through every fault.
import os
import pathlib
import subprocess
import time

program = os.environ["PROGRAM"]
restore = [program, "restore", "wall", "--lines", "1", "--seed", "1"]
wall = pathlib.Path("wall")


def run(command):
    return subprocess.run(command, check=True, stdout=subprocess.PIPE).stdout


run([program, "build", "wall", "Carpe diem"])
clean = wall.read_bytes()
run([program, "repaint", "wall", "--percent", "48", "--seed", "1"])
damaged = wall.read_bytes()

start = time.monotonic()
assert b"Pass 2: " in run(restore)
duration = time.monotonic() - start

for tenths in (10, 9, 7, 5, 3):
    wall.write_bytes(damaged)
    child = subprocess.Popen(restore, stdout=subprocess.DEVNULL)
    time.sleep(duration * tenths / 10)
    child.kill()
    child.wait()
    assert wall.read_bytes() in (damaged, clean), tenths

run(restore)
assert wall.read_bytes() == clean
