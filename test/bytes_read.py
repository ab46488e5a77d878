#!/usr/bin/env python3
# Asks the kernel how much a query reads: each further line has to cost just its own 156 tiles.
import os
import subprocess
import sys

program = os.environ["PROGRAM"]


def bytes_read(*arguments):
    child = subprocess.Popen([program, *arguments], stdout=subprocess.DEVNULL)
    os.waitid(os.P_PID, child.pid, os.WEXITED | os.WNOWAIT)
    with open(f"/proc/{child.pid}/io") as counters:
        count = int(dict(line.split(": ") for line in counters)["rchar"])
    assert child.wait() == 0
    return count


if not os.path.exists("/proc/self/io"):
    with open(os.environ["SKIP_FILE"], "w") as reason:
        reason.write("this system doesn't count a process's reads")
    sys.exit(0)

subprocess.run([program, "build", "wall", "Carpe diem"], check=True)
one_line = bytes_read("ask", "wall", "1", "--lines", "1")
most_lines = bytes_read("ask", "wall", "1", "--lines", "15")
whole_file = bytes_read("show", "wall")
assert most_lines - one_line == 14 * 156, (one_line, most_lines)
assert whole_file - one_line == 157 * 157 - 156, (one_line, whole_file)
