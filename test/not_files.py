#!/usr/bin/env python3
# Gives every command things that aren't mosaic files, most of which a simulated disk doesn't have.
import os
import pathlib
import socket
import subprocess

program = os.environ["PROGRAM"]

# Standard input is a pipe that never ends, so a command that reads it or waits for it times out.
endless, _writer = os.pipe()


# Returns what a command says as it refuses, which has to be at once and with no trace.
def refusal(command, stdin=endless):
    before = (sorted(os.listdir()), pathlib.Path("wall").read_bytes())
    words = [program, *command.split()]
    done = subprocess.run(words, stdin=stdin, capture_output=True, timeout=20)
    assert (done.returncode, done.stdout) == (2, b""), (command, done)
    assert (sorted(os.listdir()), pathlib.Path("wall").read_bytes()) == before, command
    return done.stderr.decode()


subprocess.run([program, "build", "wall", "Carpe diem"], check=True)
pathlib.Path("notes").write_text("Lesson one\n")
pathlib.Path("protected").write_text("Lesson two\n")
os.chmod("protected", 0o444)
os.mkfifo("fifo")
os.mkdir("d")
socket.socket(socket.AF_UNIX).bind("socket")
for name, target in [("to-fifo", "fifo"), ("to-d", "d"), ("dangling", "gone"), ("loop", "loop")]:
    os.symlink(target, name)
_keyboard, terminal = os.openpty()

pipes = ["fifo", "to-fifo", "/dev/stdin"]
folders = ["d", "d/", "d/.", "d/..", ".", "..", "/", "to-d", "to-d/"]
others = ["notes", "protected", "gone", "gone/", "wall/", "dangling", "loop", "socket"]
others += ["/dev/null", "/dev/zero", os.ttyname(terminal), "/proc/version"]

changes = ["scratch {}", "splash {}", "repaint {}", "forge {} Ave", "restore {}"]
commands = ["build {} Ave", "build {}", "show {}", "ask {} 1", "read {}", "restore {} --dry-run"]
commands += [change + output for change in changes for output in ["", " --output new"]]
commands += [change.format("wall") + " --output {}" for change in changes]

for names, kind in [(pipes, "it's a pipe"), (folders, "it's a folder")]:
    for name in names:
        for command in commands:
            said = refusal(command.format(name))
            assert said.startswith(f'mosaic: "{name}": {kind}'), (command, said)

# A pipe is refused even if it's given a whole mosaic.
with subprocess.Popen(["cat", "wall"], stdout=subprocess.PIPE) as writer:
    assert "it's a pipe" in refusal("restore /dev/stdin --dry-run", writer.stdout)

# A dry run doesn't look at NAME, so a fault there mustn't come first in the real run either.
for name in pipes + folders + others:
    for output in ["", "--output new", "--output d/", "--output gone/new", f"--output {name}"]:
        command = f"restore {name} {output}"
        assert refusal(f"{command} --dry-run") == refusal(command), command
