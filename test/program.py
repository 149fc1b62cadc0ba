# Runs the built program, $PROGRAM, for the scripts beside this file. Each has an empty folder, and
# keeps its description in "format" and its binary file in "file".
import os
import subprocess


# The time limit is short unless it's given, since many of these tests are of what's done at once.
def attempt(command, description, *arguments, timeout=5):
    with open("format", "w") as file:
        file.write(description)
    program = [os.environ["PROGRAM"], command, "format", "file", *arguments]
    return subprocess.run(program, capture_output=True, timeout=timeout, text=True)


# Returns what a command prints. It has to succeed, with no warning.
def run(command, description, *arguments):
    result = attempt(command, description, *arguments, timeout=60)
    assert (result.returncode, result.stderr) == (0, ""), (description, result.stderr[:200])
    return result.stdout


# With a size, the rest of the file is a hole.
def save(contents, size=None):
    with open("file", "wb") as file:
        file.write(contents)
        file.truncate(size)
