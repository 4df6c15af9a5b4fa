#!/usr/bin/env python3
# Runs README.md's example with the built program, and checks that it prints what's shown there.
import os
import pathlib
import re
import shutil
import subprocess

project = pathlib.Path(__file__).resolve().parent.parent
sessions = re.findall(r"^    \$ .*\n(?:    .*\n|\n(?=    ))*", (project / "README.md").read_text(), re.M)
lines = [line[4:] for line in "".join(sessions).splitlines()]
commands = [line[2:] for line in lines if line.startswith("$ ")]
shown = [line for line in lines if not line.startswith("$ ")]

# The program is built already.
commands.remove("stet build")
os.mkdir("tmp")
os.symlink(os.environ["PROGRAM"], "tmp/main")
shutil.copytree(project / "example", "example", ignore=shutil.ignore_patterns("saved"))

script = "trap 'kill $! 2>/dev/null || true' EXIT\n" + "\n".join(commands).replace("8470", os.environ["PORT"])
printed = subprocess.check_output(["sh", "-ec", script], text=True).splitlines()


# These are the only dates that depend on the day of the run.
def undated(line):
    return re.sub(r"(report for|order of|depot on) [\d-]+", r"\1 DATE", line)


assert list(map(undated, printed)) == list(map(undated, shown)), "\n".join(printed)
