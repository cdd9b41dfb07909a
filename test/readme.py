#!/usr/bin/env python3
# Runs the example in README.md, and checks that each command prints just what's shown.
import os
import pathlib
import re
import subprocess

from ringlog import PROGRAM

readme = (pathlib.Path(__file__).resolve().parent.parent / "README.md").read_text()
session = "".join(re.findall(r"^```console\n(.*?)^```", readme, re.M | re.S))
steps = re.findall(r"^\$ (.*<<END\n(?:.*\n)*?END\n|.*\n)((?:[^$].*\n)*)", session, re.M)
assert steps and "".join(f"$ {command}{shown}" for command, shown in steps) == session

os.symlink(PROGRAM, "ringlog")
for command, shown in steps:
    done = subprocess.run(command, shell=True, capture_output=True, text=True)
    assert (done.returncode, done.stdout, done.stderr) == (0, shown, ""), done
