# What the scripts share. It isn't run as one, since it doesn't begin as they do.
import os
import subprocess

PROGRAM = os.environ["PROGRAM"]


def run(*arguments, text="", timeout=None):
    """Runs a command that has to succeed, with this text as its input, and returns what it printed."""
    command = [PROGRAM, *map(str, arguments)]
    return subprocess.run(command, input=text, stdout=subprocess.PIPE, text=True, check=True, timeout=timeout).stdout
