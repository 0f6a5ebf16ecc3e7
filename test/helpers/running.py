"""Runs the built program."""
import os
import subprocess

PROGRAM = os.environ["PROGRAM"]


def on_cores(count):
    """Returns an environment in which the program sees this many cores."""
    return {**os.environ, "STET_CORES": str(count)}


def run(command, cores=4, text=None):
    """Returns what the command prints, given `text` on a pipe. It has to succeed."""
    arguments = [PROGRAM, *command.split()]
    return subprocess.run(arguments, input=text, env=on_cores(cores), stdout=subprocess.PIPE, text=True, check=True).stdout
