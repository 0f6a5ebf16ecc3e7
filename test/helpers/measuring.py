"""Measures the built program's time and memory, with GNU time."""
import subprocess

from .running import PROGRAM, on_cores

# How many megabytes it may take beyond the budget, by the number of cores. Each core's allocator keeps
# some of what it frees. One core's peak hardly varies, so a byte that's held for each link shows there.
ALLOWANCES = {1: 5, 4: 10}


def measure(links, megabytes, answer, cores, command="find"):
    """Runs the command with this budget, and returns the seconds and the peak megabytes that GNU time saw."""
    run = [PROGRAM, *command.split(), links, "-m", f"{int(megabytes * 1024)}K", "-o", answer]
    timed = subprocess.run(["time", "-f", "%e %M", *run], env=on_cores(cores), stderr=subprocess.PIPE, text=True)
    assert timed.returncode == 0, f"{links} at {megabytes}M: {timed.stderr}"
    seconds, kilobytes = timed.stderr.split()
    return float(seconds), int(kilobytes) / 1024


def check_memory(links, megabytes, cores, command="find"):
    """Checks that the command keeps to its budget and allowance. It saves to the file `answer`."""
    _, peak = measure(links, megabytes, "answer", cores, command)
    assert peak <= megabytes + ALLOWANCES[cores], f"{command} {links} at {megabytes}M on {cores} cores took {peak:.1f} MB"
