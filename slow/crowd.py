#!/usr/bin/env python3
"""Times 64 jobs on a 1.1 GB source, one after another and at once. It takes some minutes.

Run it in an empty folder on a quiet machine, with PROGRAM set to the built program. Its arguments
are the block sizes to try."""
import os
import shutil
import subprocess
import sys
import time

PROGRAM = os.environ["PROGRAM"]
JOBS = range(1, 65)


def positions(job):
    return range(job * 7500, 10**9, 500_000)


def seconds_for(block_size, at_once, limit):
    """Runs every job from an empty cache, and checks its answer."""
    shutil.rmtree("cache", ignore_errors=True)
    os.sync()
    get = f'"$PROGRAM" get g.fa -c cache --block-size {block_size} -r {{}}.txt -o {{}}.out'
    started = time.monotonic()
    done = subprocess.run(f"seq 64 | timeout {limit} xargs -P {at_once} -I{{}} {get}", shell=True)
    seconds = time.monotonic() - started
    print(f"{block_size}, {at_once} at a time: {seconds:.1f} s", flush=True)
    assert done.returncode == 0, "the jobs failed, or took too long"

    for job in JOBS:
        expected = "".join(f">c:{at}-{at}\n{'ACGTACGTAC'[(at - 1) % 10]}\n" for at in positions(job))
        assert open(f"{job}.out").read() == expected
        os.remove(f"{job}.out")
    return seconds


subprocess.run("{ echo '>c'; yes ACGTACGTAC | head -n 100000000; } > g.fa", shell=True, check=True)
subprocess.run([PROGRAM, "index", "g.fa", "-o", "g.fa.fai"], check=True)
for job in JOBS:
    with open(f"{job}.txt", "w") as regions:
        regions.writelines(f"c:{at}-{at}\n" for at in positions(job))

for size in sys.argv[1:] or ["4K", "8K", "16K", "64K", "256K", "16M", "1G"]:
    in_turn = seconds_for(size, 1, 600)
    for count in [2, 16, 64]:
        seconds_for(size, count, 2 * in_turn)
