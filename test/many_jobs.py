#!/usr/bin/env python3
"""Runs real jobs side by side on a real disk, with the kernel's locks, kills and timestamps."""
import os
import signal
import time
from concurrent.futures import ThreadPoolExecutor

from chromosome import HEADER, get_letters, install, make_letters, wrap
from harness import TIME_LIMIT, read, reported, run_get, run_tests, start_get


def suspend_while_copying(name, source="ref.fa"):
    """Returns a cache, and a job that is suspended while it holds some of that cache's blocks."""
    for attempt in range(20):
        cache = f"{name}-{attempt}"
        arguments = ["--width", "0", "--block-size", "4K", "chr1"]
        with open(f"{name}.out", "wb") as out:
            job = start_get(*arguments, source=source, cache=cache, stdout=out)
        while job.poll() is None:
            job.send_signal(signal.SIGSTOP)
            while job.poll() is None and read(f"/proc/{job.pid}/stat").split()[2] not in b"TZ":
                time.sleep(0.001)
            if reported(cache, "being copied", source) > 0:
                return cache, job
            job.send_signal(signal.SIGCONT)
            time.sleep(0.002)
    raise AssertionError("no job was caught while it was copying")


def test_each_block_is_copied_once():
    is_right = lambda _: get_letters("--block-size", "16K", "chr1", cache="together") == old
    with ThreadPoolExecutor(12) as pool:
        assert all(pool.map(is_right, range(12)))
    size = os.path.getsize("ref.fa")
    assert reported("together", "jobs answered") == 12
    assert reported("together", "coverage") == size
    assert reported("together", "copying avoided") == 11 * size


def test_a_killed_job_is_recovered():
    cache, job = suspend_while_copying("killed")
    held = reported(cache, "being copied")
    impatient = run_get("--wait", "100ms", "chr1", cache=cache)
    assert impatient.returncode == 4 and impatient.stdout == b""

    job.kill()
    job.wait()
    assert reported(cache, "left by dead jobs") == held
    assert get_letters("chr1", cache=cache) == old
    assert reported(cache, "recovered from dead jobs") == held
    assert reported(cache, "left by dead jobs") == 0


def test_a_change_is_never_mixed_in():
    new = make_letters(2)
    install(old, "changing.fa")
    cache, job = suspend_while_copying("changed", "changing.fa")
    before = os.stat("changing.fa")
    with open("changing.fa", "r+b") as source:
        source.write(HEADER + wrap(new))
    os.utime("changing.fa", ns=(before.st_atime_ns, before.st_mtime_ns))

    job.send_signal(signal.SIGCONT)
    assert job.wait(TIME_LIMIT) == 0
    assert read("changed.out").split(b"\n")[1] in (old, new)
    assert get_letters("chr1", source="changing.fa", cache=cache) == new
    assert len(os.listdir(cache)) == 1


old = make_letters(1)
install(old)
run_tests(globals())
