#!/usr/bin/env python3
"""Saves answers to real files, pipes and devices, with real kills and at a chromosome's size."""
import filecmp
import os
import resource
import signal
import stat
import time

from harness import TIME_LIMIT, answer, make_index, read, run_get, run_tests, start_get, write

LINES = (b"ACGTTGCAAC" * 6 + b"\n") * 10_000
SMALL = b">small\nACGT\n"
OLD = b">old\nTTTT\n"


def folder_with_old_answer(name):
    os.mkdir(name)
    write(f"{name}/out.fa", OLD)
    return f"{name}/out.fa"


def expect_little_memory(job):
    """A child's peak includes this script's own, so these tests come first, while that's small."""
    _, status, usage = os.wait4(job.pid, 0)
    assert status == 0 and usage.ru_maxrss < 64 << 10, usage


def test_a_whole_chromosome_needs_little_memory():
    expect_little_memory(start_get("chr1", "-o", "saved.fa"))
    with open("printed.fa", "wb") as out:
        assert run_get("chr1", stdout=out).returncode == 0
    assert filecmp.cmp("saved.fa", "printed.fa", shallow=False)
    os.remove("saved.fa")
    os.remove("printed.fa")


def test_reading_the_largest_block_needs_little_memory():
    arguments = ["--block-size", "1G", "small", "-o", "small.fa"]
    assert run_get(*arguments, cache="coarse").returncode == 0  # It copies the block, so it holds it.
    expect_little_memory(start_get(*arguments, cache="coarse"))
    assert read("small.fa") == SMALL


def test_a_killed_job_leaves_the_old_file():
    out = folder_with_old_answer("killed")
    job = start_get("chr1", "-o", out)
    while sum(entry.stat().st_size for entry in os.scandir("killed")) < 1 << 20:
        assert job.poll() is None
        time.sleep(0.001)
    job.kill()
    assert job.wait() == -signal.SIGKILL and read(out) == OLD
    assert run_get("small", "-o", out).returncode == 0 and read(out) == SMALL
    assert os.listdir("killed") == ["out.fa"]


def test_a_failed_write_leaves_only_the_old_file():
    out = folder_with_old_answer("limited")
    limit = lambda: resource.setrlimit(resource.RLIMIT_FSIZE, (1 << 20, 1 << 20))
    done = run_get("chr1:1-3000000", "-o", out, preexec_fn=limit)
    assert done.returncode == 3 and out.encode() in done.stderr, done
    assert read(out) == OLD and os.listdir("limited") == ["out.fa"]


def test_jobs_that_share_a_file_leave_one_whole_answer():
    out = folder_with_old_answer("shared")
    regions = [f"chr1:{first}-{first * 500_000}" for first in range(1, 9)]
    answers = [run_get(region).stdout for region in regions]
    jobs = [start_get(region, "-o", out) for region in regions]
    while any(job.poll() is None for job in jobs):
        assert read(out) in [OLD, *answers]
    assert all(job.wait() == 0 for job in jobs)
    assert read(out) in answers and os.listdir("shared") == ["out.fa"]


def test_a_pipe_is_written_directly():
    os.mkfifo("pipe")
    job = start_get("chr1:1-600000", "-o", "pipe")
    assert read("pipe") == b">chr1:1-600000\n" + LINES and job.wait(TIME_LIMIT) == 0

    job = start_get("chr1:1-6000000", "-o", "pipe")
    open("pipe", "rb").close()
    assert job.wait(TIME_LIMIT) == 3 and b'"pipe"' in job.stderr.read()
    assert stat.S_ISFIFO(os.stat("pipe").st_mode)

    reader, writer = os.pipe()
    assert run_get("small", "-o", f"/dev/fd/{writer}", pass_fds=[writer]).returncode == 0
    assert os.read(reader, 100) == SMALL
    assert run_get("small", "-o", "/dev/stdout").stdout == SMALL


def test_a_device_is_written_directly():
    os.symlink("/dev/null", "discard")
    for device in ["/dev/null", "/dev/zero", "discard"]:
        done = run_get("chr1:1-600000", "-o", device)
        assert (done.returncode, done.stdout) == (0, b""), done
        assert stat.S_ISCHR(os.stat(device).st_mode)

    done = run_get("small", "-o", "/dev/full")
    assert done.returncode == 3 and b'"/dev/full": the disk is full' in done.stderr, done


with open("ref.fa", "wb") as source:
    source.write(SMALL + b">chr1\n")
    for _ in range(400):  # That's 240 million letters.
        source.write(LINES)
make_index()
run_tests(globals())
