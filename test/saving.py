#!/usr/bin/env python3
"""Saves answers to real files, pipes and devices, with real kills and at a chromosome's size."""
import filecmp
import os
import resource
import signal
import stat
import subprocess
import time

PROGRAM = os.environ["PROGRAM"]
GET = [PROGRAM, "get", "ref.fa", "--cache", "cache"]
LINES = (b"ACGTTGCAAC" * 6 + b"\n") * 10_000
SMALL = b">small\nACGT\n"
OLD = b">old\nTTTT\n"


def run(*arguments, **options):
    return subprocess.run([*GET, *arguments], capture_output=True, timeout=120, **options)


def start(*arguments):
    children.append(subprocess.Popen([*GET, *arguments], stderr=subprocess.PIPE))
    return children[-1]


def read(path):
    with open(path, "rb") as file:
        return file.read()


def folder_with_old_answer(name):
    os.mkdir(name)
    with open(f"{name}/out.fa", "wb") as file:
        file.write(OLD)
    return f"{name}/out.fa"


def test_a_whole_chromosome_needs_little_memory():
    _, status, usage = os.wait4(start("chr1", "-o", "saved.fa").pid, 0)
    assert status == 0 and usage.ru_maxrss < 64 << 10, usage
    with open("printed.fa", "wb") as out:
        subprocess.run([*GET, "chr1"], stdout=out, check=True)
    assert filecmp.cmp("saved.fa", "printed.fa", shallow=False)
    os.remove("saved.fa")
    os.remove("printed.fa")


def test_reading_the_largest_block_needs_little_memory():
    command = [PROGRAM, "get", "ref.fa", "--cache", "coarse", "--block-size", "1G", "small", "-o", "small.fa"]
    subprocess.run(command, check=True)  # This one copies the block, and so does hold it.
    _, status, usage = os.wait4(subprocess.Popen(command).pid, 0)
    assert status == 0 and usage.ru_maxrss < 64 << 10, usage
    assert read("small.fa") == SMALL


def test_a_killed_job_leaves_the_old_file():
    out = folder_with_old_answer("killed")
    job = start("chr1", "-o", out)
    while sum(entry.stat().st_size for entry in os.scandir("killed")) < 1 << 20:
        assert job.poll() is None
        time.sleep(0.001)
    job.kill()
    assert job.wait() == -signal.SIGKILL and read(out) == OLD
    assert run("small", "-o", out).returncode == 0 and read(out) == SMALL
    assert os.listdir("killed") == ["out.fa"]


def test_a_failed_write_leaves_only_the_old_file():
    out = folder_with_old_answer("limited")
    limit = lambda: resource.setrlimit(resource.RLIMIT_FSIZE, (1 << 20, 1 << 20))
    done = run("chr1:1-3000000", "-o", out, preexec_fn=limit)
    assert done.returncode == 3 and out.encode() in done.stderr, done
    assert read(out) == OLD and os.listdir("limited") == ["out.fa"]


def test_jobs_that_share_a_file_leave_one_whole_answer():
    out = folder_with_old_answer("shared")
    regions = [f"chr1:{first}-{first * 500_000}" for first in range(1, 9)]
    answers = [run(region).stdout for region in regions]
    jobs = [start(region, "-o", out) for region in regions]
    while any(job.poll() is None for job in jobs):
        assert read(out) in [OLD, *answers]
    assert all(job.wait() == 0 for job in jobs)
    assert read(out) in answers and os.listdir("shared") == ["out.fa"]


def test_a_link_to_the_redirected_output_is_saved_whole():
    out = folder_with_old_answer("linked")
    os.symlink("out.fa", "linked/link.fa")
    with open(out, "ab") as redirected:
        subprocess.run([*GET, "small", "-o", "linked/link.fa"], stdout=redirected, check=True)
    assert read(out) == SMALL, read(out)


def test_a_pipe_is_written_directly():
    os.mkfifo("pipe")
    job = start("chr1:1-600000", "-o", "pipe")
    assert read("pipe") == b">chr1:1-600000\n" + LINES and job.wait(120) == 0

    job = start("chr1:1-6000000", "-o", "pipe")
    open("pipe", "rb").close()
    assert job.wait(120) == 3 and b'"pipe"' in job.stderr.read()
    assert stat.S_ISFIFO(os.stat("pipe").st_mode)

    reader, writer = os.pipe()
    assert run("small", "-o", f"/dev/fd/{writer}", pass_fds=[writer]).returncode == 0
    assert os.read(reader, 100) == SMALL
    assert run("small", "-o", "/dev/stdout").stdout == SMALL


def test_a_device_is_written_directly():
    os.symlink("/dev/null", "discard")
    for device in ["/dev/null", "/dev/zero", "discard"]:
        done = run("chr1:1-600000", "-o", device)
        assert (done.returncode, done.stdout) == (0, b""), done
        assert stat.S_ISCHR(os.stat(device).st_mode)

    done = run("small", "-o", "/dev/full")
    assert done.returncode == 3 and b'"/dev/full": the disk is full' in done.stderr, done


with open("ref.fa", "wb") as source:
    source.write(SMALL + b">chr1\n")
    for _ in range(400):  # That's 240 million letters.
        source.write(LINES)
subprocess.run([PROGRAM, "index", "ref.fa", "-o", "ref.fa.fai"], check=True)

children = []
try:
    test_a_whole_chromosome_needs_little_memory()
    test_reading_the_largest_block_needs_little_memory()
    test_a_killed_job_leaves_the_old_file()
    test_a_failed_write_leaves_only_the_old_file()
    test_jobs_that_share_a_file_leave_one_whole_answer()
    test_a_link_to_the_redirected_output_is_saved_whole()
    test_a_pipe_is_written_directly()
    test_a_device_is_written_directly()
finally:
    for child in children:
        child.kill()
