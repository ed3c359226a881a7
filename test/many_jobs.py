#!/usr/bin/env python3
"""Runs real jobs side by side on a real disk, with the kernel's locks, kills and timestamps."""
import os
import random
import re
import signal
import subprocess
import time
from concurrent.futures import ThreadPoolExecutor

PROGRAM = os.environ["PROGRAM"]
LETTERS = 24_000_000
HEADER = b">chr1\n"


def make_letters(seed):
    return random.Random(seed).randbytes(LETTERS).translate(b"ACGT" * 64)


def wrap(letters):
    return b"".join(letters[at : at + 60] + b"\n" for at in range(0, len(letters), 60))


def reverse_complement(letters):
    return letters[::-1].translate(bytes.maketrans(b"ACGT", b"TGCA"))


def command(cache, *arguments, source="ref.fa"):
    return [PROGRAM, "get", source, "--cache", cache, "--width", "0", *arguments]


def get(cache, *arguments, source="ref.fa"):
    done = subprocess.run(command(cache, *arguments, source=source), capture_output=True, timeout=120)
    assert done.returncode == 0, done.stderr
    return done.stdout.split(b"\n")[1]


def reported(cache, label, source="ref.fa"):
    """Returns the first count after the label, or 0 if there's no copy yet."""
    text = subprocess.check_output([PROGRAM, "report", source, "--cache", cache], text=True)
    if text.startswith("The cache has no copy"):
        return 0
    return int(re.search(rf"^{label} +(?:[\d.]+%, )?([\d,]+)", text, re.M)[1].replace(",", ""))


def suspend_while_copying(name):
    """Returns a cache, and a job that is suspended while it holds some of that cache's blocks."""
    for attempt in range(20):
        cache = f"{name}-{attempt}"
        arguments = command(cache, "--block-size", "4K", "chr1")
        with open(f"{name}.out", "wb") as out:
            job = subprocess.Popen(arguments, stdout=out, stderr=subprocess.DEVNULL)
        children.append(job)
        while job.poll() is None:
            job.send_signal(signal.SIGSTOP)
            while job.poll() is None and open(f"/proc/{job.pid}/stat").read().split()[2] not in "TZ":
                time.sleep(0.001)
            if reported(cache, "being copied") > 0:
                return cache, job
            job.send_signal(signal.SIGCONT)
            time.sleep(0.002)
    raise AssertionError("no job was caught while it was copying")


def test_each_block_is_copied_once():
    with ThreadPoolExecutor(12) as pool:
        answers = pool.map(lambda _: get("together", "--block-size", "16K", "chr1") == old, range(12))
    assert all(answers)
    size = os.path.getsize("ref.fa")
    assert reported("together", "jobs answered") == 12
    assert reported("together", "coverage") == size
    assert reported("together", "copying avoided") == 11 * size


def test_a_whole_chromosome_is_wrapped_like_the_source():
    printed = subprocess.check_output([PROGRAM, "get", "ref.fa", "--cache", "wrapped", "chr1"])
    assert printed == HEADER + wrap(old)


def test_a_whole_chromosome_is_reversed():
    arguments = [PROGRAM, "get", "ref.fa", "--cache", "wrapped", "--bed", "-", "--strand"]
    printed = subprocess.check_output(arguments, input=b"chr1\t0\t%d\t.\t0\t-\n" % LETTERS)
    assert printed == b">chr1:1-%d(-)\n" % LETTERS + wrap(reverse_complement(old))


def test_long_exons_and_many_exons_are_joined():
    arguments = [PROGRAM, "get", "ref.fa", "--cache", "wrapped", "--bed", "-", "--strand", "--split"]
    for count, size, step in [(3, 2_500_001, 7_000_000), (100_000, 7, 200)]:
        starts = range(0, count * step, step)
        joined = b"".join(old[start : start + size] for start in starts)
        exons = f"{count}\t{f'{size},' * count}\t{','.join(map(str, starts))}"
        for strand, expected in [("+", joined), ("-", reverse_complement(joined))]:
            line = f"chr1\t0\t{starts[-1] + size}\t.\t0\t{strand}\t0\t0\t0\t{exons}\n"
            printed = subprocess.check_output(arguments, input=line.encode())
            assert printed.split(b"\n", 1)[1] == wrap(expected)


def test_a_bad_line_in_a_late_chunk_stops_all_output():
    contents = bytearray(HEADER + wrap(old[:3_000_000]))
    contents[len(HEADER) + 61 * 49_000] = ord("\n")
    with open("uneven.fa", "wb") as source:
        source.write(contents)
    with open("uneven.fa.fai", "w") as index:
        index.write("chr1\t3000000\t6\t60\t61\n")

    done = subprocess.run(command("uneven", "chr1", source="uneven.fa"), capture_output=True)
    assert done.returncode == 1 and done.stdout == b""


def test_lost_output_fails_the_job():
    for arguments in [
        command("wrapped", "chr1:1-9"),
        command("wrapped", "chr1"),
        [PROGRAM, "index", "ref.fa"],
        [PROGRAM, "report", "ref.fa", "--cache", "wrapped"],
        [PROGRAM, "report", "ref.fa", "--cache", "empty"],
    ]:
        with open("/dev/full", "wb") as full:
            done = subprocess.run(arguments, stdout=full, stderr=subprocess.PIPE)
        assert done.returncode == 3 and b"the disk is full" in done.stderr, done


def test_a_killed_job_is_recovered():
    cache, job = suspend_while_copying("killed")
    held = reported(cache, "being copied")
    impatient = subprocess.run(command(cache, "--wait", "100ms", "chr1"), capture_output=True)
    assert impatient.returncode == 4 and impatient.stdout == b""

    job.kill()
    job.wait()
    assert reported(cache, "left by dead jobs") == held
    assert get(cache, "chr1") == old
    assert reported(cache, "recovered from dead jobs") == held
    assert reported(cache, "left by dead jobs") == 0


def test_a_change_is_never_mixed_in():
    new = make_letters(2)
    cache, job = suspend_while_copying("changed")
    before = os.stat("ref.fa")
    with open("ref.fa", "r+b") as source:
        source.write(HEADER + wrap(new))
    os.utime("ref.fa", ns=(before.st_atime_ns, before.st_mtime_ns))

    job.send_signal(signal.SIGCONT)
    assert job.wait(120) == 0
    assert open("changed.out", "rb").read().split(b"\n")[1] in (old, new)
    assert get(cache, "chr1") == new
    assert len(os.listdir(cache)) == 1


def test_a_terabyte_source_takes_little_room():
    offset = 1 << 40
    with open("huge.fa", "wb") as source:
        source.seek(offset)
        source.write(b"\n>far\n" + wrap(old[:600_000]))
    with open("huge.fa.fai", "w") as index:
        index.write(f"far\t600000\t{offset + 6}\t60\t61\n")

    assert get("huge", "far:250,001-270,000", source="huge.fa") == old[250_000:270_000]
    assert reported("huge", "coverage", source="huge.fa") < 2 << 20
    [copy] = os.scandir("huge")
    assert copy.stat().st_size > offset and copy.stat().st_blocks * 512 < 4 << 20


old = make_letters(1)
with open("ref.fa", "wb") as file:
    file.write(HEADER + wrap(old))
with open("ref.fa.fai", "wb") as file:
    subprocess.run([PROGRAM, "index", "ref.fa"], stdout=file, check=True)

children = []
try:
    test_each_block_is_copied_once()
    test_a_whole_chromosome_is_wrapped_like_the_source()
    test_a_whole_chromosome_is_reversed()
    test_long_exons_and_many_exons_are_joined()
    test_a_bad_line_in_a_late_chunk_stops_all_output()
    test_lost_output_fails_the_job()
    test_a_killed_job_is_recovered()
    test_a_terabyte_source_takes_little_room()
    test_a_change_is_never_mixed_in()
finally:
    for child in children:
        child.kill()
