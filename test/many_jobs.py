#!/usr/bin/env python3
"""Runs real jobs side by side on a real disk, with the kernel's locks, kills and timestamps."""
import os
import random
import signal
import time
from concurrent.futures import ThreadPoolExecutor

from harness import (
    TIME_LIMIT, answer, read, reported, run, run_get, run_tests, start_get, write,
)

LETTERS = 24_000_000
HEADER = b">chr1\n"


def make_letters(seed):
    return random.Random(seed).randbytes(LETTERS).translate(b"ACGT" * 64)


def wrap(letters):
    return b"".join(letters[at : at + 60] + b"\n" for at in range(0, len(letters), 60))


def reverse_complement(letters):
    return letters[::-1].translate(bytes.maketrans(b"ACGT", b"TGCA"))


def get_letters(*arguments, **options):
    return answer(run_get("--width", "0", *arguments, **options)).split(b"\n")[1]


def install(letters, source="ref.fa"):
    write(source, HEADER + wrap(letters))
    with open(f"{source}.fai", "wb") as index:
        assert run("index", source, stdout=index).returncode == 0


def suspend_while_copying(name, source="ref.fa"):
    """Returns a cache, and a job that is suspended while it holds some of that cache's blocks."""
    for attempt in range(20):
        cache = f"{name}-{attempt}"
        arguments = ["--width", "0", "--block-size", "4K", "chr1"]
        with open(f"{name}.out", "wb") as out:
            job = start_get(*arguments, source=source, cache=cache, stdout=out)
        while job.poll() is None:
            job.send_signal(signal.SIGSTOP)
            while job.poll() is None and read(f"/proc/{job.pid}/stat").split()[2] not in b"TZ":
                time.sleep(0.001)
            if reported(cache, "being copied", source) > 0:
                return cache, job
            job.send_signal(signal.SIGCONT)
            time.sleep(0.002)
    raise AssertionError("no job was caught while it was copying")


def test_each_block_is_copied_once():
    is_right = lambda _: get_letters("--block-size", "16K", "chr1", cache="together") == old
    with ThreadPoolExecutor(12) as pool:
        assert all(pool.map(is_right, range(12)))
    size = os.path.getsize("ref.fa")
    assert reported("together", "jobs answered") == 12
    assert reported("together", "coverage") == size
    assert reported("together", "copying avoided") == 11 * size


def test_a_whole_chromosome_is_wrapped_like_the_source():
    assert answer(run_get("chr1")) == HEADER + wrap(old)


def test_a_whole_chromosome_is_reversed():
    printed = answer(run_get("--bed", "-", "--strand", input=b"chr1\t0\t%d\t.\t0\t-\n" % LETTERS))
    assert printed == b">chr1:1-%d(-)\n" % LETTERS + wrap(reverse_complement(old))


def test_long_exons_and_many_exons_are_joined():
    for count, size, step in [(3, 2_500_001, 7_000_000), (100_000, 7, 200)]:
        starts = range(0, count * step, step)
        joined = b"".join(old[start : start + size] for start in starts)
        exons = f"{count}\t{f'{size},' * count}\t{','.join(map(str, starts))}"
        for strand, expected in [("+", joined), ("-", reverse_complement(joined))]:
            line = f"chr1\t0\t{starts[-1] + size}\t.\t0\t{strand}\t0\t0\t0\t{exons}\n"
            printed = answer(run_get("--bed", "-", "--strand", "--split", input=line.encode()))
            assert printed.split(b"\n", 1)[1] == wrap(expected)


def test_a_bad_line_in_a_late_chunk_stops_all_output():
    contents = bytearray(HEADER + wrap(old[:3_000_000]))
    contents[len(HEADER) + 61 * 49_000] = ord("\n")
    write("uneven.fa", contents)
    write("uneven.fa.fai", b"chr1\t3000000\t6\t60\t61\n")

    done = run_get("--width", "0", "chr1", source="uneven.fa")
    assert done.returncode == 1 and done.stdout == b""


def test_lost_output_fails_the_job():
    for command in [
        "get ref.fa --cache cache --width 0 chr1:1-9",
        "get ref.fa --cache cache --width 0 chr1",
        "index ref.fa",
        "report ref.fa --cache cache",
        "report ref.fa --cache empty",
    ]:
        with open("/dev/full", "wb") as full:
            done = run(*command.split(), stdout=full)
        assert done.returncode == 3 and b"the disk is full" in done.stderr, done


def test_a_killed_job_is_recovered():
    cache, job = suspend_while_copying("killed")
    held = reported(cache, "being copied")
    impatient = run_get("--wait", "100ms", "chr1", cache=cache)
    assert impatient.returncode == 4 and impatient.stdout == b""

    job.kill()
    job.wait()
    assert reported(cache, "left by dead jobs") == held
    assert get_letters("chr1", cache=cache) == old
    assert reported(cache, "recovered from dead jobs") == held
    assert reported(cache, "left by dead jobs") == 0


def test_a_change_is_never_mixed_in():
    new = make_letters(2)
    install(old, "changing.fa")
    cache, job = suspend_while_copying("changed", "changing.fa")
    before = os.stat("changing.fa")
    with open("changing.fa", "r+b") as source:
        source.write(HEADER + wrap(new))
    os.utime("changing.fa", ns=(before.st_atime_ns, before.st_mtime_ns))

    job.send_signal(signal.SIGCONT)
    assert job.wait(TIME_LIMIT) == 0
    assert read("changed.out").split(b"\n")[1] in (old, new)
    assert get_letters("chr1", source="changing.fa", cache=cache) == new
    assert len(os.listdir(cache)) == 1


def test_a_terabyte_source_takes_little_room():
    offset = 1 << 40
    with open("huge.fa", "wb") as source:
        source.seek(offset)
        source.write(b"\n>far\n" + wrap(old[:600_000]))
    write("huge.fa.fai", b"far\t600000\t%d\t60\t61\n" % (offset + 6))

    assert get_letters("far:250,001-270,000", source="huge.fa", cache="huge") == old[250_000:270_000]
    assert reported("huge", "coverage", source="huge.fa") < 2 << 20
    [copy] = os.scandir("huge")
    assert copy.stat().st_size > offset and copy.stat().st_blocks * 512 < 4 << 20


old = make_letters(1)
install(old)
run_tests(globals())
