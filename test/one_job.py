#!/usr/bin/env python3
"""Runs one real job at a time, on inputs and outputs that are too large to simulate."""
import os

from chromosome import HEADER, LETTERS, get_letters, install, make_letters, reverse_complement, wrap
from harness import answer, reported, run, run_get, run_tests, write


def test_a_whole_chromosome_is_wrapped_like_the_source():
    assert answer(run_get("chr1")) == HEADER + wrap(chr1)


def test_a_whole_chromosome_is_reversed():
    printed = answer(run_get("--bed", "-", "--strand", input=b"chr1\t0\t%d\t.\t0\t-\n" % LETTERS))
    assert printed == b">chr1:1-%d(-)\n" % LETTERS + wrap(reverse_complement(chr1))


def test_long_exons_and_many_exons_are_joined():
    for count, size, step in [(3, 2_500_001, 7_000_000), (100_000, 7, 200)]:
        starts = range(0, count * step, step)
        joined = b"".join(chr1[start : start + size] for start in starts)
        exons = f"{count}\t{f'{size},' * count}\t{','.join(map(str, starts))}"
        for strand, expected in [("+", joined), ("-", reverse_complement(joined))]:
            line = f"chr1\t0\t{starts[-1] + size}\t.\t0\t{strand}\t0\t0\t0\t{exons}\n"
            printed = answer(run_get("--bed", "-", "--strand", "--split", input=line.encode()))
            assert printed.split(b"\n", 1)[1] == wrap(expected)


def test_a_bad_line_in_a_late_chunk_stops_all_output():
    contents = bytearray(HEADER + wrap(chr1[:3_000_000]))
    contents[len(HEADER) + 61 * 49_000] = ord("\n")
    write("uneven.fa", contents)
    write("uneven.fa.fai", b"chr1\t3000000\t6\t60\t61\n")

    done = run_get("--width", "0", "chr1", source="uneven.fa")
    assert done.returncode == 1 and done.stdout == b""


def test_lost_output_fails_the_job():
    for command in [
        "get ref.fa --cache cache --width 0 chr1:1-9",
        "get ref.fa --cache cache --width 0 chr1",
        "index ref.fa",
        "report ref.fa --cache cache",
        "report ref.fa --cache empty",
    ]:
        with open("/dev/full", "wb") as full:
            done = run(*command.split(), stdout=full)
        assert done.returncode == 3 and b"the disk is full" in done.stderr, done


def test_a_terabyte_source_takes_little_room():
    offset = 1 << 40
    with open("huge.fa", "wb") as source:
        source.seek(offset)
        source.write(b"\n>far\n" + wrap(chr1[:600_000]))
    write("huge.fa.fai", b"far\t600000\t%d\t60\t61\n" % (offset + 6))

    assert get_letters("far:250,001-270,000", source="huge.fa", cache="huge") == chr1[250_000:270_000]
    assert reported("huge", "coverage", source="huge.fa") < 2 << 20
    [copy] = os.scandir("huge")
    assert copy.stat().st_size > offset and copy.stat().st_blocks * 512 < 4 << 20


chr1 = make_letters(1)
install(chr1)
run_tests(globals())
