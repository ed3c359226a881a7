#!/usr/bin/env python3
"""Gives jobs their inputs through real pipes and descriptors, which can only be read once."""
import glob
import itertools
import os
import socket
import subprocess

PROGRAM = os.environ["PROGRAM"]
GET = [PROGRAM, "get", "ref.fa", "--cache", "cache"]
SOURCE = b">chr1 demo\nACGTACGT\nTTGGCCAA\nNN\n>chr2\nacgt\n"
INDEX = b"chr1\t18\t11\t8\t9\nchr2\t4\t38\t4\t5\n"
REGIONS, REGIONS_ANSWER = b"chr2\n", b">chr2\nacgt\n"
FEATURES, FEATURES_ANSWER = b"chr1\t0\t4\tA\n", b">A chr1:1-4\nACGT\n"
STDIN_NAMES = ["-", "/dev/stdin", "/dev/fd/0", "/proc/self/fd/0", "/dev/./stdin", "input", "fds/0"]


def run(*arguments, **options):
    return subprocess.run([*GET, *arguments], capture_output=True, timeout=30, **options)


def write(path, contents):
    with open(path, "wb") as file:
        file.write(contents)


def pipe_with(contents):
    reader, writer = os.pipe()
    os.write(writer, contents)
    os.close(writer)
    return os.fdopen(reader)


def socket_with(contents):
    reader, writer = socket.socketpair()
    writer.sendall(contents)
    writer.close()
    return reader


def file_with(contents):
    write("redirected", contents)
    return open("redirected")


def test_features_and_regions_cannot_share_standard_input():
    done = run("--bed", "/dev/stdin", "-r", "-", input=b"chr2\n")
    assert (done.returncode, done.stdout) == (2, b""), done


def test_standard_input_is_one_input_by_any_name():
    kinds = [pipe_with, socket_with, file_with]
    for bed, regions, opened in itertools.product(STDIN_NAMES, STDIN_NAMES, kinds):
        with opened(REGIONS) as stdin:
            done = run("--bed", bed, "-r", regions, stdin=stdin)
        assert (done.returncode, done.stdout) == (2, b""), done
        assert b"standard input" in done.stderr, done


def test_no_pipe_is_read_for_both():
    with pipe_with(REGIONS) as pipe:
        name = f"/dev/fd/{pipe.fileno()}"
        for bed, regions in [(name, name), (name, "-"), ("-", name), ("named", "./named")]:
            done = run("--bed", bed, "-r", regions, stdin=pipe, pass_fds=[pipe.fileno()])
            assert (done.returncode, done.stdout) == (2, b""), done


def test_inputs_that_are_apart_are_both_answered():
    for name, opened in itertools.product(STDIN_NAMES, [pipe_with, file_with]):
        for on_stdin, on_pipe in itertools.permutations([("--bed", FEATURES), ("-r", REGIONS)]):
            with opened(on_stdin[1]) as stdin, pipe_with(on_pipe[1]) as pipe:
                arguments = [on_stdin[0], name, on_pipe[0], f"/dev/fd/{pipe.fileno()}"]
                done = run(*arguments, stdin=stdin, pass_fds=[pipe.fileno()])
            assert (done.returncode, done.stdout) == (0, REGIONS_ANSWER + FEATURES_ANSWER), done

    # These can be read twice, even if standard input is one of them.
    write("0", b"")
    for empty in ["/dev/null", "0"]:
        for regions in [empty, "-"]:
            with open(empty) as stdin:
                done = run("chr2", "--bed", empty, "-r", regions, stdin=stdin)
            assert (done.returncode, done.stdout) == (0, REGIONS_ANSWER), done


def damage_the_copy():
    [copy] = glob.glob("cache/*.sparse")
    with open(copy, "r+b") as file:
        file.seek(16400)
        file.write(b"X")


def test_a_job_with_a_piped_index_starts_over():
    assert run("chr2").returncode == 0
    damage_the_copy()
    done = run("chr2", "--index", "/dev/stdin", input=INDEX)
    assert (done.returncode, done.stdout) == (0, REGIONS_ANSWER), done


write("ref.fa", SOURCE)
write("ref.fa.fai", INDEX)
os.symlink("/dev/stdin", "input")
os.symlink("/dev/fd", "fds")
os.mkfifo("named")

test_features_and_regions_cannot_share_standard_input()
test_standard_input_is_one_input_by_any_name()
test_no_pipe_is_read_for_both()
test_inputs_that_are_apart_are_both_answered()
test_a_job_with_a_piped_index_starts_over()
