#!/usr/bin/env python3
"""Gives jobs their inputs through real pipes and descriptors, which can only be read once."""
import contextlib
import fcntl
import glob
import itertools
import os
import shutil
import socket
import subprocess
import threading
import time

from harness import TIME_LIMIT, run_get, run_tests, start_get, write

SOURCE = b">chr1 demo\nACGTACGT\nTTGGCCAA\nNN\n>chr2\nacgt\n"
INDEX = b"chr1\t18\t11\t8\t9\nchr2\t4\t38\t4\t5\n"
REGIONS, REGIONS_ANSWER = b"chr2\n", b">chr2\nacgt\n"
FEATURES, FEATURES_ANSWER = b"chr1\t0\t4\tA\n", b">A chr1:1-4\nACGT\n"
PIPE_KINDS = ["pipe", "named pipe", "standard input"]
STDIN_NAMES = ["-", "/dev/stdin", "/dev/fd/0", "/proc/self/fd/0", "/dev/./stdin", "input", "fds/0"]

# Places in the copy, which has one block, and two of that block's states.
STATE_AT, LETTER_AT = 8192, 16400
CLAIMED, READY = b"\1", b"\2"


def pipe_with(contents):
    reader, writer = os.pipe()
    os.write(writer, contents)
    os.close(writer)
    return os.fdopen(reader)


def socket_with(contents):
    reader, writer = socket.socketpair()
    writer.sendall(contents)
    writer.close()
    return reader


def file_with(contents):
    write("redirected", contents)
    return open("redirected")


def open_copy():
    [name] = glob.glob("cache/*.sparse")
    return open(name, "r+b")


def damage(copy):
    os.pwrite(copy.fileno(), b"X", LETTER_AT)
    os.pwrite(copy.fileno(), READY, STATE_AT)


def run_interrupted(kind, interrupt):
    """Gives a job all of its inputs in one way, and interrupts it while it waits for its block.

    Standard input can only give one of them, so it has the index, and pipes have the others."""
    write("ref.fa", SOURCE)
    assert run_get("chr2").returncode == 0
    with contextlib.ExitStack() as stack:
        copy = stack.enter_context(open_copy())
        fcntl.lockf(copy, fcntl.LOCK_EX, 1, STATE_AT)
        os.pwrite(copy.fileno(), CLAIMED, STATE_AT)

        arguments, pipes, stdin = [], [], None
        for name, contents in [("index", INDEX), ("regions", REGIONS), ("bed", FEATURES)]:
            path = name
            if kind == "file":
                write(path, contents)
                stack.callback(os.remove, path)
            elif kind == "named pipe":
                os.mkfifo(path)
                stack.callback(os.remove, path)
                threading.Thread(target=write, args=(path, contents), daemon=True).start()
            elif kind == "standard input" and name == "index":
                stdin = stack.enter_context(pipe_with(contents))
                path = "/dev/stdin"
            else:
                pipes.append(stack.enter_context(pipe_with(contents)).fileno())
                path = f"/dev/fd/{pipes[-1]}"
            arguments += [f"--{name}", path]

        job = start_get(*arguments, stdin=stdin, pass_fds=pipes)
        deadline = time.monotonic() + TIME_LIMIT
        while not has_open(job, copy.name):
            assert job.poll() is None and time.monotonic() < deadline
            time.sleep(0.001)
        interrupt(copy)
        copy.close()
        stdout, stderr = job.communicate(timeout=TIME_LIMIT)
    assert b"starts over" in stderr, stderr
    return subprocess.CompletedProcess(arguments, job.returncode, stdout, stderr)


def has_open(job, path):
    with contextlib.suppress(FileNotFoundError):
        return any(os.path.samefile(path, name) for name in glob.glob(f"/proc/{job.pid}/fd/*"))


def test_standard_input_is_one_input_by_any_name():
    kinds = [pipe_with, socket_with, file_with]
    for bed, regions, opened in itertools.product(STDIN_NAMES, STDIN_NAMES, kinds):
        with opened(REGIONS) as stdin:
            done = run_get("--bed", bed, "-r", regions, stdin=stdin)
        assert (done.returncode, done.stdout) == (2, b""), done
        assert b"standard input" in done.stderr, done


def test_no_pipe_is_read_for_both():
    with pipe_with(REGIONS) as pipe:
        name = f"/dev/fd/{pipe.fileno()}"
        for bed, regions in [(name, name), (name, "-"), ("-", name), ("named", "./named")]:
            done = run_get("--bed", bed, "-r", regions, stdin=pipe, pass_fds=[pipe.fileno()])
            assert (done.returncode, done.stdout) == (2, b""), done


def test_inputs_that_are_apart_are_both_answered():
    for name, opened in itertools.product(STDIN_NAMES, [pipe_with, file_with]):
        for on_stdin, on_pipe in itertools.permutations([("--bed", FEATURES), ("-r", REGIONS)]):
            with opened(on_stdin[1]) as stdin, pipe_with(on_pipe[1]) as pipe:
                arguments = [on_stdin[0], name, on_pipe[0], f"/dev/fd/{pipe.fileno()}"]
                done = run_get(*arguments, stdin=stdin, pass_fds=[pipe.fileno()])
            assert (done.returncode, done.stdout) == (0, REGIONS_ANSWER + FEATURES_ANSWER), done

    # These can be read twice, even if standard input is one of them.
    write("0", b"")
    for empty in ["/dev/null", "0"]:
        for regions in [empty, "-"]:
            with open(empty) as stdin:
                done = run_get("chr2", "--bed", empty, "-r", regions, stdin=stdin)
            assert (done.returncode, done.stdout) == (0, REGIONS_ANSWER), done


def test_any_job_that_starts_over_still_has_its_inputs():
    interruptions = [damage, lambda _: shutil.rmtree("cache"), lambda _: os.utime("ref.fa")]
    for kind, interrupt in itertools.product(["file", *PIPE_KINDS], interruptions):
        done = run_interrupted(kind, interrupt)
        assert (done.returncode, done.stdout) == (0, REGIONS_ANSWER + FEATURES_ANSWER), done


def test_a_new_source_needs_a_new_index_which_only_a_file_can_give():
    move_sequences = lambda _: write("ref.fa", b">chr2\nacgt\n>chr1\nACGT\n")
    for kind in PIPE_KINDS:
        done = run_interrupted(kind, move_sequences)
        assert (done.returncode, done.stdout) == (1, b""), done
        assert b"the index doesn't match the source" in done.stderr, done

    new_index = b"chr2\t4\t6\t4\t5\nchr1\t4\t17\t4\t5\n"
    done = run_interrupted("file", lambda copy: (move_sequences(copy), write("index", new_index)))
    assert (done.returncode, done.stdout) == (0, REGIONS_ANSWER + FEATURES_ANSWER), done


write("ref.fa", SOURCE)
write("ref.fa.fai", INDEX)
os.symlink("/dev/stdin", "input")
os.symlink("/dev/fd", "fds")
os.mkfifo("named")
run_tests(globals())
