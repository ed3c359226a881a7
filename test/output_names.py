#!/usr/bin/env python3
"""Saves to one file by each kind of name, while it's open as each of the job's descriptors.

Run it with --thorough. It compares messages exactly, and a development build adds a warning when a
saved file has hard links."""
import itertools
import os
import subprocess

from harness import CAPTURED, TIME_LIMIT, make_index, read, run_tests

GET = "get ref.fa --cache cache s1"
OLD = b"old\n"
LINKS = {
    "link": "out.fa",
    "chain": "link",
    "absolute": os.path.abspath("out.fa"),
    "here": ".",
    "dev/stdout": "../out.fa",
    "dev/fd/1": "../../chain",
    "odd-\udcff": "link",
    "to-odd": "odd-\udcff",
    "cache/planted": "../out.fa",
    "stdout": "/dev/stdout",
    "to-stdout": "stdout",
    "stderr": "/proc/self/fd/2",
    "fds": "/dev/fd",
}
FILE_NAMES = ["out.fa", "link", "chain", "absolute", "here/link", "dev/stdout", "dev/fd/1", "to-odd"]
REDIRECTIONS = ["", ">> out.fa", "2>> out.fa", ">> out.fa 2>&1", "3>> out.fa", "< out.fa", ">> twin"]


def run_in_shell(command, before=""):
    """Runs a job in a shell, with out.fa and its hard link twin holding an old answer."""
    subprocess.run("rm -f out.fa twin; echo old > out.fa; ln out.fa twin", shell=True, check=True)
    line = f'{before}"$PROGRAM" {command}'
    return subprocess.run(line, shell=True, timeout=TIME_LIMIT, **CAPTURED)


def test_a_file_has_its_old_contents_or_just_the_whole_answer():
    for command in [GET, "index ref.fa"]:
        whole = run_in_shell(command).stdout
        for name, redirection in itertools.product(FILE_NAMES, REDIRECTIONS):
            done = run_in_shell(f"{command} -o {name} {redirection}")
            assert done.returncode == 0 and read("out.fa") == whole, done
            assert read("twin") == OLD and done.stdout == b"", done

            done = run_in_shell(f"{command} -o {name} {redirection}", before="ulimit -f 10; ")
            message = f"fillref: the answer couldn't be saved as \"{name}\": it's too large\n".encode()
            expected = (OLD + message, b"") if "2>" in redirection else (OLD, message)
            assert done.returncode == 3 and (read("out.fa"), done.stderr) == expected, done
    assert all(os.readlink(link) == target for link, target in LINKS.items())


def test_a_descriptor_is_written_as_it_was_opened():
    whole = run_in_shell(GET).stdout
    for number, names in [
        (1, ["/dev/stdout", "/dev/fd/1", "/proc/self/fd/1", "stdout", "to-stdout", "fds/1"]),
        (2, ["/dev/stderr", "/dev/fd/2", "stderr", "here/stderr"]),
    ]:
        for name in names:
            done = run_in_shell(f"{GET} -o {name} {number}>> out.fa")
            assert done.returncode == 0 and read("out.fa") == read("twin") == OLD + whole, done

    done = run_in_shell(f"{GET} -o /dev/fd/3 3> out.fa")
    assert done.returncode == 0 and read("out.fa") == read("twin") == whole, done


def test_a_link_out_of_the_cache_is_refused():
    for redirection in ["", ">> out.fa"]:
        done = run_in_shell(f"{GET} -o cache/planted {redirection}")
        assert done.returncode == 3 and read("out.fa") == OLD, done


def test_a_job_never_changes_its_source_or_its_index():
    for name, role in [("ref.fa", b"source"), ("ref.fa.fai", b"index")]:
        contents = read(name)
        for output in [">>", "-o - >>", "-o /dev/stdout >>", "-o /dev/fd/3 3<>", "-o"]:
            for chosen in ["", "--index /dev/stdin < ref.fa.fai"]:
                done = run_in_shell(f"{GET} {chosen} {output} {name}")
                assert done.returncode == 3 and b"which is the " + role in done.stderr, done
                assert read(name) == contents, done


with open("ref.fa", "w") as source:
    source.write(">s1\n" + "ACGT" * 4000 + "\n" + "".join(f">s{n}\nA\n" for n in range(2, 1000)))
make_index()
os.makedirs("dev/fd")
os.mkdir("cache")
for link, target in LINKS.items():
    os.symlink(target, link)
run_tests(globals())
