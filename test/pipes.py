#!/usr/bin/env python3
"""Gives jobs their inputs through real pipes and descriptors, which can only be read once."""
import os
import subprocess

PROGRAM = os.environ["PROGRAM"]
GET = [PROGRAM, "get", "ref.fa", "--cache", "cache"]
SOURCE = b">chr1 demo\nACGTACGT\nTTGGCCAA\nNN\n>chr2\nacgt\n"
INDEX = b"chr1\t18\t11\t8\t9\nchr2\t4\t38\t4\t5\n"


def run(*arguments, **options):
    return subprocess.run([*GET, *arguments], capture_output=True, timeout=30, **options)


def write(path, contents):
    with open(path, "wb") as file:
        file.write(contents)


def test_features_and_regions_cannot_share_standard_input():
    done = run("--bed", "/dev/stdin", "-r", "-", input=b"chr2\n")
    assert (done.returncode, done.stdout) == (2, b""), done


write("ref.fa", SOURCE)
write("ref.fa.fai", INDEX)

test_features_and_regions_cannot_share_standard_input()
