"""A made-up chromosome for the scripts, and the plain way to work out an answer from it."""
import random

from harness import answer, run, run_get, write

LETTERS = 24_000_000
HEADER = b">chr1\n"


def make_letters(seed):
    return random.Random(seed).randbytes(LETTERS).translate(b"ACGT" * 64)


def wrap(letters):
    return b"".join(letters[at : at + 60] + b"\n" for at in range(0, len(letters), 60))


def reverse_complement(letters):
    return letters[::-1].translate(bytes.maketrans(b"ACGT", b"TGCA"))


def get_letters(*arguments, **options):
    return answer(run_get("--width", "0", *arguments, **options)).split(b"\n")[1]


def install(letters, source="ref.fa"):
    write(source, HEADER + wrap(letters))
    with open(f"{source}.fai", "wb") as index:
        assert run("index", source, stdout=index).returncode == 0
