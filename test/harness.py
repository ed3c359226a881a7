"""What the scripts in this folder share. Each one starts in an empty folder of its own."""
import os
import re
import subprocess

PROGRAM = os.environ["PROGRAM"]
TIME_LIMIT = 120  # This is in seconds, for one job.
CAPTURED = {"stdout": subprocess.PIPE, "stderr": subprocess.PIPE}

_children = []


def read(path):
    with open(path, "rb") as file:
        return file.read()


def write(path, contents):
    with open(path, "wb") as file:
        file.write(contents)


def start(*arguments, **options):
    """Starts the program, which is killed if it outlives its test. The options are Popen's."""
    _children.append(subprocess.Popen([PROGRAM, *arguments], **(CAPTURED | options)))
    return _children[-1]


def run(*arguments, **options):
    return subprocess.run([PROGRAM, *arguments], timeout=TIME_LIMIT, **(CAPTURED | options))


def start_get(*arguments, source="ref.fa", cache="cache", **options):
    return start("get", source, "--cache", cache, *arguments, **options)


def run_get(*arguments, source="ref.fa", cache="cache", **options):
    return run("get", source, "--cache", cache, *arguments, **options)


def answer(done):
    """Returns what a job printed, which has to have succeeded."""
    assert done.returncode == 0, (done.args, done.returncode, done.stderr)
    return done.stdout


def make_index(source="ref.fa"):
    answer(run("index", source, "-o", f"{source}.fai"))


def reported(cache, label, source="ref.fa"):
    """Returns the report's first count after the label, or 0 if there's no copy yet."""
    text = answer(run("report", source, "--cache", cache)).decode()
    if text.startswith("The cache has no copy"):
        return 0
    return int(re.search(rf"^{label} +(?:[\d.]+%, )?([\d,]+)", text, re.M)[1].replace(",", ""))


def run_tests(definitions):
    """Given a script's globals(), runs each function whose name begins with test_, in order."""
    tests = [test for name, test in definitions.items() if name.startswith("test_")]
    assert tests, "the script has no tests"
    for test in tests:
        print(test.__name__, flush=True)
        try:
            test()
        finally:
            while _children:
                child = _children.pop()
                child.kill()
                child.wait()
