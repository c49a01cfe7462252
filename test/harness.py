"""Runs the built program, $PROGRAM, for the scripts in this folder."""
import json
import os
import subprocess

os.environ["FRAMECHECK_DATA"] = "data"


def run(*arguments):
    command = [os.environ["PROGRAM"], *arguments]
    done = subprocess.run(command, capture_output=True, text=True, timeout=20)
    return done.returncode, done.stdout, done.stderr


def as_saved(entries, descriptions):
    """`descriptions` has the text for each entry, a number and a case, that has one."""
    saved = [{"number": n, "reference": r} for n, r in entries]
    for entry, fields in zip(entries, saved):
        if entry in descriptions:
            fields["description"] = descriptions[entry]
    return {"entries": saved}


def write_registry(entries, descriptions={}):
    os.makedirs("data", exist_ok=True)
    with open("data/registry.json", "w") as file:
        json.dump(as_saved(entries, descriptions), file)


def run_tests(names):
    """Runs every function of a script whose name starts with test_, in the order of the file."""
    tests = [test for name, test in names.items() if name.startswith("test_")]
    assert tests
    for test in tests:
        test()
