#!/usr/bin/env python3
"""Compares the built program with model.py, on drawn registries and commands."""
import itertools
import json
import random

from harness import as_saved, run, run_tests, write_registry
from model import (
    ALPHABET, NOT_PLAIN, RESPELLED, REWORD, TOO_LITTLE, TOO_LONG,
    expected_check, gives_away, is_plain, is_telling, look_alike, refusal_to_add,
)

rng = random.Random(1)


def draw_number():
    chars = rng.choices(ALPHABET, k=rng.randint(4, 12))
    return "".join(c + rng.choice([""] * 9 + ["/"]) for c in chars)


def misread(number):
    """Makes up to four mistakes, most of them likely ones."""
    chars = list(number)
    for _ in range(rng.randrange(5)):
        at = rng.randrange(len(chars))
        alike = [c for c in ALPHABET if look_alike(c, chars[at][-1:])]
        other = rng.choice(ALPHABET)
        chars[at] = rng.choice(alike * 3 + ["", other, chars[at] + other])
    return "".join(rng.choice([c, c.lower(), c + " ", c + "-"]) for c in chars)


def obscure(number, count):
    places = rng.sample(range(len(number)), count)
    return "".join("?" if at in places else c for at, c in enumerate(number))


def in_look_alikes(text):
    return "".join(rng.choice([b for b in ALPHABET if look_alike(a, b)] or [a]) for a in text)


def draw_reference(number):
    """Takes all or a part of the number, which may be misread, even twice, or punctuated afresh."""
    part = number[rng.choice([0, 0, 1, 2]) : len(number) - rng.choice([0, 0, 1, 2])]
    for _ in range(rng.choice([0, 0, 1, 1, 2])):
        part = in_look_alikes(part)
    if rng.randrange(2):
        part = "".join(c + rng.choice(["", "", " ", "-", "."]) for c in part.replace("/", ""))
    part = rng.choice([part, part.lower()])
    return (rng.choice(["", "#", "see "]) + part + rng.choice(["", "/27"])).strip() or "#"


def compare(entries, typed, descriptions={}):
    """Checks a number with both the program and the model. Returns the strength or the error."""
    outcome = run("check", typed)
    assert outcome == expected_check(entries, typed, descriptions), (typed, outcome)
    _, output, error = outcome
    return error or output.split()[0]


def compare_add(entries, added):
    if not is_plain(added[0]):
        assert run("registry", "add", added[0], f"--case={added[1]}") == (2, "", NOT_PLAIN)
        return compare_add(entries, (added[0].replace("/", ""), added[1]))
    expected = refusal_to_add(entries, added)
    code, output, error = run("registry", "add", added[0], f"--case={added[1]}")
    refusal = error.rpartition("; ")[2].strip()
    wanted = (1, "", expected) if expected else (0, "registered\n", "")
    assert (code, output, refusal) == wanted, (entries, added, error)
    return refusal


def test_every_pair_of_characters():
    entries = [(c, f"#{'#' * at}") for at, c in enumerate(ALPHABET)]
    for typed in ALPHABET:
        others = [entry for entry in entries if entry[0] != typed]
        write_registry(others)
        compare(others, typed)


def test_misread_numbers():
    numbers = ["".join(rng.choices("0O8B1I7X", k=rng.randint(5, 7))) for _ in range(60)]
    entries = [(number, f"MET/{at % 40}") for at, number in enumerate(numbers)]
    write_registry(entries)
    strengths = {compare(entries, misread(rng.choice(numbers))) for _ in range(300)}
    assert strengths == {"exact", "strong", "weak", "none"}, strengths


def test_unreadable_characters():
    batch = ["WTU" + "".join(rng.choices("0O8BX", k=rng.randint(3, 6))) for _ in range(60)]
    outcomes = set()
    for saved_counts in [[0], [0, 0, 1, 3]]:
        numbers = [obscure(number, rng.choice(saved_counts)) for number in batch]
        cases = [f"MET/{at}" for at in range(40)] + [f"see {number}" for number in numbers[:10]]
        entries = [(number, rng.choice(cases)) for number in numbers]
        write_registry(entries)
        for _ in range(400):
            typed = obscure(rng.choice(numbers), rng.choice([0, 1, 1, 2, 2, 3]))
            outcomes.add(compare(entries, rng.choice([typed, misread(typed)])))
    assert outcomes == {"exact", "strong", "weak", "none", TOO_LITTLE}, outcomes


def test_marks():
    numbers = [draw_number() for _ in range(30)]
    entries = [(number, "#") for number in numbers]
    write_registry(entries)
    outcomes = set()
    for _ in range(300):
        typed = rng.choice(numbers)
        at = rng.randrange(len(typed) + 1)
        typed = typed[:at] + rng.choice(["", rng.choice("./:@[`{_*ＷВÉ٣")]) + typed[at:]
        outcomes.add(compare(entries, rng.choice([typed, misread(typed)]) + "-"))
    assert outcomes == {"exact", "strong", "weak", "none", NOT_PLAIN}, outcomes


def test_long_numbers():
    outcomes = set()
    for _ in range(100):
        number = "".join(rng.choices(ALPHABET + "/", k=rng.randint(39, 42)))
        entries = [(number, "#")]
        write_registry(entries)
        outcomes.add(compare(entries, misread(obscure(number, rng.choice([0, 0, 1, 3])))))
    assert outcomes >= {"strong", TOO_LITTLE, TOO_LONG, NOT_PLAIN}, outcomes


def test_references_made_of_numbers():
    refusals = set()
    for _ in range(600):
        numbers = [draw_number() for _ in range(3)]
        cases = ["MET/1"] + [draw_reference(number) for number in numbers]
        entries = [(number, rng.choice(cases)) for number in numbers + numbers[:1]]
        write_registry(entries)
        for number in numbers:
            compare(entries, number)
        added = entries.pop(rng.randrange(len(entries)))
        write_registry(entries)
        refusals.add(compare_add(entries, added))
    assert refusals == {"", "choose another", "replace it first"}, refusals


def test_spellings_of_a_case():
    cases = ["MET-41", "met 41", "M-E-T41", "MET/41", "MET-4I", "MET-411", "-", "- -"]
    pairs = list(itertools.product(["GX70", "GX7O"], cases))
    refusals = set()
    for _ in range(200):
        entries = rng.sample(pairs, 3)
        write_registry(entries)
        refusals.add(compare_add(entries, rng.choice(pairs)))
    assert refusals == {"", RESPELLED}, refusals


def test_every_pair_in_a_reference():
    for c, length in itertools.product(ALPHABET, [5, 6]):
        entries = [(c * length, other * length) for other in ALPHABET + "?"]
        write_registry(entries)
        compare(entries, c * length)


def test_question_marks_in_references():
    for _ in range(200):
        number = "".join(rng.choices(ALPHABET, k=rng.randint(6, 9)))
        reference = obscure(rng.choice([number, in_look_alikes(number)]), rng.randrange(3))
        entries = [(obscure(number, rng.randrange(3)), reference)]
        write_registry(entries)
        compare(entries, number)


def test_descriptions():
    """Adds, describes and retires the bicycles of one batch, and looks after each change."""
    for _ in range(20):
        stem = draw_number()
        numbers = [stem + end for end in ["00", "0O", "8O", "XY"]] + [draw_number()]
        texts = ["red", "Red", "blue tandem"] + [draw_reference(number) for number in numbers]
        entries, descriptions = [(numbers[0], f"see {stem}"), (numbers[1], "#")], {}
        write_registry(entries)
        for _ in range(40):
            entry = rng.choice([rng.choice(entries), (rng.choice(numbers), rng.choice("#*"))])
            arguments = [entry[0], f"--case={entry[1]}"]
            if entry in entries[1:] and rng.randrange(4) == 0:
                assert run("registry", "retire", *arguments) == (0, "retired\n", "")
                entries.remove(entry)
                descriptions.pop(entry, None)
            elif entry in entries or not is_telling(entries[0][1], [entry]):
                entries = list(dict.fromkeys(entries + [entry]))
                warning = ""
                if rng.randrange(4):
                    descriptions[entry] = rng.choice(texts)
                    arguments.append(f"--description= {descriptions[entry]} ")
                    warning = REWORD if gives_away(descriptions[entry], entry[1], entries) else ""
                if is_plain(entry[0]):
                    assert run("registry", "add", *arguments) == (0, "registered\n", warning)
                else:
                    assert run("registry", "add", *arguments) == (2, "", NOT_PLAIN)
                    write_registry(entries, descriptions)  # An older registry may hold it.
            with open("data/registry.json") as file:
                assert json.load(file) == as_saved(entries, descriptions)
            for typed in [stem + "??", entry[0], misread(entry[0])]:
                compare(entries, typed, descriptions)


def test_descriptions_made_of_numbers():
    """A batch ties, and its descriptions are made of numbers in its own case and in others."""
    for _ in range(300):
        others = [draw_number() for _ in range(rng.randint(1, 6))]
        batch = [("GX4017" + end, rng.choice("##*")) for end in rng.sample(ALPHABET, 6)]
        entries = batch + [(number, rng.choice("##*+")) for number in others]
        descriptions = {entry: draw_reference(rng.choice(others)) for entry in batch}
        write_registry(entries, descriptions)
        for typed in ["GX4017?", batch[0][0]]:
            compare(entries, typed, descriptions)


run_tests(globals())
