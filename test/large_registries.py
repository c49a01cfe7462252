#!/usr/bin/env python3
"""Tries the built program on large registries, where a slow search would run out of time."""
import itertools

from harness import run, run_tests, write_registry
from model import ALPHABET, CASE_WITHHELD, DESCRIPTION_WITHHELD, TOO_LONG, WARNING


def many_entries():
    return [(f"WTU{at:06}C", f"MET/{at // 1000}/X/{at % 1000}") for at in range(100_000)]


def test_large_registry():
    write_registry(many_entries())
    assert run("check", "WTUO99999C") == (0, "strong\ncase: MET/99/X/999\n", "")
    assert run("registry", "add", "GX7712", "--case", "KENT/5") == (0, "registered\n", "")
    assert run("check", "gx 7712") == (0, "exact\ncase: KENT/5\n", "")
    assert run("registry", "retire", "GX7712", "--case", "KENT/5") == (0, "retired\n", "")
    assert run("check", "gx 7712") == (0, "none\n", "")
    pasted = [number for number, _ in many_entries()[:10_000]]
    assert run("check", "\n".join(pasted)) == (2, "", TOO_LONG)
    assert run("check", "\n".join(pasted[:4])) == (0, "none\n", "")


def test_number_in_many_cases():
    cases = [f"KENT/{at}" for at in range(5000)]
    write_registry(many_entries() + [("UNKNOWN", case) for case in cases])
    assert run("check", "unknown") == (0, "exact\n" + "".join(f"case: {c}\n" for c in cases), "")


def test_whole_batch_fits():
    ends = itertools.cycle(itertools.product(ALPHABET, repeat=2))
    cases = [f"KENT/{at:b}".replace("0", "x") for at in range(100_000)]
    write_registry(many_entries() + [("GX4017" + "".join(next(ends)), case) for case in cases])
    lines = "".join(f"case: {case}\n" for case in cases)
    assert run("check", "GX4017??") == (0, "strong\n" + lines + WARNING, "")


def test_whole_batch_is_described():
    """Each description differs, in one case or in many, and every other one holds a number."""
    others = many_entries()
    numbers = ["GX4017" + chr(0x4E00 + at // 400) + chr(0x4E00 + at % 400) for at in range(100_000)]
    marks = [f"{at:b}".replace("0", "x") for at in range(100_000)]
    texts = [f"with {others[at][0]}" if at % 2 else f"red {mark}" for at, mark in enumerate(marks)]
    lines = ["" if at % 2 else f"bicycle: {text}\n" for at, text in enumerate(texts)]
    own_cases = [f"KENT/{mark}" for mark in marks]
    apart = [f"case: {c}\n{line or DESCRIPTION_WITHHELD}" for c, line in zip(own_cases, lines)]
    for cases, expected in [
        (["KENT/1"] * len(numbers), "case: KENT/1\n" + "".join(lines) + DESCRIPTION_WITHHELD),
        (own_cases, "".join(apart)),
    ]:
        batch = list(zip(numbers, cases))
        write_registry(others + batch, dict(zip(batch, texts)))
        assert run("check", "GX4017??") == (0, "strong\n" + expected + WARNING, "")


def test_large_case_is_described():
    """A batch that ties shares one case with 100,000 others, whose numbers it shows in disguise."""
    others = [(number, "KENT/1") for number, _ in many_entries()]
    batch = [(f"GX4017{chr(0x4E00 + at)}", "KENT/1") for at in range(20_000)]
    look_alikes = str.maketrans("TU01245678", "7VOIZASGTB")
    disguised = [n.translate(look_alikes) for n, _ in others if not set(n) & set("39")]
    # Without its last character, a look-alike gives nothing away.
    texts = [text if at % 2 else text[:-1] for at, text in enumerate(disguised[: len(batch)])]
    write_registry(others + batch, dict(zip(batch, texts)))
    lines = "".join(f"bicycle: {text}\n" for text in texts[::2])
    expected = "strong\ncase: KENT/1\n" + lines + DESCRIPTION_WITHHELD + WARNING
    assert run("check", "GX4017?") == (0, expected, "")


def test_long_description_in_large_case():
    write_registry([(number, "KENT/1") for number, _ in many_entries()])
    text = "red Trek hybrid, " * 7000 + "bent rack"
    added = run("registry", "add", "GX7712", "--case=KENT/1", f"--description={text}")
    assert added == (0, "registered\n", "")
    assert run("check", "GX7712") == (0, f"exact\ncase: KENT/1\nbicycle: {text}\n", "")


def test_every_kind_of_tie():
    """Half of the registry ties, so that work for each pair of entries can't finish in time."""
    typed = "0" * 20
    misreadings = [
        "".join(dict(zip(places, chars)).get(at, "0") for at in range(len(typed)))
        for places in itertools.combinations(range(len(typed)), 3)
        for chars in itertools.product("ODQ8", repeat=3)
    ]
    others = many_entries()
    for strength, numbers in [("exact", [typed]), ("strong", misreadings)]:
        for cases, notice in [
            ([f"KENT/{at:b}".replace("0", "x") for at in range(100_000)], None),
            (["KENT/1"], None),
            ([f"with {number}" for number, _ in others], CASE_WITHHELD),
            ([f"with {number[2:]}" for number, _ in others], CASE_WITHHELD),
        ]:
            ties = itertools.islice(zip(itertools.cycle(numbers), itertools.cycle(cases)), 100_000)
            write_registry(others + list(ties))
            lines = notice or "".join(f"case: {case}\n" for case in cases)
            assert run("check", typed) == (0, f"{strength}\n{lines}", "")


run_tests(globals())
