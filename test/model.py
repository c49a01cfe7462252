#!/usr/bin/env python3
"""Compares the built program, $PROGRAM, with a model of README.md, and tries a large registry."""
import functools
import itertools
import json
import os
import random
import subprocess

LOOK_ALIKES = "0O 0D 0Q 08 1I 1L 17 2Z 38 4A 5S 56 6G 68 7T 8B CG EF IL MN OD OQ PR UV".split()
ALPHABET = "0123456789ABCDEFGHIJKLMNOPQRSTUVWXYZ"
WARNING = "part of the number was unreadable; tell the police contact\n"
WITHHELD = "a description is withheld; ask a coordinator\n"
REWORD = "that description would give a frame number away, so it's withheld; reword it\n"
TOO_LITTLE = "framecheck: too little of that number is readable; clean it and read it again\n"
TOO_LONG = "framecheck: that's too long for a frame number; give one number at a time\n"
NOT_PLAIN = "framecheck: use plain letters and digits in a frame number, and leave out other marks\n"
RESPELLED = "framecheck: that bicycle is already in that case, under another spelling of its reference"
rng = random.Random(1)


def run(*arguments):
    command = [os.environ["PROGRAM"], *arguments]
    done = subprocess.run(command, capture_output=True, text=True, timeout=20)
    return done.returncode, done.stdout, done.stderr


def as_saved(entries, descriptions):
    """`descriptions` has the text for each entry, a number and a case, that has one."""
    saved = [{"number": n, "reference": r} for n, r in entries]
    for entry, fields in zip(entries, saved):
        if entry in descriptions:
            fields["description"] = descriptions[entry]
    return {"entries": saved}


def write_registry(entries, descriptions={}):
    os.makedirs("data", exist_ok=True)
    with open("data/registry.json", "w") as file:
        json.dump(as_saved(entries, descriptions), file)


def look_alike(a, b):
    return a + b in LOOK_ALIKES or b + a in LOOK_ALIKES


@functools.cache
def distance(a, b):
    if not a or not b:
        return 4 * len(a + b)
    cost = 0 if a[0] == b[0] else 1 if look_alike(a[0], b[0]) or "?" in (a[0], b[0]) else 4
    return min(distance(a[1:], b[1:]) + cost, distance(a[1:], b) + 4, distance(a, b[1:]) + 4)


def normal(text):
    return text.upper().replace(" ", "").replace("-", "")


def is_plain(number):
    return set(normal(number)) <= set(ALPHABET + "?")


def runs(text, length):
    return [text[at : at + length] for at in range(len(text) - length + 1)]


def resembles(run, number):
    return all(a == b or look_alike(a, b) for a, b in zip(run, number))


def shows(text, number, is_own):
    if is_own:
        if len(number) >= 6 and any(resembles(run, number) for run in runs(text, len(number))):
            return True
        parts = runs(number, 4) or [number]
    else:
        parts = [number] if len(number) in (6, 7) else runs(number, 8)
    return any(part and part in text for part in parts)


def gives_away(text, own_case, entries):
    readings = [normal, lambda text: "".join(filter(str.isalnum, normal(text)))]
    return any(
        shows(read(text), read(number), case == own_case)
        for number, case in entries
        for read in readings
    )


def is_telling(reference, entries):
    return gives_away(reference, reference, entries)


def bicycle_lines(case, nearest, entries, descriptions):
    texts = [descriptions[entry] for entry in nearest if entry[1] == case and entry in descriptions]
    shown = [text for text in texts if not gives_away(text, case, entries)]
    notice = WITHHELD if shown != texts else ""
    return "".join(f"bicycle: {text}\n" for text in dict.fromkeys(shown)) + notice


def expected_answer(entries, typed, descriptions):
    typed = normal(typed)
    smallest = min(distance(number, typed) for number, _ in entries)
    if smallest > 3:
        return "weak\n" if smallest <= 8 else "none\n"
    nearest = [(number, case) for number, case in entries if distance(number, typed) == smallest]
    cases = dict.fromkeys(case for _, case in nearest)
    shown = [
        f"case: {case}\n" + bicycle_lines(case, nearest, entries, descriptions)
        for case in cases
        if not is_telling(case, entries)
    ]
    notice = "a case reference is withheld; ask a coordinator\n" if len(shown) < len(cases) else ""
    warning = WARNING if "?" in typed else ""
    return ("strong\n" if smallest else "exact\n") + "".join(shown) + notice + warning


def misread(number):
    """Makes up to four mistakes, most of them likely ones."""
    chars = list(number)
    for _ in range(rng.randrange(5)):
        at = rng.randrange(len(chars))
        alike = [c for c in ALPHABET if look_alike(c, chars[at][-1:])]
        other = rng.choice(ALPHABET)
        chars[at] = rng.choice(alike * 3 + ["", other, chars[at] + other])
    return "".join(rng.choice([c, c.lower(), c + " ", c + "-"]) for c in chars)


def obscure(number, count):
    places = rng.sample(range(len(number)), count)
    return "".join("?" if at in places else c for at, c in enumerate(number))


def compare(entries, typed, descriptions={}):
    answer = run("check", typed)
    if "?" in typed and (typed.count("?") > 2 or len(normal(typed).replace("?", "")) < 6):
        assert answer == (2, "", TOO_LITTLE), (typed, answer)
        return "refused"
    if len(normal(typed)) > 40:
        assert answer == (2, "", TOO_LONG), (typed, answer)
        return "too long"
    expected = expected_answer(entries, typed, descriptions)
    if expected in ("weak\n", "none\n") and not is_plain(typed):
        assert answer == (2, "", NOT_PLAIN), (typed, answer)
        return "not plain"
    assert answer == (0, expected, ""), (typed, answer)
    return answer[1].split()[0]


def test_every_pair_of_characters():
    entries = [(c, f"#{'#' * at}") for at, c in enumerate(ALPHABET)]
    for typed in ALPHABET:
        others = [entry for entry in entries if entry[0] != typed]
        write_registry(others)
        compare(others, typed)


def test_misread_numbers():
    numbers = ["".join(rng.choices("0O8B1I7X", k=rng.randint(5, 7))) for _ in range(60)]
    entries = [(number, f"MET/{at % 40}") for at, number in enumerate(numbers)]
    write_registry(entries)
    strengths = {compare(entries, misread(rng.choice(numbers))) for _ in range(300)}
    assert strengths == {"exact", "strong", "weak", "none"}, strengths


def test_unreadable_characters():
    batch = ["WTU" + "".join(rng.choices("0O8BX", k=rng.randint(3, 6))) for _ in range(60)]
    outcomes = set()
    for saved_counts in [[0], [0, 0, 1, 3]]:
        numbers = [obscure(number, rng.choice(saved_counts)) for number in batch]
        cases = [f"MET/{at}" for at in range(40)] + [f"see {number}" for number in numbers[:10]]
        entries = [(number, rng.choice(cases)) for number in numbers]
        write_registry(entries)
        for _ in range(400):
            typed = obscure(rng.choice(numbers), rng.choice([0, 1, 1, 2, 2, 3]))
            outcomes.add(compare(entries, rng.choice([typed, misread(typed)])))
    assert outcomes == {"exact", "strong", "weak", "none", "refused"}, outcomes


def draw_number():
    chars = rng.choices(ALPHABET, k=rng.randint(4, 12))
    return "".join(c + rng.choice([""] * 9 + ["/"]) for c in chars)


def test_marks():
    numbers = [draw_number() for _ in range(30)]
    entries = [(number, "#") for number in numbers]
    write_registry(entries)
    outcomes = set()
    for _ in range(300):
        typed = rng.choice(numbers)
        at = rng.randrange(len(typed) + 1)
        typed = typed[:at] + rng.choice(["", rng.choice("./:@[`{_*ＷВÉ٣")]) + typed[at:]
        outcomes.add(compare(entries, rng.choice([typed, misread(typed)]) + "-"))
    assert outcomes == {"exact", "strong", "weak", "none", "not plain"}, outcomes


def test_long_numbers():
    outcomes = set()
    for _ in range(100):
        number = "".join(rng.choices(ALPHABET + "/", k=rng.randint(39, 42)))
        entries = [(number, "#")]
        write_registry(entries)
        outcomes.add(compare(entries, misread(obscure(number, rng.choice([0, 0, 1, 3])))))
    assert outcomes >= {"strong", "refused", "too long", "not plain"}, outcomes


def in_look_alikes(text):
    return "".join(rng.choice([b for b in ALPHABET if look_alike(a, b)] or [a]) for a in text)


def draw_reference(number):
    """Takes all or a part of the number, which may be misread, even twice, or punctuated afresh."""
    part = number[rng.choice([0, 0, 1, 2]) : len(number) - rng.choice([0, 0, 1, 2])]
    for _ in range(rng.choice([0, 0, 1, 1, 2])):
        part = in_look_alikes(part)
    if rng.randrange(2):
        part = "".join(c + rng.choice(["", "", " ", "-", "."]) for c in part.replace("/", ""))
    part = rng.choice([part, part.lower()])
    return (rng.choice(["", "#", "see "]) + part + rng.choice(["", "/27"])).strip() or "#"


def compare_add(entries, added):
    if not is_plain(added[0]):
        assert run("registry", "add", added[0], f"--case={added[1]}") == (2, "", NOT_PLAIN)
        return compare_add(entries, (added[0].replace("/", ""), added[1]))
    after = entries + [added]
    if added in entries:
        expected = ""
    elif (added[0], normal(added[1])) in [(number, normal(case)) for number, case in entries]:
        expected = RESPELLED
    elif is_telling(added[1], after):
        expected = "choose another"
    else:
        expected = "replace it first" if any(is_telling(c, [added]) for _, c in entries) else ""
    code, output, error = run("registry", "add", added[0], f"--case={added[1]}")
    refusal = error.rpartition("; ")[2].strip()
    wanted = (1, "", expected) if expected else (0, "registered\n", "")
    assert (code, output, refusal) == wanted, (entries, added, error)
    return refusal


def test_references_made_of_numbers():
    refusals = set()
    for _ in range(600):
        numbers = [draw_number() for _ in range(3)]
        cases = ["MET/1"] + [draw_reference(number) for number in numbers]
        entries = [(number, rng.choice(cases)) for number in numbers + numbers[:1]]
        write_registry(entries)
        for number in numbers:
            compare(entries, number)
        added = entries.pop(rng.randrange(len(entries)))
        write_registry(entries)
        refusals.add(compare_add(entries, added))
    assert refusals == {"", "choose another", "replace it first"}, refusals


def test_spellings_of_a_case():
    cases = ["MET-41", "met 41", "M-E-T41", "MET/41", "MET-4I", "MET-411", "-", "- -"]
    pairs = list(itertools.product(["GX70", "GX7O"], cases))
    refusals = set()
    for _ in range(200):
        entries = rng.sample(pairs, 3)
        write_registry(entries)
        refusals.add(compare_add(entries, rng.choice(pairs)))
    assert refusals == {"", RESPELLED}, refusals


def test_every_pair_in_a_reference():
    for c, length in itertools.product(ALPHABET, [5, 6]):
        entries = [(c * length, other * length) for other in ALPHABET + "?"]
        write_registry(entries)
        compare(entries, c * length)


def test_question_marks_in_references():
    for _ in range(200):
        number = "".join(rng.choices(ALPHABET, k=rng.randint(6, 9)))
        reference = obscure(rng.choice([number, in_look_alikes(number)]), rng.randrange(3))
        entries = [(obscure(number, rng.randrange(3)), reference)]
        write_registry(entries)
        compare(entries, number)


def test_descriptions():
    """Adds, describes and retires the bicycles of one batch, and looks after each change."""
    for _ in range(20):
        stem = draw_number()
        numbers = [stem + end for end in ["00", "0O", "8O", "XY"]] + [draw_number()]
        texts = ["red", "Red", "blue tandem"] + [draw_reference(number) for number in numbers]
        entries, descriptions = [(numbers[0], f"see {stem}"), (numbers[1], "#")], {}
        write_registry(entries)
        for _ in range(40):
            entry = rng.choice([rng.choice(entries), (rng.choice(numbers), rng.choice("#*"))])
            arguments = [entry[0], f"--case={entry[1]}"]
            if entry in entries[1:] and rng.randrange(4) == 0:
                assert run("registry", "retire", *arguments) == (0, "retired\n", "")
                entries.remove(entry)
                descriptions.pop(entry, None)
            elif entry in entries or not is_telling(entries[0][1], [entry]):
                entries = list(dict.fromkeys(entries + [entry]))
                warning = ""
                if rng.randrange(4):
                    descriptions[entry] = rng.choice(texts)
                    arguments.append(f"--description= {descriptions[entry]} ")
                    warning = REWORD if gives_away(descriptions[entry], entry[1], entries) else ""
                if is_plain(entry[0]):
                    assert run("registry", "add", *arguments) == (0, "registered\n", warning)
                else:
                    assert run("registry", "add", *arguments) == (2, "", NOT_PLAIN)
                    write_registry(entries, descriptions)  # An older registry may hold it.
            with open("data/registry.json") as file:
                assert json.load(file) == as_saved(entries, descriptions)
            for typed in [stem + "??", entry[0], misread(entry[0])]:
                compare(entries, typed, descriptions)


def test_descriptions_made_of_numbers():
    """A batch ties, and its descriptions are made of numbers in its own case and in others."""
    for _ in range(300):
        others = [draw_number() for _ in range(rng.randint(1, 6))]
        batch = [("GX4017" + end, rng.choice("##*")) for end in rng.sample(ALPHABET, 6)]
        entries = batch + [(number, rng.choice("##*+")) for number in others]
        descriptions = {entry: draw_reference(rng.choice(others)) for entry in batch}
        write_registry(entries, descriptions)
        for typed in ["GX4017?", batch[0][0]]:
            compare(entries, typed, descriptions)


def many_entries():
    return [(f"WTU{at:06}C", f"MET/{at // 1000}/X/{at % 1000}") for at in range(100_000)]


def test_large_registry():
    write_registry(many_entries())
    assert run("check", "WTUO99999C") == (0, "strong\ncase: MET/99/X/999\n", "")
    assert run("registry", "add", "GX7712", "--case", "KENT/5") == (0, "registered\n", "")
    assert run("check", "gx 7712") == (0, "exact\ncase: KENT/5\n", "")
    assert run("registry", "retire", "GX7712", "--case", "KENT/5") == (0, "retired\n", "")
    assert run("check", "gx 7712") == (0, "none\n", "")
    pasted = [number for number, _ in many_entries()[:10_000]]
    assert run("check", "\n".join(pasted)) == (2, "", TOO_LONG)
    assert run("check", "\n".join(pasted[:4])) == (0, "none\n", "")


def test_number_in_many_cases():
    cases = [f"KENT/{at}" for at in range(5000)]
    write_registry(many_entries() + [("UNKNOWN", case) for case in cases])
    assert run("check", "unknown") == (0, "exact\n" + "".join(f"case: {c}\n" for c in cases), "")


def test_whole_batch_fits():
    ends = itertools.cycle(itertools.product(ALPHABET, repeat=2))
    cases = [f"KENT/{at:b}".replace("0", "x") for at in range(100_000)]
    write_registry(many_entries() + [("GX4017" + "".join(next(ends)), case) for case in cases])
    lines = "".join(f"case: {case}\n" for case in cases)
    assert run("check", "GX4017??") == (0, "strong\n" + lines + WARNING, "")


def test_whole_batch_is_described():
    """Each description differs, in one case or in many, and every other one holds a number."""
    others = many_entries()
    numbers = ["GX4017" + chr(0x4E00 + at // 400) + chr(0x4E00 + at % 400) for at in range(100_000)]
    marks = [f"{at:b}".replace("0", "x") for at in range(100_000)]
    texts = [f"with {others[at][0]}" if at % 2 else f"red {mark}" for at, mark in enumerate(marks)]
    lines = ["" if at % 2 else f"bicycle: {text}\n" for at, text in enumerate(texts)]
    own_cases = [f"KENT/{mark}" for mark in marks]
    for cases, expected in [
        (["KENT/1"] * len(numbers), "case: KENT/1\n" + "".join(lines) + WITHHELD),
        (own_cases, "".join(f"case: {c}\n{line or WITHHELD}" for c, line in zip(own_cases, lines))),
    ]:
        batch = list(zip(numbers, cases))
        write_registry(others + batch, dict(zip(batch, texts)))
        assert run("check", "GX4017??") == (0, "strong\n" + expected + WARNING, "")


def test_large_case_is_described():
    """A batch that ties shares one case with 100,000 others, whose numbers it shows in disguise."""
    others = [(number, "KENT/1") for number, _ in many_entries()]
    batch = [(f"GX4017{chr(0x4E00 + at)}", "KENT/1") for at in range(20_000)]
    look_alikes = str.maketrans("TU01245678", "7VOIZASGTB")
    disguised = [n.translate(look_alikes) for n, _ in others if not set(n) & set("39")]
    # Without its last character, a look-alike gives nothing away.
    texts = [text if at % 2 else text[:-1] for at, text in enumerate(disguised[: len(batch)])]
    write_registry(others + batch, dict(zip(batch, texts)))
    lines = "".join(f"bicycle: {text}\n" for text in texts[::2])
    assert run("check", "GX4017?") == (0, "strong\ncase: KENT/1\n" + lines + WITHHELD + WARNING, "")


def test_long_description_in_large_case():
    write_registry([(number, "KENT/1") for number, _ in many_entries()])
    text = "red Trek hybrid, " * 7000 + "bent rack"
    added = run("registry", "add", "GX7712", "--case=KENT/1", f"--description={text}")
    assert added == (0, "registered\n", "")
    assert run("check", "GX7712") == (0, f"exact\ncase: KENT/1\nbicycle: {text}\n", "")


def test_every_kind_of_tie():
    """Half of the registry ties, so that work for each pair of entries can't finish in time."""
    typed = "0" * 20
    misreadings = [
        "".join(dict(zip(places, chars)).get(at, "0") for at in range(len(typed)))
        for places in itertools.combinations(range(len(typed)), 3)
        for chars in itertools.product("ODQ8", repeat=3)
    ]
    others = many_entries()
    for strength, numbers in [("exact", [typed]), ("strong", misreadings)]:
        for cases, notice in [
            ([f"KENT/{at:b}".replace("0", "x") for at in range(100_000)], None),
            (["KENT/1"], None),
            ([f"with {number}" for number, _ in others], "a case reference is withheld"),
            ([f"with {number[2:]}" for number, _ in others], "a case reference is withheld"),
        ]:
            ties = itertools.islice(zip(itertools.cycle(numbers), itertools.cycle(cases)), 100_000)
            write_registry(others + list(ties))
            lines = [f"{notice}; ask a coordinator"] if notice else [f"case: {c}" for c in cases]
            assert run("check", typed) == (0, "\n".join([strength, *lines, ""]), "")


os.environ["FRAMECHECK_DATA"] = "data"
test_every_pair_of_characters()
test_misread_numbers()
test_unreadable_characters()
test_marks()
test_long_numbers()
test_references_made_of_numbers()
test_spellings_of_a_case()
test_every_pair_in_a_reference()
test_question_marks_in_references()
test_descriptions()
test_descriptions_made_of_numbers()
test_large_registry()
test_whole_batch_fits()
test_whole_batch_is_described()
test_large_case_is_described()
test_long_description_in_large_case()
test_every_kind_of_tie()
test_number_in_many_cases()
