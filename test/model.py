"""A slow, plain model of README.md, which shares nothing with the program."""
import functools

LOOK_ALIKES = "0O 0D 0Q 08 1I 1L 17 2Z 38 4A 5S 56 6G 68 7T 8B CG EF IL MN OD OQ PR UV".split()
ALPHABET = "0123456789ABCDEFGHIJKLMNOPQRSTUVWXYZ"
WARNING = "part of the number was unreadable; tell the police contact\n"
CASE_WITHHELD = "a case reference is withheld; ask a coordinator\n"
DESCRIPTION_WITHHELD = "a description is withheld; ask a coordinator\n"
REWORD = "that description would give a frame number away, so it's withheld; reword it\n"
TOO_LITTLE = "framecheck: too little of that number is readable; clean it and read it again\n"
TOO_LONG = "framecheck: that's too long for a frame number; give one number at a time\n"
NOT_PLAIN = "framecheck: use plain letters and digits in a frame number, and leave out other marks\n"
RESPELLED = "framecheck: that bicycle is already in that case, under another spelling of its reference"


def look_alike(a, b):
    return a + b in LOOK_ALIKES or b + a in LOOK_ALIKES


@functools.cache
def distance(a, b):
    if not a or not b:
        return 4 * len(a + b)
    cost = 0 if a[0] == b[0] else 1 if look_alike(a[0], b[0]) or "?" in (a[0], b[0]) else 4
    return min(distance(a[1:], b[1:]) + cost, distance(a[1:], b) + 4, distance(a, b[1:]) + 4)


def normal(text):
    return text.upper().replace(" ", "").replace("-", "")


def is_plain(number):
    return set(normal(number)) <= set(ALPHABET + "?")


def runs(text, length):
    return [text[at : at + length] for at in range(len(text) - length + 1)]


def resembles(run, number):
    return all(a == b or look_alike(a, b) for a, b in zip(run, number))


def shows(text, number, is_own):
    if is_own:
        if len(number) >= 6 and any(resembles(run, number) for run in runs(text, len(number))):
            return True
        parts = runs(number, 4) or [number]
    else:
        parts = [number] if len(number) in (6, 7) else runs(number, 8)
    return any(part and part in text for part in parts)


def gives_away(text, own_case, entries):
    readings = [normal, lambda text: "".join(filter(str.isalnum, normal(text)))]
    return any(
        shows(read(text), read(number), case == own_case)
        for number, case in entries
        for read in readings
    )


def is_telling(reference, entries):
    return gives_away(reference, reference, entries)


def bicycle_lines(case, nearest, entries, descriptions):
    texts = [descriptions[entry] for entry in nearest if entry[1] == case and entry in descriptions]
    shown = [text for text in texts if not gives_away(text, case, entries)]
    notice = DESCRIPTION_WITHHELD if shown != texts else ""
    return "".join(f"bicycle: {text}\n" for text in dict.fromkeys(shown)) + notice


def expected_answer(entries, typed, descriptions):
    typed = normal(typed)
    smallest = min(distance(number, typed) for number, _ in entries)
    if smallest > 3:
        return "weak\n" if smallest <= 8 else "none\n"
    nearest = [(number, case) for number, case in entries if distance(number, typed) == smallest]
    cases = dict.fromkeys(case for _, case in nearest)
    shown = [
        f"case: {case}\n" + bicycle_lines(case, nearest, entries, descriptions)
        for case in cases
        if not is_telling(case, entries)
    ]
    notice = CASE_WITHHELD if len(shown) < len(cases) else ""
    warning = WARNING if "?" in typed else ""
    return ("strong\n" if smallest else "exact\n") + "".join(shown) + notice + warning


def refusal_to_check(typed):
    """The error for a number that isn't looked up, or None."""
    if "?" in typed and (typed.count("?") > 2 or len(normal(typed).replace("?", "")) < 6):
        return TOO_LITTLE
    return TOO_LONG if len(normal(typed)) > 40 else None


def expected_check(entries, typed, descriptions):
    """The exit code, the output and the error."""
    if refusal := refusal_to_check(typed):
        return 2, "", refusal
    answer = expected_answer(entries, typed, descriptions)
    if answer in ("weak\n", "none\n") and not is_plain(typed):
        return 2, "", NOT_PLAIN
    return 0, answer, ""


def refusal_to_add(entries, added):
    """The last clause of the error for an entry with a plain number, or "" if it's accepted."""
    if added in entries:
        return ""
    if (added[0], normal(added[1])) in [(number, normal(case)) for number, case in entries]:
        return RESPELLED
    if is_telling(added[1], entries + [added]):
        return "choose another"
    return "replace it first" if any(is_telling(case, [added]) for _, case in entries) else ""
