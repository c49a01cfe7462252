# Notes

## Rules that must always hold
1. A query never shows me a registered number or a part of one, even when it fails. For a case
   reference or a description, a part is what README.md says gives a number away. Otherwise what is
   under a `?` stays hidden too: whether I'm told that too little is readable depends only on what I
   typed, and whether I get the warning only on that and the strength.
2. Two numbers are at distance zero exactly when they differ only in case, spaces and dashes, and
   the distance is the same in both directions.
3. A likely misreading never costs more than an ordinary substitution.
4. The strength depends only on the smallest distance, and a smaller one is never weaker.
5. If I read a stolen bicycle's number correctly, or with up to three places that are a likely
   misreading or a `?`, typed or saved, and keep to rule 6, I get a case reference or am told that
   one is withheld. I never get one for a number that differs in any other way. If my only faults
   are one or two `?`, and no saved number has one, the answer is strong, never exact, and I get
   that very bicycle's case or am told that one is withheld.
6. `check` takes two `?` at most, and then only with six other characters or more. `add` takes none,
   and no number that isn't plain. Neither takes more than 40 characters, not counting spaces and
   dashes. These are refused without reading the registry.
7. I'm never told "weak" or "none" because the registry couldn't be read, or for a number that isn't
   plain.
8. An entry stays in the registry until a coordinator retires that very entry, whatever crashes and
   whoever else is working. After that it matches nothing.
9. A reference that gives no number away is accepted, and is shown as it was saved. But a bicycle
   never gets a new entry under a reference that differs from one of its own only in case, spaces
   and dashes.
10. I see a description only for a nearest entry, under its own case when that's named, and if a
    named case has one that I don't see, I'm told so there. Descriptions never change the strength,
    or which cases are named.

## Other rules
Numbers:
- A frame number needs a character that isn't a space or a dash. Case, spaces and dashes are
  Unicode's. Case goes letter by letter, in no particular language, so `ß` isn't `SS`, and `ı` is
  read as a plain `I` while `İ` isn't.
- `check` and `add` refuse a number with a character that can't be printed, such as a control code
  or a byte that isn't UTF-8. `retire` accepts it, in case the file has one.
- `check` never repeats the number that was typed, in an answer or in an error.

Entries:
- A number may be in several cases, and a case may have several numbers. `retire` needs both, and a
  near miss retires nothing.
- A case reference, like a description, is one printable line with something visible in it. Both are
  trimmed and compared exactly, so another bicycle may be added under `met-41`, and isn't in MET-41.
- A second `--case` or `--description` is refused, and `retire` takes no description.
- A change stays saved even if its confirmation can't be printed.
- Only `add` starts a registry.

Giving a number away:
- In the comparison by letters and digits alone, a number's length is counted that way too, so
  `IZ/8AS` gives 12/345 away and `IZ8AS` doesn't.
- `add` warns of a description that it's given even if that was saved before. It doesn't when only
  the case's reference is withheld, since rewording wouldn't help.

Which error is reported:
- A mistake in the number comes first, then one in the reference, the description and the registry.
  For a number, the rules on `?` come first, and then unprintable, too long and not plain.
- `check` needs the registry before it can refuse a number as not plain, so a missing or damaged one
  is reported instead.
- A new entry that's there under another spelling gets that refusal, even if its reference would
  give a number away. The refusal doesn't name the other spelling, which may be withheld.
