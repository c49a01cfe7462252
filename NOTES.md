# Notes

## Open questions about the spec
- **Adding a number can get an older description withheld,** as GX51700C does to "700c wheels" on
  another bicycle in its case. `check` then says so, but `add` warns only of the description that
  it's given. Should it warn of the others too?
- **A frame that's stamped in another alphabet can't be registered,** since its number isn't plain.
  Is there a way that coordinators and volunteers should all spell such a number?

## Rules that must always hold
1. A query never shows me a registered number or a part of one, even when it fails. For a case
   reference or a description, a part is what README.md says gives a number away. So none that's
   shown holds eight characters in a row of any registered number, or four of any number in its
   case, or the whole of a number in its case, of six characters or more, in likely misreadings.
2. Two numbers are at distance zero exactly when they differ only in case, spaces and dashes, and
   the distance is the same in both directions.
3. A likely misreading never costs more than an ordinary substitution.
4. The strength depends only on the smallest distance, and a smaller one is never weaker.
5. If I read a stolen bicycle's number correctly, or with up to three places that are a likely
   misreading or a `?`, I get a case reference, or am told that it's withheld. That's so long as I
   keep to the limits on `?` and on length, and a saved `?` counts as such a place too. I never get
   one for a number that differs in any other way.
6. I'm never told "none" because the registry couldn't be read.
7. An entry stays in the registry until a coordinator retires that very entry, whatever crashes and
   whoever else is working. After that it matches nothing.
8. A reference that gives no number away is accepted, and is shown as it was saved. But a bicycle
   never gets a new entry under a reference that differs from one of its own only in case, spaces
   and dashes.
9. Where no saved number has a `?`: if I type a stolen bicycle's number correctly but for one or two
   `?`, within the limits, the answer is strong, never exact, and I get its case or am told that one
   is withheld.
10. No answer or error shows what is under a `?`. Whether I'm told that too little is readable
    depends only on what I typed, and whether I get the warning only on that and the strength.
11. `check` takes two `?` at most, and then only with six other characters or more. `add` takes
    none.
12. Descriptions never change the strength that I'm told, or which cases are named.
13. I see a description only for a nearest entry, under its own case, so never in a weak or none
    answer, or for a withheld case.
14. If a named case has a nearest entry whose description I don't see, I'm told so under that case.
15. I'm never told "weak" or "none" for a number that isn't plain, and `add` takes no such number.
16. `check` and `add` refuse a number of more than 40 characters, not counting spaces and dashes,
    without reading the registry.

## Other rules
- An exact match gives the case, as a strong one does.
- The permissions of the registry's file decide who is a coordinator. Queries aren't rationed, so
  someone with many tries can work out numbers from the strengths, even within the limits on `?`.
- The costs, and the limits of strong and weak, are those in README.md. Strong is for likely
  misreadings and `?` alone, because bicycles from one batch differ by a digit.
- Wide forms, other alphabets and accents aren't plain. Case goes letter by letter, in no particular
  language, so `ß` isn't `SS`, and `ı` is read as a plain `I` while `İ` isn't.
- `check` needs the registry before it can refuse a number as not plain, so a missing or damaged one
  is reported instead.
- A frame number needs a character that isn't a space or a dash. Case, spaces and dashes are
  Unicode's, and an invisible character, such as a mark of direction, is a space. Other marks, such
  as `/` and `.`, count as characters, and aren't plain.
- `check` and `add` refuse a number with anything else that can't be printed, such as a control code
  or a byte that isn't UTF-8. `retire` accepts it, in case the file has one.
- A number that breaks a rule on `?` gets that rule's error, whatever else is wrong with it, with
  the case reference or with the registry. After that come unprintable, too long and not plain.
- An entry is a number and a case reference together. A number may be in several cases, and a case
  may have several numbers. `retire` needs both, and a near miss retires nothing. A command takes
  one entry, so a second `--case` is refused.
- A case reference is one printable line, with something visible in it. It's trimmed, and but for
  rule 8 it's compared exactly. So another bicycle may be added under `met-41`, and isn't in MET-41.
- A new entry that's there under another spelling gets that refusal, even if its reference would
  give a number away. The refusal doesn't name the other spelling, which may be withheld.
- A description is one printable line too, with something visible in it, trimmed and compared
  exactly. A registry with a saved one that isn't is damaged. A command takes one description at
  most, and `retire` takes none. A mistake in the number or the reference is reported first.
- Adding an entry that's already there succeeds, unless its number is refused. It keeps its place,
  and nothing changes but its description, if one is given. Retiring one that isn't there is
  refused. A retired entry is erased, with its description.
- If several entries are equally near, each of their cases is named once, oldest entry first.
- Under each case come the descriptions of its nearest entries, oldest entry first and each text
  once. One that gives a number away is left out, and never gets an entry refused.
- `add` warns when the description that it's given gives a number away, even if it was saved before.
  It doesn't when only the case's reference is withheld, since rewording wouldn't help.
- In the comparison by letters and digits alone, a number's length is counted that way too, so
  `IZ/8AS` gives 12/345 away and `IZ8AS` doesn't.
- A reference or a description that gives no number away is shown after a `?` too, even if the few
  characters that it shares with the number include the hidden one, as with `MET-917` for a typed
  `GX40?17`.
- An entry whose reference is withheld still matches, and can be retired.
- A change stays saved even if its confirmation can't be printed.
- Only `add` starts a registry. No command overwrites a damaged one.
- `check` never repeats the number that was typed, in an answer or in an error.
