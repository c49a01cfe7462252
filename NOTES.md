# Notes

## Open questions about the spec
1. **Does an exact match give the case reference?** The spec names only strong matches. An exact
   match gives it too, since that's when a volunteer most needs it.
2. **What counts as "any part" of a number?** Nearly every case reference shares a digit with some
   number, so this can't mean one character. Here a reference *gives a number away* if it holds four
   characters in a row of its own entry's number (all of it, if it's shorter), or eight in a row of
   any other (all of it, if it has six or seven). So does all of its own number, of six characters or
   more, in likely misreadings. Less than that happens by chance. They
   are compared without case, spaces and dashes, and then again by their letters and digits alone,
   so `WTU/108/552` gives WTU108552C away. A reference in wide forms is still shown.
3. **Who may read the registry, and who is a coordinator?** The spec has no accounts, so that's left
   to the permissions of the registry's file. Whoever can read that file has the list. Queries aren't
   rationed either, so someone with a close guess and many tries can work out a number from the
   strengths. Knowing only that it was WTU, six digits and C, a script found one in 1,095 tries.
4. **Where do strong and weak end?** The spec gives no costs. Strong is kept for likely misreadings
   alone, because bicycles from one batch differ by a digit, and a strong match brings in the police.
5. **Should other ways of typing a character match?** The spec ignores only case, spaces and dashes,
   so these count as wrong characters, and a stolen bicycle is then weak or none: wide `Ｗ１` for
   `W1`, Cyrillic `В` for `B`, and an accent that's typed apart from its letter. Case goes letter by
   letter, in no particular language, so `ß` isn't `SS`, and Turkish `ı` is read as `I` while `İ`
   isn't. That matters if volunteers use such keyboards.

## Rules that must always hold
1. A query never shows me a registered number or a part of one, even when it fails.
2. Two numbers are at distance zero exactly when they differ only in case, spaces and dashes, and
   the distance is the same in both directions.
3. A likely misreading never costs more than an ordinary substitution.
4. The strength depends only on the smallest distance, and a smaller one is never weaker.
5. If I read a stolen bicycle's number correctly, or with a few likely misreadings, I get a case
   reference. I never get one for a number that differs in any other way.
6. I'm never told "none" because the registry couldn't be read.
7. An entry stays in the registry until a coordinator retires that very entry, whatever crashes and
   whoever else is working. After that it matches nothing.

## Other rules
- A frame number needs a character that isn't a space or a dash. Case, spaces and dashes are
  Unicode's, and an invisible character, such as a mark of direction, is a space. Other marks, such
  as `/` and `.`, count as characters.
- `check` and `add` refuse a number with anything else that can't be printed, such as a control code
  or a byte that isn't UTF-8. `retire` accepts it, in case the file has one.
- An entry is a number and a case reference together. A number may be in several cases, and a case
  may have several numbers. `retire` needs both, and a near miss retires nothing. A command takes
  one entry, so a second `--case` is refused.
- A case reference is one printable line, with something visible in it. It's trimmed, and otherwise
  compared exactly.
- Adding an entry that's already there succeeds and changes nothing. Retiring one that isn't there
  is refused. A retired entry is erased.
- If several entries are equally near, each of their cases is named once, oldest entry first.
- `add` refuses a reference that gives a number away, and a number that another entry's reference
  gives away. To register that number, first add the other entry under a new reference, and retire
  its old one.
- If such a reference is in the file all the same, `check` still gives the strength, and says that
  a reference is withheld.
- A change stays saved even if its confirmation can't be printed.
- Only `add` starts a registry. No command overwrites a damaged one.
- `check` never repeats the number that was typed, in an answer or in an error.
