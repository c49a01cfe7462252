# Reviews

## 2027-01-07, of 0cf2c24
**No bug found.** Some known gaps can hurt a user, and are listed below for the owner.

Tried, on the built program:
- descriptions in other scripts, with emoji, control codes and broken bytes, and of 120,000 characters
- mistakes in the command line, and whether an error repeats a number
- ties, `?` with descriptions, a saved `?`, and an entry that's in the file twice
- 27 hand-written registries: cut short, doubled, with repeated or unknown keys, and not in UTF-8
- a linked folder, which works, and a registry.json that links out of its folder, which gives exit 3
- 120 `add`s at once, 120 killed part way, a save that fails, and output that's closed or full. No
  entry was lost.
- a million described entries, where each command took about two seconds or less

### Gaps for the owner to decide, worst first
Each was seen, and README.md or NOTES.md allows it. `add` is short for `registry add`.

1. **Someone who can run `check` can list a whole series of numbers.** With 20 entries of the form
   WTU, six digits, C, a script asked `WTU0000??C` to `WTU9999??C`, and then tried the last two
   digits of each strong match. It had all 20 after 20,300 queries, in 22 seconds, with no close
   guess. It kept to the limits on `?`, so those don't stop the trawling that rule 11 in NOTES.md
   forbids. Should queries be rationed?
2. **A description can show the number of another bicycle from the same theft,** though SPEC.md says
   that no part of one is shown. A reference with the same text would be refused. This is NOTES.md's
   second open question.
   - With WTU777000K in MET-41, `add WTU108552C --case MET-41 --description "red Trek, taken with
     frame ending 777000K"`. `check WTU108552C` prints that, which is all but the maker's prefix.
   - With 48213 in the case, "blue, taken with frame 48213" prints the whole number.
   - With GX40917 and GX40517 in one case, and the second described as "red racer, taken with
     40917", `check "GX40?17"` prints that, and so shows what is under the `?`.
3. **An ordinary description can vanish, and nobody is told.** This is NOTES.md's first open
   question.
   - `add GX51700C --case KENT-7 --description "red Trek, 700c wheels"` says `registered`, and
     `check` never shows it. Nor does it show "red Trek hybrid" for TREK520913.
   - Add GX51790C to that case as "blue tandem". `check "GX517?0C"` then describes only the tandem,
     so a volunteer who's holding the stolen Trek tells the police that it doesn't fit.
   - Checking after `add`, as README.md advises, isn't enough. "red Raleigh, year unknown" is shown
     until someone registers the number `UNKNOWN` in another case, and then it's gone.
4. **A stolen bicycle comes out as `none`, with no warning, if it's typed in an unexpected way.** For
   WTU108552C, these all give `none` and exit 0: `ＷＴＵ108552C`, `WTU.108.552.C`, and the mistaken
   option in `check --number=WTU108552C`, which is read as a number. With wide question marks,
   `WTU108？5？C` gives `weak`. Should `check` refuse these?
5. **A disguised number is shown.** "red Trek, frame ＷＴＵ１０８５５２Ｃ" is printed for WTU108552C,
   and the reference `see SN55O1` is accepted and printed while SN5501 is registered.
6. **One blank description stops every command.** No command removes just a description, so a
   coordinator may edit it to `""` in the file. Then `check` exits with 3 for every number, and so do
   `add` and `retire`. The message doesn't say which entry to mend.
7. **An old entry with a `?` can hide a whole one.** With GX40?17799 saved in KENT-7 and GX40517799
   in MET-41, `check "GX40?17799"` says `exact` and names only KENT-7.

### What the proofs permit
In a scratch copy, all 120 claims were still proved with these three faults planted together: a
damaged file is read as an empty registry, `add` saves nothing when it's given a description, and
`check` and `add` refuse every printable number. The committed program has none of them, but only
tests guard against them.

## 2027-01-07, a second look, of 6500482
**No bug found.** The code is the same as above, and those seven gaps stand. Five more are below.

Tried, on the built program, where the first review didn't look:
- 3,600 random commands with no descriptions, against a build from before the ticket. Output, exit
  codes and saved files were identical, and at a million entries it's about as fast. The old build
  refuses a file with descriptions, and so doesn't erase them.
- 1,600 queries during 720 simultaneous changes. Every answer was right, and no change failed.
- a save interrupted by a signal. Its hidden partial copy goes at the next save.
- that a save keeps the file's mode and owner, links within the folder or to nothing, and odd values
  of FRAMECHECK_DATA. Coordinators with separate accounts weren't tried.
- options with no value, values that begin with a dash, and JSON with a byte-order mark, nulls, half
  a surrogate pair or a million brackets
- README.md's steps for replacing a reference, text pasted from a report, and very long arguments

### More gaps for the owner to decide, worst first
Each was seen, and no rule forbids it.

8. **`add` accepts a number that no volunteer will match.** This is gap 4 on the coordinator's side,
   where it lasts. Each of these says `registered`, and the stamped number then gets no case:
   - `S/N WTU108552C`, `WTU108552C, GX40917` and `ＷＴＵ108552C` give `none` for WTU108552C. So does
     `АВС108552` in Cyrillic for ABC108552, though the two look the same.
   - `WTU108552C.` gives `weak`. So do `WTU108？52C` and `WTU108*52C`, which aren't whole numbers.

   Should `add` give a warning for such characters?
9. **Following README.md to replace a reference can lose data.**
   - Add WTU108552C to "CAD 120270107" as "red Trek hybrid". Adding 202701 is then refused with
     "replace it first". Add the Trek under a new name and retire the old entry, as README.md says,
     and its description is gone. The steps don't say to give it again, and for a withheld case
     `check` can't show what it was.
   - Save two bicycles by hand under "WTU108552C and GX40517799". Retire the first and "add it again
     at once", and `add` is still refused. It gives `none` until the second is retired too.
10. **One case under two spellings keeps a recovered bicycle stolen.** Add WTU108552C to MET-41, and
    then correct its description with `--case met-41`, or with a zero-width space pasted after
    MET-41. That says `registered`, just as a correction does, but makes a second entry. Retiring it
    from MET-41 says `retired`, and `check` still says `exact`, under what looks like the same case.
    A reference pasted with a non-breaking hyphen likewise can't be retired by typing it.
11. **One likely misreading can name only the wrong owner.** With WTU108552C in MET-41 and
    WTU108562C in KENT-7 as "blue tandem", a volunteer who holds the first and reads its 5 as 6 gets
    `exact`, KENT-7 and the tandem. The description doesn't fit, and nothing hints at MET-41. Should
    the other cases within a strong match be named too?
12. **A list that's given as one number gets `none`, and a long one takes minutes.** With 100,000
    entries, `check "$(cat list)"` took 9 seconds for 100 numbers on separate lines, and 94 for
    1,000. It said `none` with exit 0, though every one was stolen. An `add` with a reference of
    100,000 characters took 163 seconds. These aren't counted as bugs, since no frame number or
    reference is near that long. Should there be a limit on length?

A quibble: a description of just U+2800, the blank Braille cell, passes as visible, and gives a
`bicycle:` line that looks empty.
