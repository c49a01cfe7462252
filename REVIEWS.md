# Reviews

## 2027-01-07, of 0cf2c24
**No bug found.** Some known gaps can hurt a user, and are listed below for the owner.

Tried, on the built program:
- descriptions in other scripts, with emoji, control codes and broken bytes, and of 120,000 characters
- mistakes in the command line, and whether an error repeats a number
- ties, `?` with descriptions, a saved `?`, and an entry that's in the file twice
- 27 hand-written registries: cut short, doubled, with repeated or unknown keys, and not in UTF-8
- a linked folder, which works, and a registry.json that links out of its folder, which gives exit 3
- 120 `add`s at once, 120 killed part way, a save that fails, and output that's closed or full. No
  entry was lost.
- a million described entries, where each command took about two seconds or less

### Gaps for the owner to decide, worst first
Each was seen, and README.md or NOTES.md allows it. `add` is short for `registry add`.

1. **Someone who can run `check` can list a whole series of numbers.** With 20 entries of the form
   WTU, six digits, C, a script asked `WTU0000??C` to `WTU9999??C`, and then tried the last two
   digits of each strong match. It had all 20 after 20,300 queries, in 22 seconds, with no close
   guess. It kept to the limits on `?`, so those don't stop the trawling that rule 11 in NOTES.md
   forbids. Should queries be rationed?
2. **A description can show the number of another bicycle from the same theft,** though SPEC.md says
   that no part of one is shown. A reference with the same text would be refused. This is NOTES.md's
   second open question.
   - With WTU777000K in MET-41, `add WTU108552C --case MET-41 --description "red Trek, taken with
     frame ending 777000K"`. `check WTU108552C` prints that, which is all but the maker's prefix.
   - With 48213 in the case, "blue, taken with frame 48213" prints the whole number.
   - With GX40917 and GX40517 in one case, and the second described as "red racer, taken with
     40917", `check "GX40?17"` prints that, and so shows what is under the `?`.
3. **An ordinary description can vanish, and nobody is told.** This is NOTES.md's first open
   question.
   - `add GX51700C --case KENT-7 --description "red Trek, 700c wheels"` says `registered`, and
     `check` never shows it. Nor does it show "red Trek hybrid" for TREK520913.
   - Add GX51790C to that case as "blue tandem". `check "GX517?0C"` then describes only the tandem,
     so a volunteer who's holding the stolen Trek tells the police that it doesn't fit.
   - Checking after `add`, as README.md advises, isn't enough. "red Raleigh, year unknown" is shown
     until someone registers the number `UNKNOWN` in another case, and then it's gone.
4. **A stolen bicycle comes out as `none`, with no warning, if it's typed in an unexpected way.** For
   WTU108552C, these all give `none` and exit 0: `ＷＴＵ108552C`, `WTU.108.552.C`, and the mistaken
   option in `check --number=WTU108552C`, which is read as a number. With wide question marks,
   `WTU108？5？C` gives `weak`. Should `check` refuse these?
5. **A disguised number is shown.** "red Trek, frame ＷＴＵ１０８５５２Ｃ" is printed for WTU108552C,
   and the reference `see SN55O1` is accepted and printed while SN5501 is registered.
6. **One blank description stops every command.** No command removes just a description, so a
   coordinator may edit it to `""` in the file. Then `check` exits with 3 for every number, and so do
   `add` and `retire`. The message doesn't say which entry to mend.
7. **An old entry with a `?` can hide a whole one.** With GX40?17799 saved in KENT-7 and GX40517799
   in MET-41, `check "GX40?17799"` says `exact` and names only KENT-7.

### What the proofs permit
In a scratch copy, all 120 claims were still proved with these three faults planted together: a
damaged file is read as an empty registry, `add` saves nothing when it's given a description, and
`check` and `add` refuse every printable number. The committed program has none of them, but only
tests guard against them.
