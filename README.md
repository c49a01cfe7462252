# framecheck

framecheck compares a bicycle's frame number with a hidden registry of stolen ones, and allows for
characters that were misread through grime or paint. A volunteer learns how strong the match is,
which case to call about and what the stolen bicycle looks like, but never the registered number.

Build it with `stet build -o tmp/framecheck`, and put that file on your PATH. Then try this in an
empty folder, where a coordinator registers a bicycle and a volunteer checks three readings.

    $ framecheck registry add "WTU 108-552C" --case MET-41 --description "red Trek hybrid"
    started a new registry in data/registry.json
    registered
    $ framecheck check wtu1o8552c
    strong
    case: MET-41
    bicycle: red Trek hybrid
    $ framecheck check WTU108553C
    weak
    $ framecheck check "WTU108?52C"
    strong
    case: MET-41
    bicycle: red Trek hybrid
    part of the number was unreadable; tell the police contact
    $ framecheck registry retire WTU108552C --case MET-41
    retired

The exit code is 0 for any answer, 1 for a change that's refused, 2 for a mistake in the command
line, such as a number that isn't allowed, and 3 if the registry or the output can't be read or
written.

## For volunteers
### What the answer means
The nearest entry decides the strength. Case, spaces, dashes and invisible characters are ignored. A
likely misreading costs 1, and so does a `?` in place of a character. Any other wrong character
costs 4, and so does a missing or an extra one, even a `?`.

| Distance | Strength | What to do |
|-|-|-|
| 0 | exact | Call the police contact about the case that's named. |
| 1 to 3 | strong | Do the same. |
| 4 to 8 | weak | No case is named, so clean the number and read it again. |
| 9 or more | none | No registered number is close. |

The likely misreadings, in either direction, are 0/O, 0/D, 0/Q, 0/8, 1/I, 1/L, 1/7, 2/Z, 3/8, 4/A,
5/S, 5/6, 6/G, 6/8, 7/T, 8/B, C/G, E/F, I/L, M/N, O/D, O/Q, P/R and U/V.

A strong match can be an innocent bicycle from the same batch. **Only the nearest entries' cases are
named,** so a misreading can also name another stolen bicycle's case instead. Tell the police
contact if the bicycle doesn't fit a `bicycle:` line. If a case reference or a description is
withheld, ask a coordinator, since it may be your bicycle's.

### What to type
- **Use only A to Z and 0 to 9.** A number with a dot, a slash, an accent, a wide `Ｗ` or a Cyrillic
  `В` isn't *plain*, and `check` refuses it in place of saying weak or none.
- **Type `?` for a character that you can't read,** and put the number in quotes, as you would for
  spaces. You may use two at most, and then need six other characters or more. Such a match is less
  certain, so a strong or exact answer ends with the warning shown above.
- **Give one number, and nothing else.** More than 40 characters are refused, not counting spaces
  and dashes. A shorter list, or a number with a label such as `SN`, is read as one number, so a
  stolen bicycle may come out as weak or none.

## For coordinators
The registry is registry.json, in the folder that FRAMECHECK_DATA names, or else in ./data. **It's
plain text, so whoever can read it has the list,** and its permissions decide who is a coordinator.
A new one is private to its owner. Let volunteers run only `framecheck check` as that owner, and
don't hand them a copy. Queries aren't rationed, so someone with many tries can work out numbers.

### Adding and retiring
An entry is a number and a case reference together. `add` takes a plain number of up to 40
characters, with no `?`. So a number in another alphabet can't be registered.

A description is optional, and is one line of printable text. To replace it, add the entry again
with a new one. It stays if you give none, and retiring the entry erases it.

`add` refuses a bicycle that's already under a reference that differs only in case, spaces and
dashes, such as MET-41 for `met 41`. `check` shows the saved spelling. To change it, retire the
entry and add it again.

### Keeping numbers out of references and descriptions
Volunteers see both texts. Either one gives a number away if it holds any of these:
- four characters in a row of a number in its own case, or all of a shorter one
- all of a number in its own case, of six characters or more, in look-alikes, such as `5N55O1` for
  SN5501. Each character is itself or a likely misreading, so D stands for 0 but not for 8.
- eight characters in a row of another case's number, or all of one that has six or seven

They're compared without case, spaces and dashes, and then by letters and digits alone. Here a `?`
is a mark, and no look-alike of anything.

If a reference gives a number away, `add` refuses whichever entry comes second. If it's in the file
all the same, `check` gives the strength but withholds the case and its descriptions.

A description that gives a number away is saved but withheld, as "2019 Trek" is if a number in its
case has 2019 in it. **`add` warns only of the description that it's given.** A new number can get
an older description withheld, and then only `check` says so.

**No rule catches every disguise,** so never make either text out of a frame number. These get
through, and what's shown may include the character under a volunteer's `?`:
- up to seven characters in a row of another case's longer number, or all of one of five or fewer
- another case's number in look-alikes
- its own case's number in look-alikes, if that has five characters or fewer, or if a character is
  left out or swapped for something that isn't a likely misreading
- any number in short pieces with letters or digits between them, or spread over several texts
- any number backwards, in words, in a code, in wide forms or in another alphabet

### Replacing a reference
If a genuine police reference is refused by chance, changing its punctuation won't help. Agree on
another name with the police contact, such as `KENT-KESTREL`, and keep theirs where volunteers can't
see it.

If a reference is withheld, or a refusal names it and says "replace it first", add each of its
bicycles under a new name, and then retire the old entries. **Give each description again,** since
retiring erases it. If the old reference holds a bicycle's own number, you may have to retire that
bicycle first. If it holds several of its case's numbers, retire all of those bicycles before adding
any again. Add them at once, since they match nothing in between.

### Older and hand-edited registries
- A blank description makes the whole registry damaged, as does one that isn't a printable line. No
  command uses or overwrites a damaged registry, so mend the file by hand.
- A saved number that isn't plain matches only if it's typed with its marks. Add it plainly, with
  its description, and then retire it as it was saved. Do likewise for each bicycle of a list that
  was saved as one number. A saved number of over 40 characters can be retired, but not matched.
- A saved `?` costs 1 against any other character and nothing against a typed `?`, and doesn't bring
  on the warning. To retire such a number, type it as it was saved.
- A bicycle that's under two spellings of a reference has to be retired from both.

## What's proved
**The distance** is the cost of the cheapest edits, and is the same in both directions. It's zero
just when two numbers differ in nothing but case, spaces and dashes, which never change it. A likely
misreading costs less than an ordinary substitution, and a `?` in place of a character costs 1.

**A query** keeps these rules:
- The strength follows the table above, and a smaller distance is never weaker. A match is strong or
  exact just when the numbers differ only by likely misreadings and `?`, in three places at most.
- Only then does it name cases. They're those of all the nearest entries, with those entries'
  descriptions under them, each once and oldest first, unless they're withheld.
- A case or a description is withheld just when it gives a number away by the rules above, and the
  answer then says so. That doesn't stop the disguises that are listed there.
- If no saved number has a `?`, a registered number that's typed correctly but for one or two `?` is
  strong, and its case is named or said to be withheld. The warning comes just when a `?` was typed
  and the answer is strong or exact.
- Descriptions never change the strength, or which cases are named or withheld.
- Nothing about a registered or typed number affects the answer, beyond the strength, the cases,
  their descriptions, the notices and the warning. The proofs say nothing of how long it takes.
- A number that's blank or unprintable, or breaks a limit on `?` or length, is refused without
  reading the registry, and any other is looked up. One that isn't plain is refused just when it
  would be weak or none.
- A registry that's missing or can't be read never gives an answer. Once it's been read, a query
  fails only as not plain, for a damaged file or if the answer can't be printed.

**A change to the list of entries** keeps these rules:
- `add` takes no number that has a `?`, is too long or isn't plain. It refuses a valid new entry
  just for another spelling or for a reference that gives a number away, and otherwise puts it last.
- An entry that's added again keeps its place, and only a description that's given changes.
- Retiring is refused just when the entry isn't there.
- A refusal changes nothing, no change touches another entry, and what's saved loads as the same
  entries in the same order.

**The compiler enforces** that registered numbers are sealed. Only the storage can turn one back
into text, which a query never does. Only src/main.stet can print or log, the query code can't
import the storage, and `check` changes no file.

## What's only tested
**That `add` and `retire` make the change that you typed, and save it, is only tested.** The tests
include crashes and simultaneous commands. These are only tested too:
- which pairs are likely misreadings, and that only the plain `?` stands for an unreadable character
- that control codes and broken text count as unprintable
- which characters outside ASCII are spaces, dashes or cases of one letter, and that tidying those a
  second time changes nothing, which the proof about saving relies on
- that `add` accepts a plain number, and how it trims, refuses and warns of a description
- that a damaged file gives no answer and isn't overwritten
- splitting the command line, the exit codes, and that no error message repeats a number
- a registry of 100,000 entries, and as many again that tie for nearest

With a million entries, a command took about two seconds and 300 MB, and a query up to five seconds
if the numbers were 17 random characters. Descriptions added about half a second and up to 200 MB.
Where half or more of the entries tied, a query took up to about 10 seconds and 1.1 GB.
